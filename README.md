# Follow Suit or Fib

A trick-taking game for four, played over TCP with a line-by-line client. You may pretend to be out of a suit, provided nobody can point to the cards that prove otherwise.

    stet build
    tmp/main --listen 127.0.0.1:7777

Each player connects with something like `nc 127.0.0.1 7777` and types `join NAME`. The fourth starts the game, or anyone can type `bots` to fill the empty seats. Nothing is saved.

## How to play
Everyone gets eight cards, from 7 up to A. The highest trump takes a trick, or else the highest card of the suit that was led. A trick is worth 1 point, plus J 1, Q 2, K 3 and A 4. Each suit is trumps for one deal, and the highest score after four deals wins.

| Type | To |
|-|-|
| `join ann`, `join ann attic` | Sit down at the main table, or at one with a name |
| `QH` | Play a card, whether or not it follows suit |
| `pass QH bob` | Pass a card face down, once a deal, on your turn. Bob hands one back with `pass 7C`. |
| `look` | See the scores, the tricks so far and the cards that you've held |
| `accuse bob 1 played 9H 3 held 7C` | Say that bob fibbed in trick 1, citing the play of 9H, all of trick 3, and that you've held 7C |
| `ready` | After the last trick, say that you have no more accusations |
| `bots`, `help`, `quit` | |

You can accuse at any time until the deal ends. The server looks for any way that the cards could have been dealt and passed that fits what you cited, and has the accused really out of the suit. If there's one, it tells it, and you pay the accused 2 points. If there's none, the fibber pays you 3, and a trick that they won goes to the best card that's left.

Say that bob trumps a heart, swaps a card with ann, and then plays 9H. That play alone proves nothing, since ann might have passed it to him. But ann knows what she passed:

    accuse bob 1 played 9H held 7C

    !! ann accuses bob of playing 9S in trick 1 while holding hearts.
    GUILTY. No honest history fits the evidence, of which this much is enough:
      In trick 2, bob played 9H.
      ann was dealt 7C, and passed it to bob in trick 2.
      Whatever else went face down, bob must have held 9H in trick 1.
    Trick 1 is rewound, and ann gets its 6 points.

## What's proved
- An accusation succeeds only if no legal history fits the evidence and has the accused out of the suit. The evidence is the accused play, its lead, who played and passed when, and what the accuser cited. All of it is true, and the only hand that it speaks of is the accuser's.
- An honest player is never convicted: whoever is convicted really held the suit that was led, and played another.
- A trick's points move at most once, and only if its winner was convicted of fibbing in it.
- A deal's scores add up to what its tricks are worth, whatever is rewound or fined.
- Nobody plays or passes a card that they don't hold.

**Checked on every call:** an accusation is only turned down on its evidence once an honest history has been built and checked against that evidence.

**Only tested:** that nothing cited is left out, who wins a trick and who gets a rewound one, the fines, the totals across deals, the wording of verdicts, that hidden cards stay hidden, the commands, the bots, the time limits and the network.

## Where things are
In src/, history.stet says what a legal history is, evidence.stet what it means to fit the evidence, and search.stet looks for one that does. deal.stet has the rules, game.stet runs a table, and club.stet and talk.stet connect the players.
