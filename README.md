# Follow Suit or Fib

A trick-taking game for four, played over TCP with a line-by-line client. You may pretend to be out of a suit, provided nobody can point to the cards that prove otherwise.

    stet build
    tmp/main --listen 127.0.0.1:7777

Each player connects with something like `nc 127.0.0.1 7777` and types `join NAME`. The fourth starts the game, or anyone can type `bots` to fill the empty seats. Nothing is saved, so keys don't outlast the server.

## How to play
Everyone gets eight cards, from 7 up to A. The highest trump takes a trick, or else the highest card of the suit that was led. A trick is worth 1 point, plus J 1, Q 2, K 3 and A 4. Each suit is trumps for one deal, and the highest score after four deals wins.

| Type | To |
|-|-|
| `join ann`, `join ann attic` | Sit down at the main table, or at one with a name |
| `rejoin KEY` | Take your seat back on a new connection, with the key that you were told when the game started |
| `QH` | Play a card, whether or not it follows suit |
| `pass QH bob` | Pass a card face down, once a deal, on your turn. Bob hands one back with `pass 7C`. |
| `look` | See the scores, the tricks so far and the cards that you've held |
| `accuse bob 1 played 9H 3 held 7C` | Say that bob fibbed in trick 1, citing the play of 9H, all of trick 3, and that you've held 7C |
| `ready` | After the last trick, say that you have no more accusations |
| `bots`, `help`, `quit` | |

You can accuse at any time until the deal ends. The server looks for any way that the cards could have been dealt and passed that fits what you cited, and has the accused really out of the suit. If there's one, you pay the accused 2 points. If there's none, the fibber pays you 3, and a trick that they won goes to the best card that's left.

When an accusation fails, the table is told how the play could have been honest, in a story that fits what you cited, every card that's been played, and every fact that a conviction has listed in this deal. It may not fit a card that you hold or passed, unless you cited it or a conviction listed it. If facts that you didn't cite rule out every such story, you still pay, and no story is told.

Say that bob trumps a heart, swaps a card with ann, and then plays 9H. That play alone proves nothing, since ann might have passed it to him. But ann knows what she passed:

    accuse bob 1 played 9H held 7C

    !! ann accuses bob of playing 9S in trick 1 while holding hearts.
    GUILTY. No honest history fits the evidence, of which this much is enough:
      In trick 2, bob played 9H.
      ann was dealt 7C, and passed it to bob in trick 2.
      Whatever else went face down, bob must have held 9H in trick 1.
    Trick 1 is rewound, and ann gets its 6 points.

If you run out of time, the server moves for you. If your next line plays or passes a card, it's refused, since you may have meant it for the turn that's gone. Only that first line is held back: a second card is taken as usual, even if you sent both at once.

If you lose your connection, the table waits 60 seconds for you, though your turn's time keeps running. Then an honest stand-in plays until you're back. Your key works until the game ends or you type `quit`, and anyone who has it can take your seat. A game that nobody is connected to is paused, and kept for 30 minutes.

The server keeps 1,000 paused games. Each counts against the network address of the last connection to leave it, and one more discards the oldest game of the address that has most. People who share an address share its count, and someone with many addresses can still push games out.

You're told of at most 60 of other people's arrivals, departures, drops and returns in any 60 seconds, so that nobody can flood your connection. The rest are never announced, so a flood hides real arrivals too.

## What's proved
The proofs are about one deal or one step of a game. Reading your command, choosing the step to take and putting the result into words are only tested. No proof says that the server can't panic or hang. A command that panics changes nothing, and ends that player's connection.

**Accusations**
- An accusation succeeds if no honest way of dealing and passing the cards fits the evidence, and only then. Here, honest means that the accused was really out of the suit.
- The evidence is the accused play, its lead, who played and passed when, and all that the accuser cited. All of it is true, and it tells of no hand but the accuser's. Who won a trick isn't evidence, so cite the winning card if it matters.
- The deal's rules refuse to hear an accusation only for the reasons in NOTES.md, such as citing a card that the accuser never held.
- An honest player is never convicted: whoever is convicted really held the suit that was led, and played another.
- The facts that explain a conviction come from the evidence, and are enough to convict. If the verdict is that the accused must have held one of the cited cards, they must have. If it counts cards instead, its numbers are only tested.
- An acquittal's story has the accused out of the suit, and fits the evidence, every card that's been played, cited or not, and every play and held card that a conviction has listed in this deal. It's left out only if no such story exists. That a listed card binds a story only up to its conviction, and not at all in the next deal, is only tested.

**Tricks and points**
- Play goes round the table. The highest trump wins a trick, or else the highest card of the suit that was led, and the winner leads next.
- A trick's points move if its winner is convicted of fibbing in it, and only then. They go to the best card of those who haven't been convicted in it, and never move again.
- A fibber pays the accuser 3, an accuser who fails pays the accused 2, and nobody else pays. No fib is fined twice.
- A score is the tricks that a player has, plus or minus their fines. A deal's scores add up to what its tricks are worth. What a trick is worth is only tested.
- A player can play any card that they hold on their turn, unless they owe a card back. Nobody plays or passes a card that they don't hold.
- A player whose pass is on the deal's record can't start another. That the record keeps every pass is only tested.
- While the game has a player marked as having run out of time, it refuses their plays and passes, and nothing changes. Only a line or a return lifts a mark, and a line's command is heard first. That the right player is marked and unmarked, at the right time, is only tested.

**Hidden cards**
- Cards that you can't see make no difference to whether or why your play, pass or accusation is refused, to your prompt for a turn, or to the cards, passes and accusations that `look` lists. Nor do they change which plays an acquittal's story has to fit. That announcements and verdicts give nothing away is only tested.
- A bot never asks the deal for another player's cards or for who really fibbed, and never tries a play or a pass to see if it's refused. That it has no other way to find out is only tested.

**Dropping and returning**
- A move that the server makes for a person uses a card that they hold, if it needs one, and is never a fib, an accusation or a new pass. A seat that starts as a person's never becomes a bot's. That each person starts with such a seat, and when the server moves for them, are only tested.
- A drop changes no card, pass, accusation, score or `ready`, and doesn't restart the turn's clock. That a lost connection counts as a drop, and gets its 60 seconds, is only tested.
- A return to a game that isn't paused changes none of those either, with one exception: taking a seat back from a stand-in may restart the clock, if only one person was left.
- When the last connected player drops, the game is paused. If they quit instead, their stand-in doesn't move straight away. Nobody runs out of time during a pause. That the clocks go on from where they stopped, and the rest of a return to a paused game, are only tested.
- If you have no seat, `rejoin KEY` works just when the key is on the server's list, and a wrong key changes nothing. A connection that's off the server's list of players can't act, quit or drop. That a key leads to the right seat, and that using it takes the old connection off that list, are only tested.
- Given the addresses of the paused games, oldest first, the one that's chosen to make room is the oldest of those whose address has most. So it's never one whose address has fewer than another. Keeping that list, and discarding the game, are only tested.

**Checked on every call:** two of the rules above hold because the server checks its own answer, and panics if it's wrong. Before an accusation fails, an honest history is checked against the evidence. Before a story is told, it's checked against the evidence, all the plays and the listed facts.

**Only tested, on drawn games:**
- Nothing that a player is told changes when the cards that they can't see are moved, through refusals, passes, verdicts, bots, timeouts, leavers and returns. That leaves out the fibs that are told once a deal is over, and how long a reply takes.
- A bot's choice doesn't change when the other hands do.
- Each sentence of a verdict is read back, and compared with what happened and what was cited.
- No story's hand contradicts a held card that a conviction listed in its deal, or what a conviction said that someone must have held. An honest play always gets a story.
- An onlooker who shares no code with the server agrees about who leads each deal, trumps, every trick, rewind and fine, the totals and the winner.
- A game ends even if everyone falls silent, so long as two people are connected.
- A player has 2 minutes for a turn, or 10 seconds if they've typed nothing since they last ran out of time.
- A card is held back just when it's the first line since its player ran out of time. Their prompt is repeated, and nobody else is told anything.
- A plain model agrees about who is told of each arrival, departure, drop and return, even in a flood, when a stand-in takes over, when a turn runs out, and when a game is paused or discarded. Nobody waits more than 2 minutes for someone else's move, unless an accusation restarts the clock.
- With 1,000 games paused, a plain model agrees about which one is discarded, whoever left each game last and however they left.
- Only a seat's latest connection can act for it or is sent its hand, and no key is sent after the game's start.

**Only tested, on examples:** the commands, the shuffle, the letters of a key and who is told it, that a connection's address is the one that's counted, the other time limits, simultaneous accusations and returns, that each connection gets its own seat's text, and what ends a connection, including falling behind in reading.

## Where things are
In src/, history.stet says how cards can be dealt and moved, evidence.stet what it means to fit the evidence, and search.stet looks for a history that does. deal.stet and accusing.stet have the rules, game.stet runs a table, and club.stet and talk.stet connect the players. club.stet also keeps the keys and the paused games, and announces who comes and goes. The proofs about hidden cards are in secrecy.stet and at the end of view.stet.
