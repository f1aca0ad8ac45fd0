# Follow Suit or Fib

This is a server for a trick-taking card game for four, which people play over TCP with a line-by-line client. You're supposed to follow suit, but you may pretend to be out of it, provided nobody can point to the cards that prove otherwise. Bots can fill any empty seats.

## Play a first card
Build the server and start it, from the top of this project:

    stet build
    tmp/main --listen 127.0.0.1:7777

Then connect from another terminal:

    nc 127.0.0.1 7777

If you don't have `nc`, use `bash -c 'exec 3<>/dev/tcp/127.0.0.1/7777; cat <&3 & cat >&3'`.

Type `join ann`, then `bots`, and then any card from your hand. In this session, that card was `9C`:

    Welcome to Follow Suit or Fib. Type join NAME to sit down, rejoin KEY to take your seat back, or help.
    join ann
    ann sits down at table main (1 of 4: ann).
    Wait for the others, or type bots to start now.
    bots
    fox, a bot, sits down.
    owl, a bot, sits down.
    rook, a bot, sits down.
    If you lose your connection, come back and type: rejoin feehvktmyumz

    == Deal 1 of 4: spades are trumps ==
    You're dealt 7S 8S 9S | 7H KH | 7D KD | 9C
    > Your turn to lead (spades are trumps). You hold 7S 8S 9S | 7H KH | 7D KD | 9C
    9C
    ann plays 9C.
    fox plays JC.

Your hand and the bots' moves vary with the shuffle, and the key after `rejoin` is random too. The rest is the same every time. Type `quit` to leave, and press Ctrl-C to stop the server. It saves nothing, so its games end with it.

To play with friends, have each of them connect and type `join NAME`. The fourth starts the game, or anyone at the table can start it sooner with `bots`.

## How to play
Everyone gets eight cards, from 7 up to A. Each plays one in turn, and those four cards are a trick. The highest trump takes it, or else the highest card of the suit that was led, and its winner leads the next. A trick is worth 1 point, plus 1 for each J, 2 for each Q, 3 for each K and 4 for each A. Each suit is trumps for one deal, and the highest score after four deals wins.

| Type | To |
|-|-|
| `join ann`, `join ann attic` | Sit down at the main table, or at one with a name. |
| `bots` | Start now, with bots in the empty seats. |
| `QH` | Play a card, whether or not it follows suit. |
| `pass QH bob` | Pass a card face down, once a deal, on your turn. Bob hands one back with `pass 7C`. |
| `look` | See the scores, the tricks so far and the cards that you've held. |
| `accuse bob 1 played 9H 3 held 7C` | Say that bob fibbed in trick 1. This cites the play of 9H, all of trick 3, and that you've held 7C. |
| `ready` | Say that you have no more accusations, at the last call that follows a deal's last trick. |
| `rejoin KEY` | Take your seat back on a new connection, with the key that you were told when the game started. |
| `help`, `quit` | List the commands, or leave for good. |

To fib is to play another suit while you hold the one that was led. You can accuse someone of it at any time until the deal ends. The evidence is what you cite, the accused play and its lead, and who played and passed when. Who won a trick isn't evidence, so cite the winning card if it matters.

The server looks for any way that the cards could have been dealt and passed that fits the evidence, and has the accused really out of the suit. Say that bob trumps a heart and later plays 9H. Citing that play convicts him, unless he could have got the card in a pass in between.

- If there's no such way, the fibber pays you 3 points, and the table is told the facts that prove it. A trick that they won goes to the best card that's left.
- If there is one, you pay the accused 2 points. The table is told a story of how the play could have been honest, which also fits every card that's been played and every fact that a conviction has listed in this deal. If those rule out every story, none is told, and you still pay.

## Limits
You have 2 minutes for a turn, unless you're the only person at the table. Then the server makes an honest move for you, and waits only 10 seconds each turn until you type something. If your next line plays or passes a card, it's refused, since you may have meant it for the turn that's gone. Only that first line is held back: a second card is taken as usual, even if you sent both at once.

If you lose your connection, the table waits 60 seconds for you, though your turn's time keeps running. Then an honest stand-in plays until you're back. Your key works until the game ends or you type `quit`, and anyone who has it can take your seat.

A game that nobody is connected to is paused, and kept for 30 minutes. The server keeps 1,000 paused games. Each counts against the network address of the last connection to leave it, and one more discards the oldest game of the address that has most. People who share an address share its count, and someone with many addresses can still push games out.

You're told of at most 60 of other people's arrivals, departures, drops and returns in any 60 seconds, so that nobody can flood your connection. The rest are never announced, so a flood hides real arrivals too.

## What's proved
`stet prove` shows that these hold for every input. Each is about one deal, or one step of a game.

- An accusation succeeds if the evidence rules out honest play, and only then. An honest player is never convicted.
- The facts that are chosen to explain a conviction come from the evidence, and are enough to convict.
- An acquittal's story fits the evidence, the cards played so far and the facts that convictions have listed. It's left out only if there's no such story.
- The right card wins each trick. Its points move only if its winner is convicted of fibbing in it, and never move twice.
- The fines are 3 and 2 points, no fib is fined twice, and a deal's scores add up to what its tricks are worth.
- Nobody plays or passes a card that they don't hold.
- Cards that you can't see make no difference to your prompt for a turn, to the cards that `look` shows, or to why a play, a pass or an accusation is refused.
- A move that the server makes for you is never a fib, an accusation or a new pass.
- Once the game has recorded that you ran out of time, the first card that you send, before any other line, is neither played nor passed.
- Losing your connection changes no card or score, and doesn't restart the turn's clock.
- Given the paused games' addresses in order of age, the game that's chosen to make room is the oldest of an address that has most.

Two of these are checked on every call: before an accusation fails, and before a story is told, the server checks the honest history that it found, and panics if it doesn't fit. No proof says that the server can't panic or hang. A command that panics changes nothing, and ends that player's connection.

## What's only tested
`stet test --scripts` tries the rest, on examples and on randomly drawn games:

- The server reads each command correctly, takes the right step for it, and puts the result into true words.
- The shuffle is fair, a trick is worth what's said above, and the four deals add up to the right winner.
- Announcements and verdicts give no hidden card away, and a bot's choice doesn't depend on the other hands.
- Timeouts, stand-ins, pauses and the other limits take effect at the right time, for the right player or game.
- Each person gets a seat of their own, their key leads back to it, and only their latest connection can act for it or see its hand.
- Players can join, accuse and return at the same moment, and a slow reader holds nobody up.

## Where things are
SPEC.md is the brief, and NOTES.md has the finer rules. The code is in src/:

| Files | Job |
|-|-|
| main, talk, command, refusal, help, timer | Run the server, read each line, and check the clocks once a second. |
| club, ids | Seat players, and move them between tables and games. |
| outboxes, seat_keys, paused_games, announcements | Keep the club's unsent text, keys, paused games and limit on comings and goings. |
| game, absence, bot | Play four deals, and move for whoever isn't there. |
| attendance | Keep a game's clocks, and who controls each seat. |
| commentary, view, verdict | Word the play, a player's own view, and a verdict. |
| deal, accusing, accusation, trick, cards | Apply the rules of one deal. |
| history, evidence, search, explanation | Look for an honest history that fits the evidence, and choose what to tell of it. |

Each claim is beside the code that it's about. The longer proofs are in src/proofs/, src/secrecy.stet and the end of src/view.stet.

src/tests/ has a file of tests for each subject, such as late_cards.tests or pauses.tests, and src/tests/helpers/ has what they share. The tests of a single module, such as deal.tests, are beside it. test/run.stet runs the built server on real sockets.
