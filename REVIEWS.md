# Reviews

## 2027-01-09, at a583a22: no bug found

### What I tried, on the built server
- 1,592 whole games with passes, fibs, 10,000 rejoins and 80,000 accusations, some in the middle of a pass. A separate client checked each score, rewind and winner, that only real fibs were convicted, and each story against the plays.
- 52,000 accusations chosen to strain the search, with all four passes made and the passed cards cited as held. The slowest took 24 ms, and the server peaked at 24 MB.
- 300 games against bots. No bot's accusation failed, and none accused an honest player.
- CRLF, bad UTF-8, lines of 1,024 and 1,025 bytes, a last line cut short, huge numbers, a player named `to` or `fox`, 2,000 commands sent at once, 30 connections giving one key at once, and a restart.
- The clocks, in real time: a turn, the 60 seconds, a game in which nobody types, 30 minutes of silence, and returns just before and after a pause's 30 minutes.

### For the owner to decide
README.md or NOTES.md allows each of these, but each could hurt a player. I saw them all, and the worst is first.

1. **A stranger can wipe every paused game.** Connecting, typing `join x` and `bots`, and hanging up, 1,000 times from one address, took 0.2 seconds. A game of two people that had just been paused was gone: `Sorry, no seat has that key.` Should one address be able to push out everyone else's games?
2. **A story can still be one that the accuser knows is false.** In trick 1 ann passed 10S to cy and got JD back, and then typed `accuse cy 1 played 8D`. She was told `In trick 1, cy held AH 7D 8D 9D 10D JD QD KD, with no clubs.`, which has her JD and lacks the 10S. Rule 11 says that a hand fits the "passes that I've seen". I haven't called it a bug, since the ticket's case 5 allows hands that the two in its pass could rule out (NOTES.md, second question). Even with no pass, a story can use the accuser's own uncited cards. One story in five gave the accused a card that the accuser held at the time.
3. **An acquittal with no story tells the table that the play was a fib.** Bob played QD on a spade and then led 9S, and di cited only QD. Di paid 2, was told `it could have been honest`, and may not try again, while the other two can now collect 3 (NOTES.md, first question).
4. **Who won a trick isn't evidence, even when it's proof.** Spades were trumps, and bob played QH on a spade. He then won trick 2, on ann's AC, and led trick 3, with no pass made. He can only have won with a spade, but `accuse bob 1 played AC` cost ann 2.
5. **A convicted fibber can keep the trick.** On a lead of JS, cy played 7C, di QC and ann AS, with clubs as trumps. Di was convicted first, so the trick went to cy, who kept it when convicted too. In the other order it would go to ann.
6. **A player can stretch their turn by accusing.** Two accusations, 110 seconds apart, made one turn last 341 seconds. Each costs at most 2 points, which won't stop someone who has already lost.

## 2027-01-09, a second look, at a3a4bc2: no bug found

### What I tried, on the built server
- 9,687 accusations in 296 deals, each decided again by a separate solver that works backwards from the last move. Every verdict agreed, acquittals too. For all 639 convictions, the facts as printed were enough to convict, and the 65 that count cards had the right numbers.
- 3,676 accusations built to slow the shortening of a conviction, with three or four passes through the accuser's hand. The slowest took 30 ms.
- Commands in capitals that look like HTTP, a real HTTP request, telnet's opening bytes, a line typed a byte at a time, half a line while the table is talking, a half-closed connection, and a game that ends with input unread.
- 40,000 games dropped or quit, which left the server at 5 MB. A million lines on one connection, which kept another table waiting 3 ms at most. 3,000 tables running out of time together, and up to 15,000 connections giving one key together.
- A card typed just after its turn ran out, stories told after other verdicts, and floods against slow readers. Those are below.

### For the owner to decide
I saw each of these, and the worst is first. The six above are still open.

1. **A card that comes a moment late can turn into a fib, and be fined.** Ann and bob played with two bots. Ann was asked to follow diamonds and chose 9D, but her 2 minutes ran out. The server played 7D for her, a bot won the trick and led JC, and it was at once her turn again. Her `9D` came 0.3 seconds later, and the table was told `ann plays 9D, claiming to have no clubs.` She held 8C, and was convicted and paid 3. Of 189 such late cards, each meant to end a trick, 80 were played in the next trick and 17 led to a fine. SPEC.md says that an honest player can never be convicted. I haven't called it a bug, since she did play off suit, after a new prompt had been sent. But nothing warns her that time is running out. Should a card that comes just after a timeout be refused?
2. **A story can contradict a verdict that the table has just heard.** Bob played 7C and then 10C on hearts, in tricks 1 and 2. The first pass came in trick 3, and he handed ann 9H. She accused trick 2, and everyone was told `bob must have held 9H in trick 2.` Then cy typed `accuse bob 1 played 2`, paid 2, and was told `In trick 1, bob held 7S 8S KS AS 7D 8D 7C 10C, with no hearts.` Ann got the same story when she tried. NOTES.md allows it, since 9H wasn't cited again and hadn't been played. But its reason for ignoring a pass's cards is that they're secret, and this one had been announced. Should a story fit what earlier verdicts have told everyone?
3. **Someone who keeps reconnecting can get other players cut off.** Each arrival and departure is announced, with no limit, and a reader who falls 64 KB behind is disconnected. A stranger joined the main table and hung up about 10,000 times a second. Ann, who was waiting there and reading at 1 Mbit/s, lost her seat within 4 seconds: `You fell too far behind.` In a game, an opponent did the same to her with `rejoin` in 13 seconds, and at 100 kbit/s it took 32. A reader at full speed survived a burst of 15,000 returns, but was sent a line for each. Rule 9 says that dropping and returning can't hold up the others. Should there be a limit on how often one may do it?
4. **A stranger can start someone else's game.** Ann and bob were waiting for friends at a named table. A third connection typed `join x` with its name, `bots` and `quit`, which left them playing a stand-in and a bot. README.md says that anyone can type `bots`, so a table is only as private as its name is hard to guess.
