# Reviews

## 2027-01-09, at a583a22: no bug found

### What I tried, on the built server
- 1,592 whole games with passes, fibs, 10,000 rejoins and 80,000 accusations, some in the middle of a pass. A separate client checked each score, rewind and winner, that only real fibs were convicted, and each story against the plays.
- 52,000 accusations chosen to strain the search, with all four passes made and the passed cards cited as held. The slowest took 24 ms, and the server peaked at 24 MB.
- 300 games against bots. No bot's accusation failed, and none accused an honest player.
- CRLF, bad UTF-8, lines of 1,024 and 1,025 bytes, a last line cut short, huge numbers, a player named `to` or `fox`, 2,000 commands sent at once, 30 connections giving one key at once, and a restart.
- The clocks, in real time: a turn, the 60 seconds, a game in which nobody types, 30 minutes of silence, and returns just before and after a pause's 30 minutes.

### For the owner to decide
README.md or NOTES.md allows each of these, but each could hurt a player. I saw them all, and the worst is first.

1. **A stranger can wipe every paused game.** Connecting, typing `join x` and `bots`, and hanging up, 1,000 times from one address, took 0.2 seconds. A game of two people that had just been paused was gone: `Sorry, no seat has that key.` Should one address be able to push out everyone else's games?
2. **A story can still be one that the accuser knows is false.** In trick 1 ann passed 10S to cy and got JD back, and then typed `accuse cy 1 played 8D`. She was told `In trick 1, cy held AH 7D 8D 9D 10D JD QD KD, with no clubs.`, which has her JD and lacks the 10S. Rule 11 says that a hand fits the "passes that I've seen". I haven't called it a bug, since the ticket's case 5 allows hands that the two in its pass could rule out (NOTES.md, second question). Even with no pass, a story can use the accuser's own uncited cards. One story in five gave the accused a card that the accuser held at the time.
3. **An acquittal with no story tells the table that the play was a fib.** Bob played QD on a spade and then led 9S, and di cited only QD. Di paid 2, was told `it could have been honest`, and may not try again, while the other two can now collect 3 (NOTES.md, first question).
4. **Who won a trick isn't evidence, even when it's proof.** Spades were trumps, and bob played QH on a spade. He then won trick 2, on ann's AC, and led trick 3, with no pass made. He can only have won with a spade, but `accuse bob 1 played AC` cost ann 2.
5. **A convicted fibber can keep the trick.** On a lead of JS, cy played 7C, di QC and ann AS, with clubs as trumps. Di was convicted first, so the trick went to cy, who kept it when convicted too. In the other order it would go to ann.
6. **A player can stretch their turn by accusing.** Two accusations, 110 seconds apart, made one turn last 341 seconds. Each costs at most 2 points, which won't stop someone who has already lost.
