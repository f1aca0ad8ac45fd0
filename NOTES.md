# Notes

## Open questions
- **Is who won a trick evidence?** Not here: an honest history needn't give each trick to the player who led the next. Say that bob claims to be out of trumps, and later wins a trick in which ann played a trump. Citing just ann's card fails, and citing bob's card or the whole trick succeeds. The alternative is a judge that reasons from winners too, which would convict on a card that nobody cited.
- **Whose honesty does an "honest history" assume?** Only that of the accused play. Everyone else may have fibbed, and so may the accused in other tricks. Assuming more could convict an honest player, or rewind a trick that was won fairly.
- **Can a fib that didn't win its trick be accused?** The spec only speaks of stolen tricks. Here it can: it's fined, and the trick's points stay where they are.
- **What if two players fibbed in one trick?** Its points move only once, so if they go to someone who is convicted later, that player is fined but keeps them. So the order of the two accusations decides who ends up with the trick.
- **Should the fibs that got away be told?** They are, once the deal is over. That can give away the suit of a card that was passed face down, as when the fibber never played that suit. The alternative is to keep them secret for good.
- **Should an accusation restart the clock?** It does, so that there's time to read the verdict. A player who doesn't mind the fines can hold up the table for 2 more minutes with each play that they can accuse.

## Rules that must always hold
1. An accusation succeeds only when the cited evidence rules out honest play, whatever the server secretly knows.
2. An honest player is never convicted.
3. If my evidence does rule out honest play, my accusation succeeds.
4. Each trick's points are moved at most once, and no point is ever made up or lost.
5. I can only play or pass a card that I hold, and only cite a play that happened or a card that I've held.
6. Nobody is shown my cards, or a card that was passed face down between two others, unless it's played, or cited by someone who has held it.
7. A player who leaves or falls silent can't hold up the table for good.

## Other rules
- The led card and the accused play always count as cited, and so does the order of plays and passes, without their cards or who won. The accuser has to cite at least one thing.
- A play can be cited if it came before the accusation, even if it came after the accused play.
- Citing a held card tells the judge just when the accuser held it, and the verdict may tell the table.
- Only a play in a finished trick that didn't follow suit can be accused, and never your own. Each player can accuse it once, until someone proves it. A refused accusation costs nothing.
- The card that's handed back in a pass may be the one that was passed. Handing one back doesn't use up your own pass.
- Scores can go below zero, and a tie shares the win.
- The first to sit down leads the first deal, and the lead moves on by one seat each deal.
- After 2 minutes the server makes an honest move for a player, and then after 10 seconds each turn until they type any line, even one that's refused. The only person at a table has no such limit.
- A stand-in plays honestly for anyone who leaves. Nobody can rejoin a game.
- A bot sees only what a person in its seat would. It accuses only with proof, and doesn't always notice.
- A name is 1 to 12 letters from A to Z, in any case. A table's name is free again once its game starts.
- A connection ends with its game, after 30 minutes of silence, on a line of more than 1024 bytes, if it falls 64 KB behind in reading, or if it reads nothing for a minute while the server is waiting to send.
