# Notes

## Open questions
None.

## Rules that must always hold
1. An accusation succeeds only when the cited evidence rules out honest play, whatever the server secretly knows.
2. An honest player is never convicted.
3. If my evidence does rule out honest play, my accusation succeeds.
4. Each trick's points are moved at most once, and no point is ever made up or lost.
5. I can only play or pass a card that I hold, and only cite a play that happened or a card that I've held.
6. Until the deal is over, nobody is shown my cards, or a card that was passed face down between two others, unless it's played, or cited by someone who has held it. No card is named even then.
7. A player who leaves or falls silent can't hold up the table for good.
8. My seat answers to one connection at a time: the one that I joined on, or the latest to give my key. No other is sent my hand or my key, or can act for me.
9. Dropping and returning gives me no extra pass or accusation, and can't hold up the others for longer than staying could.
10. If I've played honestly, nothing that's done for me while I'm gone gets me convicted or fined.
11. Any hand that an acquittal shows fits all the plays, who passed to whom and when, and all that the accuser cited. It needn't fit a face-down card that's neither cited nor listed in a conviction.
12. The first line that I type after running out of time never plays or passes a card.
13. Other people's comings and goings can't flood my connection, or push out my paused game while another address has more.
14. No story contradicts what a conviction has told the table in this deal.

## Other rules
- Who won a trick isn't evidence: an honest history needn't give each trick to the player who led the next.
- An honest history assumes only that the accused play was honest. Everyone else may have fibbed, and so may the accused in other tricks.
- A fib that didn't win its trick can be accused. It's fined, and the trick's points stay where they are.
- If two players fibbed in one trick, its points still move only once. A player who gets them and is convicted later is fined but keeps them, so the order of the accusations decides who ends up with the trick.
- Once a deal is over, the table is told who got away with a fib, and in which trick. That can give away the suit of a card that was passed face down.
- Each accusation that's heard restarts the turn's clock, so that there's time to read the verdict.
- The led card and the accused play always count as cited, and so does the order of plays and passes, without their cards or who won. The accuser has to cite at least one thing.
- A play can be cited if it came before the accusation, even if it came after the accused play.
- Citing a held card tells the judge just when the accuser held it, and the verdict may tell the table.
- An acquittal tells the whole table one honest story. It fits every card played so far in the deal, cited or not, including those in an unfinished trick, and who passed to whom and when. Of the cards that haven't been seen by everyone, it goes only by those that the accuser cited as held, and those that a conviction has listed earlier in the deal. So someone who was in a pass may know that the story isn't what happened. Where several stories fit, any will do.
- A held card that a conviction listed binds later stories up to the time of that conviction, and says nothing of where it went afterwards. One that was cited earlier, and that no conviction listed, has no bearing on a story. Earlier convictions never change a verdict or a fine.
- The story gives the accused's hand, and then a line for each cited card of the led suit that goes through that hand. A card that this accusation didn't cite gets no line, even if a conviction has listed it.
- If no story fits, none is told, though a sharp player can then tell that the play was a fib. The acquittal says only `NOT PROVED. Going only by what was cited, it could have been honest.` The fine is the same, and others can still accuse the play.
- Only a play in a finished trick that didn't follow suit can be accused, and never your own. Each player can accuse it once, until someone proves it. A refused accusation costs nothing.
- The card that's handed back in a pass may be the one that was passed. Handing one back doesn't use up your own pass.
- Scores can go below zero, and a tie shares the win.
- The first to sit down leads the first deal, and the lead moves on by one seat each deal.
- After 2 minutes the server makes an honest move for a player, and then after 10 seconds each turn until they type any line, even one that's refused. The only person at a table has no such limit.
- If the first line after a timeout plays or passes a card, it gets `Sorry, your time ran out and the server moved for you.` and the player's prompt, whatever the card and whoever's turn it is. That holds after a last call's timeout too. Any line can be that first one, even a blank or one that can't be read, and so can a return.
- When a game starts, each person is told a key of 12 random letters, new for each seat and game. It works in any case, any number of times, until the game ends or is discarded, its player types `quit`, or the server stops.
- During a game, a connection that ends in any way but `quit` is a drop. For 60 seconds the player still counts as a person, and nobody moves for them unless their turn's time runs out. Then a stand-in takes over and plays honestly, as it does at once after `quit`.
- While nobody is connected to a game, no move is made, even by a stand-in for the last to quit, and its clocks stand still, including those 60 seconds. It's discarded after 30 minutes of that in a row, or at once if everyone has quit.
- A paused game counts against the network address of the last connection to leave it, by a drop or by `quit`, ignoring the port. Each IPv6 address counts by itself, and all connections that have no address count as one.
- At most 1,000 games are paused. When one more would make 1,001, the address that has most, counting the new one, loses its game that's been paused longest. If addresses tie, it's whichever of their games has been paused longest.
- `rejoin KEY`, on a connection that has no seat, takes the seat back, from a stand-in too. The table is told, and the player gets what `look` shows, any moves that a pause held back, and their prompt. All that happened stands.
- If the seat's old connection is still open, it's told that its seat was taken, in place of any text that was waiting for it, and is closed. That isn't a drop, and nothing more that it sends counts.
- Returning counts as typing a line. It never restarts the turn's clock, except that if only one person was left, the clock starts when a second comes back. A last call has one clock for everyone, so then the returner gets the new 2 minutes too, even if the other player has to wait past the time when it would have ended.
- A refused `rejoin` changes nothing and leaves the connection open, though from someone who has a seat it counts as typing a line. Someone who is waiting for a game to start has a seat.
- A player isn't told that someone else has sat down, left, lost the connection or come back, if they've been told 60 such things in the last 60 seconds. Those lines never come, and don't count. A player's count goes with them from the waiting table into the game, and through their own returns. Everything else is told and isn't counted, including their own arrival, that a bot sits down and that a stand-in takes over.
- A bot sees only what a person in its seat would. It accuses only with proof, and doesn't always notice.
- A name is 1 to 12 letters from A to Z, in any case. A table's name is free again once its game starts.
- A connection ends with its game, after 30 minutes of silence, on a line of more than 1024 bytes, if it falls 64 KB behind in reading, or if it reads nothing for a minute while the server is waiting to send.
