# Notes

## Open questions
None.

## Rules that must always hold
1. An accusation succeeds if the cited evidence rules out honest play, and only then, whatever the server secretly knows.
2. An honest player is never convicted. If I've played honestly, nothing that's done for me while I'm gone gets me convicted or fined.
3. Each trick's points are moved at most once, and no point is ever made up or lost.
4. I can only play or pass a card that I hold, and only cite a play that happened or a card that I've held.
5. Until the deal is over, nobody is shown my cards, or a card that was passed face down between two others, unless it's played, or cited by someone who has held it. No card is named even then.
6. An acquittal's story fits all the plays, who passed to whom and when, all that the accuser cited, and all that a conviction has told the table in this deal.
7. A player who leaves or falls silent can't hold up the table for good. Dropping and returning gives me no extra pass or accusation, and can't hold up the others for longer than staying could.
8. My seat answers to one connection at a time: the one that I joined on, or the latest to give my key. No other is sent my hand or my key, or can act for me.
9. The first line that I type after running out of time never plays or passes a card.
10. Other people's comings and goings can't flood my connection, or push out my paused game while another address has more.

## Other rules
These are the ones that neither SPEC.md nor README.md gives.

### Playing
- A name is 1 to 12 letters from A to Z, in any case. A table's name is free again once its game starts.
- The first to sit down leads the first deal, and the lead moves on by one seat each deal.
- The card that's handed back in a pass may be the one that was passed. Handing one back doesn't use up your own pass.
- Once a deal is over, the table is told who got away with a fib, and in which trick. That can give away the suit of a card that was passed face down.
- Scores can go below zero, and a tie shares the win.
- A bot sees only what a person in its seat would. It accuses only with proof, and doesn't always notice.

### Accusing
- Only a play in a finished trick that didn't follow suit can be accused, and never your own. Each player can accuse it once, until someone proves it. A refused accusation costs nothing.
- The accuser has to cite at least one thing. A play can be cited even if it came after the accused play. Citing a held card tells the judge just when the accuser held it, and the verdict may tell the table.
- An honest history assumes only that the accused play was honest. Everyone else may have fibbed, and so may the accused in other tricks. Earlier convictions never change a verdict or a fine.
- A fib that didn't win its trick is fined, and the points stay where they are. A player who gets a rewound trick and is then convicted in it is fined but keeps it, so the order of the accusations decides who ends up with it.
- A story gives the accused's hand, and a line for each card of the led suit that this accusation cited and that goes through that hand. Where several stories fit, any will do. With none, the acquittal says only `NOT PROVED. Going only by what was cited, it could have been honest.`, from which a sharp player can tell that it was a fib.
- Of the cards that not everyone has seen, a story goes only by those that this accusation cited as held, and those that a conviction listed, up to the time of that conviction. So it may not fit a card that you hold or passed.

### Clocks
- Each accusation that's heard restarts the turn's clock, so that there's time to read the verdict. A last call has one clock for everyone.
- Any line counts as the first one after a timeout, even one that's blank, unreadable or refused, and so does a return. A card that's held back gets `Sorry, your time ran out and the server moved for you.` and the player's prompt, whatever the card and whoever's turn it is, and after a last call's timeout too.
- A return never restarts the turn's clock, except that if only one person was left, it starts when a second comes back. At a last call the returner then gets the new 2 minutes too, even if the other player has to wait past the time when it would have ended.

### Leaving and returning
- A connection ends with its game, after 30 minutes of silence, on a line of more than 1024 bytes, if it falls 64 KB behind in reading, or if it reads nothing for a minute while the server is waiting to send.
- During a game, a connection that ends in any way but `quit` is a drop, and for its 60 seconds the player still counts as a person at the table. After `quit`, a stand-in takes over at once.
- A key is 12 random letters, new for each seat and game. It works in any case, any number of times, and ends with a game that's discarded.
- On a return, the table is told, and the player gets what `look` shows, any moves that a pause held back, and their prompt. All that happened stands. If the seat's old connection is still open, it's told that its seat was taken, in place of any text that was waiting for it, and is closed. That isn't a drop.
- `rejoin` is refused on a connection that has a seat, even at a table that's still waiting. A refused one leaves the connection open, and changes nothing beyond counting as a line.
- During a pause no move is made, even by a stand-in for the last to quit, and the clocks stand still, including a drop's 60 seconds. Each pause gets its own 30 minutes, but a game that everyone has quit is discarded at once.
- When paused games are counted, the new one is included, it doesn't matter whether the last connection dropped or quit, and its port is ignored. Each IPv6 address counts by itself, and all connections that have no address count as one. If addresses tie, whichever of their games has been paused longest goes.
- A player's count of 60 comings and goings goes with them from the waiting table into the game, and through their own returns. Lines that they weren't told don't count. Their own arrival, a bot sitting down and a stand-in taking over are always told, and don't count either.
