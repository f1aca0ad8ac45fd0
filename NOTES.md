# Notes

## Open questions
- **Whose honesty does an "honest history" assume?** Only that of the accused play. Everyone else may have fibbed, and so may the accused in other tricks. Assuming more could convict an honest player, or rewind a trick that was won fairly.
- **Can a fib that didn't win its trick be accused?** The spec only speaks of stolen tricks. Here it can: it's fined, and the trick's points stay where they are.
- **What if two players fibbed in one trick?** Its points move only once, so if they go to someone who is convicted later, that player is fined but keeps them.

## Rules that must always hold
1. An accusation succeeds only when the cited evidence rules out honest play, whatever the server secretly knows.
2. An honest player is never convicted.
3. If my evidence does rule out honest play, my accusation succeeds.
4. Each trick's points are moved at most once, and no point is ever made up or lost.
5. I can only play or pass a card that I hold, and only cite a play that happened or a card that I've held.
6. Nobody is shown my cards, or a card that was passed face down between two others, unless I play or cite it.
7. A player who leaves or falls silent can't hold up the table for good.
