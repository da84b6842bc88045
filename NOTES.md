# Notes

## Open questions about the spec
- **Who wins?** SPEC.md describes a relay and gives no goal. The relay keeps no score and fights no battles, so the referee sets the goal and judges it.
- **Who is a rival?** Players join companies, and anyone of another company is a rival.
- **Does a patrol leave its column?** Here it doesn't: a column patrols the place where it stands. A distant patrol that reported at once would carry news faster than any rider.
- **What did a player believe?** The replay shows the latest news that they had of each other column, and the dispatches that they had read. The relay doesn't interpret what people write.

## Rules that must always hold
1. A message never arrives sooner than its rider could have traveled the roads.
2. A rider chooses the way using only what that rider or the sender has learned.
3. Every dispatch is delivered, captured, returned or still on the road. None vanishes, and none ends twice.
4. Until the game is over, I learn only what happens where my column is, and what riders and inns tell me. My talk is heard only in my town, and my dispatch is read only by its recipient or by the rival who captures it.
5. The replay shows what I knew when I made each move, and not what I learned later.
6. Only I can give orders to my column. An order that got `OK` is never lost, and nor is a message that arrives while I'm disconnected.
