# Notes

## Open questions about the spec
- **Who wins?** SPEC.md describes a relay and gives no goal. The relay keeps no score and fights no battles, so the referee sets the goal and judges it.
- **Who is a rival?** Players join companies, and anyone of another company is a rival.
- **Does a patrol leave its column?** Here it doesn't: a column patrols the place where it stands. A distant patrol that reported at once would carry news faster than any rider.
- **What did a player believe?** The replay shows the latest news that they had of each other column, and the dispatches that they had read. The relay doesn't interpret what people write. Talk isn't counted as a move, so the replay shows it with no beliefs.
- **Who may join?** Anyone who can reach the relay, in any company and under any free name, even `referee`. So one person can take two seats and see from both, or take them all. The referee has to check `who`, and `dismiss` them, before starting. The alternative is a code for each seat, which the referee hands out.
- **Can the network be trusted?** The relay assumes so, since nc and telnet can't encrypt. Someone who can read the traffic gets every key and dispatch. One machine can also hold thousands of connections, until each other address can open only one, and anyone who shares that machine's address, none. The alternatives are TLS, which needs another client, and a cap on each address, which would also limit a room behind one gateway.

## Rules that must always hold
1. A message never arrives sooner than its rider could have traveled the roads.
2. A rider chooses the way using only what that rider or the sender has learned.
3. Every dispatch is delivered, captured, returned or still on the road. None vanishes, and none ends twice.
4. Until the game is over, I learn only what happens where my column is, and what riders and inns tell me. My talk is heard only in my town, and my dispatch is read only by its recipient or by the rival who captures it.
5. The replay shows what I knew when I made each move, and not what I learned later.
6. Only I can give orders to my column. An order that got `OK` is never lost, and nor is a message that arrives while I'm disconnected.

## Other rules
**Columns**
- Players join only before the game begins, and all then know where everyone starts. Until then they can only talk.
- Orders can be given while the clock is stopped. The clock also stands still while the relay is down, and runs again as soon as it's back.
- A column takes the shortest way. Any new order starts its current league afresh.
- A marching column leaves word of its goal as it leaves each town. Any column or rider who comes there learns it, rivals too.
- Columns see each other at the same town or milestone, but can't talk at a milestone. They don't see riders pass.
- Columns are told when they meet at a milestone, unless they're traveling together, which is when one follows the other from the same place within the hour.

**Riders**
- A rider can be sent from anywhere, and takes at least a turn. In each turn, riders move before columns.
- A rider goes to the recipient's last known place, and then to where they were bound. Later word starts that again. The dispatch is handed over wherever the two meet.
- At the end of the trail, a rider waits until two hours after arriving, or after the recipient was due if that's later. The rider then looks for the sender in the same way, but still delivers on meeting the recipient.
- A rider who has lost the sender too waits where the trail ends, and is still on the road.
- A dispatch tells its reader where the sender was and what they were doing. A rider who returns also tells the sender all the news from the road.
- A sender is never told that a dispatch was delivered or captured.

**Patrols**
- A patrol captures every rival rider who rides into its place, unless the dispatch can be delivered or returned there. Riders who are already there, or set out from there, get away. If several could capture one, the first by name does.
- A rider goes around the rival patrols that it or its sender has heard of, if there's a way around them all. It skips a last known place that's patrolled, but not the end of the trail.

**Connections and limits**
- Signing in again repeats every event that the player has witnessed. A player may have several connections.
- Before signing in, a wrong key, a line that isn't a command, or five minutes' silence closes the connection.
- After `dismiss` or `rekey`, the old connections hear nothing more, beyond the end of a reply that has begun. Their next line is refused with `signed_out`, and closes them.
- In one game, each player has 500 dispatches, 2,000 orders to their column, and 2,000 uses of `say` and `note` together.
- A tab does for a space between a command's words, but not inside a message.
- A message is up to 500 bytes of UTF-8, with no control characters. A line of over 1,024 bytes closes the connection.
