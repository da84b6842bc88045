# Notes

## Rules that must always hold
1. A message never arrives sooner than its rider could have traveled the roads. That holds for an ask's rider coming back too, counting the leagues traveled with the recipient's column.
2. A rider chooses the way using only what that rider or the sender has learned.
3. Every dispatch is delivered, captured, returned or still on the road, and every rider who delivered an ask is back, captured or still out. None vanishes, and none ends twice.
4. Until the game is over, I learn only what happens where my column is, and what riders and inns tell me. Only my own rider tells me what became of my ask. My talk is heard only in my town, and my dispatch or answer is read only by its recipient or by the rival who captures it.
5. The replay shows what I knew when I made each move, and not what I learned later.
6. Only I can give orders to my column. An order or an answer that got `OK` is never lost, even across a restart, and nor is a message that arrives while I'm disconnected.
7. A dispatch's times never change once I've sent it, even across a restart.
8. Unless the referee steps the clock, I have a whole pace of unbroken running time before each turn.
9. Any key that the relay starts with signs the referee in, and no other key does.

## Other rules
**The game**
- Anyone of another company is a rival.
- Players join only before the game begins, and all then know where everyone starts. Until then they can only talk.
- `join` refuses `nobody` and `referee` in any capitals, with `taken`.
- Orders can be given while the clock is stopped. The clock also stands still while the relay is down, and runs again as soon as it's back.
- The replay's moves are orders, dispatches, asks, answers and notes. Talk isn't a move, so it's shown with no beliefs.
- The replay counts a delivered ask once, as delivered, and adds what became of the rider. Its "by way of" covers the whole journey.

**Columns**
- A column or a rider takes the shortest way, and of two that tie, the one whose next road the map lists first.
- Any new order starts a column's current league afresh.
- A marching column leaves its word as it leaves each town. Any column or rider who comes there learns it, rivals too.
- Columns see each other at the same town or milestone, but can't talk at a milestone. They see a sneaking column leave, but not where it's bound. They don't see riders pass.
- Columns are told when they meet at a milestone, unless they're traveling together, which is when one follows the other from the same place within the hour.

**Riders**
- A rider can be sent from anywhere, and takes at least a turn. In each turn, riders move before columns.
- A rider goes to the recipient's last known place, and then to where they were bound. Later word starts that again. The dispatch is handed over wherever the two meet.
- At the end of the trail, a rider waits until two hours after arriving, or after the recipient was due if that's later, reckoning from the time of the rider's latest word, such as an inn's. The rider then gives up, and looks for the sender in the same way, but still delivers on meeting the recipient.
- A rider who can't find the sender or the asker waits where that trail ends, for as long as it takes, and is still out.
- A dispatch or an answer tells its reader what its writer was doing, as well as where. A rider who comes back also tells the sender all the news from the road.
- A sender is never told that a dispatch was captured, and is told of a delivery only by an ask's rider who is back.

**Asks and answers**
- Until it's delivered, an ask is refused, chased, captured or returned as a `send` is.
- On delivery, the recipient alone is told that the rider will wait. The rider goes wherever that column does, and never delays it.
- A waiting rider reports to nobody, even the asker. The rider looks around each turn, but is told none of the recipient's news.
- `answer` works in a town or on the road, and its name and words are checked as `send`'s are. It takes that asker's unanswered rider who has waited longest, and then the first sent. With none, it gets `no_rider`.
- The rider sets out in the turn after the answer, but always rests in the turn after delivery. Unanswered, the rider sets out in the turn that brings the clock to the deadline, and the recipient is told. The rider starts from where the column then is, and rides in that turn.
- A homeward rider seeks the asker as one who has given up does, but never delivers the dispatch again.
- Any rival of the asker can capture a homeward rider, even the recipient. Nobody but the captor is told.
- Once the rider is back, the asker's `riders` gives the delivery. The referee's has the waiting and homeward riders, both as "still out".

**Patrols**
- A patrol stays with its column, and guards the place where that stands.
- A patrol captures every rival rider who rides into its place, unless the dispatch can be delivered or returned there, or a homeward rider finds the asker there. Riders who are already there, or set out from there, get away. If several could capture one, the first by name does.
- A rider goes around the rival patrols that it or its sender has heard of, if there's a way around them all. It skips a last known place that's patrolled, but not the end of the trail.

**Connections and limits**
- No cap stops one machine from holding nearly every connection.
- Signing in again repeats every event that the player has witnessed. A player may have several connections.
- The referee's key is all of the line after `referee`, less the spaces and tabs at each end, and has to match exactly.
- Before signing in, a wrong key, a line that isn't a command, or five minutes' silence closes the connection. An empty line is `help`.
- After `dismiss` or `rekey`, the old connections hear nothing more, beyond the end of a reply that has begun. Their next line is refused with `signed_out`, and closes them.
- In one game, each player has 500 dispatches by `send` and `ask` together, 2,000 orders to their column, and 2,000 uses of `say` and `note` together. An answer uses none of these.
- A message is up to 500 bytes of UTF-8, with no control characters, and the spaces inside it stay as typed. A tab does for a space between a command's words, but not inside a message.
- A line of over 1,024 bytes closes any connection, and so does five minutes' silence partway through a line.
- A telnet option request is ignored anywhere in a line, and gets no reply. That's the byte `FF`, then `FB` to `FE`, and then any byte but a line feed. It counts toward the line's limit, but doesn't begin a line, and is no part of a message. Any other `FF` is refused.
- At any pace, the save stays within a few times the size of the game that it holds.
- Only the data folder's owner can read it. A second relay on the same folder exits with code 3.
