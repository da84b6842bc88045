# Notes

## Open questions about the spec
None.

## Rules that must always hold
1. A message never arrives sooner than its rider could have traveled the roads.
2. A rider chooses the way using only what that rider or the sender has learned.
3. Every dispatch is delivered, captured, returned or still on the road. None vanishes, and none ends twice.
4. Until the game is over, I learn only what happens where my column is, and what riders and inns tell me. My talk is heard only in my town, and my dispatch is read only by its recipient or by the rival who captures it.
5. The replay shows what I knew when I made each move, and not what I learned later.
6. Only I can give orders to my column. An order that got `OK` is never lost, and nor is a message that arrives while I'm disconnected.
7. My ask's rider is never back in fewer turns than the leagues of the whole journey, including those traveled with the recipient's column.
8. Until the game is over, the relay tells me what became of my ask only through my own rider, and an answer is read only by the asker or the captor.
9. Every rider who delivered an ask is back, captured or still out, and none ends twice. An answer that got `OK` is never lost, even across a restart.
10. A dispatch's times never change once I've sent it, even across a restart.
11. Unless the referee steps the clock, I have a whole pace of unbroken running time before each turn.
12. Any key that the relay starts with signs the referee in, and no other key does.

## Other rules
**The game**
- The relay keeps no score and fights no battles. The referee sets the goal and judges it.
- Anyone of another company is a rival.
- Anyone who can reach the relay may join, in any company and under any free name, and may take several seats. The referee checks `who`, and can `dismiss` them, before starting.
- `join` refuses the names `nobody` and `referee`, in any capitals, with `taken`. A player who has either in an older save carries on as before.
- The replay shows each move with its player's beliefs, which are the latest news that they had of each other column. Orders, dispatches, asks, answers and notes are moves. Talk isn't, so it has no beliefs.

**Columns**
- Players join only before the game begins, and all then know where everyone starts. Until then they can only talk.
- Orders can be given while the clock is stopped. The clock also stands still while the relay is down, and runs again as soon as it's back.
- After each `start` that gets `OK`, and after a restart with the clock running, the next turn comes one whole pace later. So a paused turn begins afresh.
- A column takes the shortest way. Any new order starts its current league afresh.
- A marching column leaves word of its goal as it leaves each town. Any column or rider who comes there learns it, rivals too.
- Columns see each other at the same town or milestone, but can't talk at a milestone. They don't see riders pass.
- Columns are told when they meet at a milestone, unless they're traveling together, which is when one follows the other from the same place within the hour.

**Riders**
- A rider can be sent from anywhere, and takes at least a turn. In each turn, riders move before columns.
- A rider goes to the recipient's last known place, and then to where they were bound. Later word starts that again. The dispatch is handed over wherever the two meet.
- At the end of the trail, a rider waits until two hours after arriving, or after the recipient was due if that's later, reckoning from the time of the rider's latest word, such as an inn's. The rider then looks for the sender in the same way, but still delivers on meeting the recipient.
- A rider who has lost the sender too waits where the trail ends, and is still on the road.
- A dispatch tells its reader where the sender was and what they were doing. A rider who returns also tells the sender all the news from the road.
- A sender is never told that a dispatch was captured, and is told of a delivery only by an ask's rider who is back.

**Asks and answers**
- `ask` has `send`'s refusals. Until it's delivered, an ask is chased, captured or returned like any dispatch.
- On delivery, the recipient alone is told that the rider will wait four hours. The rider goes wherever that column does, and never delays it.
- A rider who is waiting for an answer can't be captured, and reports to nobody, even the asker. The rider looks around each turn, but is told none of the recipient's news.
- `answer` works in a town or on the road, and its name and words are checked as `send`'s are. It takes that asker's unanswered rider who has waited longest, and then the first sent. With none, it gets `no_rider`.
- An answer tells its reader where its writer was on writing it, and what they were doing.
- The rider sets out in the turn after the answer, but always rests in the turn after delivery. Unanswered, the rider sets out in the turn that brings the clock to the deadline, and the recipient is told. The rider starts from where the column then is, and rides in that turn.
- A homeward rider seeks the asker as one who has given up does, waits for good if that trail is lost, and never delivers the dispatch again. The asker gets the answer or hears that there's none, and learns all the rider's news.
- Any rival of the asker can capture a homeward rider, even the recipient. The captor reads the answer, if any, but never the question. Nobody else is told.
- The asker's `riders` says "no word" until the rider is back, and then gives the delivery. An answer isn't in its writer's `riders`. The referee's has the waiting and homeward riders, both as "still out".
- The replay counts a delivered ask once, as delivered, and adds what became of the rider. Its "by way of" covers the whole journey.

**When a rider is due**
- A dispatch's ride is a turn for each league of the shortest road from the sender's column to where the sender last knew the recipient to be, and at least one turn. Patrols and marching orders make no difference, even those that the sender knows of.
- A dispatch is due one ride after it's sent. An ask's rider should be back by one more ride and three hours forty minutes after that.
- The sender's `riders` gives those times after "no word". Once the clock reaches an ask's second time, it says only that the rider is overdue since then. A `send` is never overdue, and becoming overdue is no event.
- A dispatch that was sent before the relay gave times has only "no word", and is never overdue.

**Patrols**
- A patrol stays with its column, and guards the place where that stands.
- A patrol captures every rival rider who rides into its place, unless the dispatch can be delivered or returned there, or a homeward rider finds the asker there. Riders who are already there, or set out from there, get away. If several could capture one, the first by name does.
- A rider goes around the rival patrols that it or its sender has heard of, if there's a way around them all. It skips a last known place that's patrolled, but not the end of the trail.

**Connections and limits**
- The network is trusted. Nothing is encrypted, and no cap stops one machine from holding nearly every connection.
- Signing in again repeats every event that the player has witnessed. A player may have several connections.
- The referee's key is all of the line after `referee`, less the spaces and tabs at each end, and has to match exactly.
- Before signing in, a wrong key, a line that isn't a command, or five minutes' silence closes the connection.
- After `dismiss` or `rekey`, the old connections hear nothing more, beyond the end of a reply that has begun. Their next line is refused with `signed_out`, and closes them.
- In one game, each player has 500 dispatches by `send` and `ask` together, 2,000 orders to their column, and 2,000 uses of `say` and `note` together. An answer uses none of these.
- At any pace, the save stays within a few times the size of the game that it holds. The relay compacts it between turns, and a turn waits for that if it has to.
- A telnet option request is ignored anywhere in a line, and gets no reply. That's the byte `FF`, then `FB` to `FE`, and then any byte but a line feed. It counts toward the line's limit, but is no part of a message. Any other `FF` is refused.
- Five minutes' silence partway through a line closes any connection. Option requests alone don't begin a line.
- A tab does for a space between a command's words, but not inside a message.
- A message is up to 500 bytes of UTF-8, with no control characters, and the spaces inside it stay as typed. A line of over 1,024 bytes closes the connection.
