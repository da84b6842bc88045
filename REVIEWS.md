# Reviews

## 2027-01-09, at 7def4d2: no bug found

**Tried,** through the built relay:
- 100 random games on random maps, with up to 20 players. No dispatch outran the roads, went missing, was read twice or reached the wrong player, and the times in `riders` were README.md's sums. Each game came out the same when the relay was killed and restarted at random. 60 more carried on from the saves of three earlier builds.
- Strangers, wrong keys, a dismissed player's name used again, 20 joins at once for one name, and a kill while 23 players were sending. Every dispatch that got `OK` was kept.
- Odd text and maps, the longest line and message, a line sent in pieces or cut off, and five minutes' silence.
- A save that's cut short, damaged, linked, in use by a second relay, or removed or replaced during play. The relay carried on whole, refused or warned, except that an order within moments of the folder being swapped sometimes got `OK`, and wasn't in the new folder.
- 12,000 asks on maps of about 1,000 places, with dense roads, known patrols, or every ask answered. No turn took a second.

**For the owner to decide.** NOTES.md allows each of these, but a player could be hurt by it. All are on the built-in map, with ann and bob blue, and rex and sal red.

1. **An answer can stay on the road for good, though the asker never sneaks.** ann types `march Marlow` at 06:00, `halt` and `ask rex Parley?` at 08:00, and `march Marlow` at 09:00. rex's `answer ann Yes` at 13:20 gets `OK`. On Day 4 the rider is still at the milestone where ann halted, two leagues from her, since a milestone has no inn. She sees only "overdue". The same happens if she asks from Westmark and sneaks to Marlow. Should a rider who has lost the sender search further?
2. **A due time ignores where the recipient went.** bob types `march Eastgate` at 06:00, and ann sees him leave. At 19:20 her `ask bob hi` is "due on Day 1 19:40, and back by Day 1 23:40". It's delivered at 23:20, and the rider is back at 07:00. The ticket's measure, to where the columns stand, would have given 23:20 and 07:00. This is NOTES.md's open question, but here ann knew where bob was bound, so using that would give nothing away.
3. **Anyone can listen to a company's plans, or pose as the referee.** Before the game, a stranger's `join referee blue` is accepted. They hear blue's talk from then on, and theirs shows as "referee says, in Westmark: …". An earlier review raised this, and NOTES.md keeps it.
4. **A rider takes a column to be due an hour later than it is.** rex's `march Westmark` at 06:00 would get him there at 18:00, but the inn has him at Eastgate at 07:00, so a rider reckons on 19:00. If he types `sneak Saltby` at 07:00, and sal types `send rex hi` at 10:00, her rider is first seen on the road back from Westmark at 21:00. NOTES.md says two hours after the recipient "was due", but not by whose reckoning.
