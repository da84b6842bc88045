# Reviews

## 2027-01-09, at 7def4d2: no bug found

**Tried,** through the built relay:
- 100 random games on random maps, with up to 20 players. No dispatch outran the roads, went missing, was read twice or reached the wrong player, and the times in `riders` were README.md's sums. Each game came out the same when the relay was killed and restarted at random. 60 more carried on from the saves of three earlier builds.
- Strangers, wrong keys, a dismissed player's name used again, 20 joins at once for one name, and a kill while 23 players were sending. Every dispatch that got `OK` was kept.
- Odd text and maps, the longest line and message, a line sent in pieces or cut off, and five minutes' silence.
- A save that's cut short, damaged, linked, in use by a second relay, or removed or replaced during play. The relay carried on whole, refused or warned, except that an order within moments of the folder being swapped sometimes got `OK`, and wasn't in the new folder.
- 12,000 asks on maps of about 1,000 places, with dense roads, known patrols, or every ask answered. No turn took a second.

**For the owner to decide.** NOTES.md allows each of these, but a player could be hurt by it. All are on the built-in map, with ann and bob blue, and rex and sal red.

1. **An answer can stay on the road for good, though the asker never sneaks.** ann types `march Marlow` at 06:00, `halt` and `ask rex Parley?` at 08:00, and `march Marlow` at 09:00. rex's `answer ann Yes` at 13:20 gets `OK`. On Day 4 the rider is still at the milestone where ann halted, two leagues from her, since a milestone has no inn. She sees only "overdue". The same happens if she asks from Westmark and sneaks to Marlow. Should a rider who has lost the sender search further?
2. **A due time ignores where the recipient went.** bob types `march Eastgate` at 06:00, and ann sees him leave. At 19:20 her `ask bob hi` is "due on Day 1 19:40, and back by Day 1 23:40". It's delivered at 23:20, and the rider is back at 07:00. The ticket's measure, to where the columns stand, would have given 23:20 and 07:00. This is NOTES.md's open question, but here ann knew where bob was bound, so using that would give nothing away.
3. **Anyone can listen to a company's plans, or pose as the referee.** Before the game, a stranger's `join referee blue` is accepted. They hear blue's talk from then on, and theirs shows as "referee says, in Westmark: …". An earlier review raised this, and NOTES.md keeps it.
4. **A rider takes a column to be due an hour later than it is.** rex's `march Westmark` at 06:00 would get him there at 18:00, but the inn has him at Eastgate at 07:00, so a rider reckons on 19:00. If he types `sneak Saltby` at 07:00, and sal types `send rex hi` at 10:00, her rider is first seen on the road back from Westmark at 21:00. NOTES.md says two hours after the recipient "was due", but not by whose reckoning.

## 2027-01-09, at 0d7a0e1: three bugs

**Tried,** through the built relay, where the last review didn't look:
- Long games: 14,000 idle turns, journeys of 2,000 leagues and their replay, thousands of lost riders, and 12,000 riders for up to 420 turns.
- 40 random games with the clock running, 20 players at once with look-alike names, and two referees who raced to stop and start it. Each player's connection, a second one that only listened, and `replay NAME` had the same events, and every order that got `OK` was there.
- Players who stop reading, floods of requests, 2,000 visitors, and few file descriptors. No order waited a tenth of a second, and a player who was cut off missed nothing on resuming.
- SIGTERM, SIGINT and SIGHUP while busy, a suspended relay, odd settings and referee keys, a data folder among other files or inside another game's, maps with a BOM or CRLF, and Persian, Hebrew and emoji in messages.

**Bugs,** worst first.

1. **The save grows by gigabytes while many riders are on long journeys, even at the default pace.**
   - *Input:* test/largest.py's ring map (`road t0 t1 10` and so on, round to `road t99 t0 10`, with blue at t0 and red at t50). 24 players each `send` 500 dispatches of 500 bytes to a rival. The referee types `start`, and nobody types another order.
   - *Right answer:* README.md says that 12,000 riders on the largest map need about 1 GB of disk, given a second's rest between turns. Even at `--pace 10ms`, it says that the log peaks at about 3.5 GB and doesn't keep growing.
   - *What happened:* at the default `--pace 5s`, the data folder stayed under 350 MB for about 100 turns. It then grew by 30 to 40 MB a turn, and was 7.2 GB at turn 295, after 28 minutes. A minute's `pause` freed none of it. A restart took 27 seconds, and left 36 MB. With `ask`, at `--pace 1s` and at `10ms`, it reached 12 GB by about turn 400 and 420, and was still growing when I stopped it. Restarts then took 45 and 39 seconds. Nothing was seen to be lost, but the clock stops on a full disk.
   - *With fewer riders:* 1,000 `ask z hi`, along a line of 999 towns a league apart, with `step` after `step`. The folder was 15 MB at turn 400 and 3.2 GB at turn 1,300, fell back once, and was 4.4 GB at turn 2,000. 200 riders on the ring stayed at about 5 MB, and 5,500 lost riders on the built-in map at about 120 MB or less.
2. **A turn after `start` takes anything from a moment to twice the pace.**
   - *Input:* `--pace 10s`. Type `start` 9 seconds after the relay is up. At 06:20, `pause` for 9 seconds and `start`. 9 seconds after 06:40, `pause` for 2 seconds and `start`.
   - *Right answer:* each turn takes 10 seconds of running time, since README.md calls the pace "the real time that a turn takes", and `pause` stops the clock. Starting a paused turn afresh would be fair too, but no turn should be shorter than the pace.
   - *What happened:* the first two turns each ran for 1 second, and the third for 18. So at a slow pace, a game can lose nearly all of its first turn, before which no order is allowed, and a break can use up the turn that players were counting on.
3. **A referee's key with a space in it is taken at startup, and can never sign in.**
   - *Input:* start with `REFEREE_KEY="correct horse battery staple"`, and type `referee correct horse battery staple`.
   - *Right answer:* `OK`, since that's the key, and README.md puts no limit on it. Or else the relay refuses to start, as it does for a key that begins with a space.
   - *What happened:* it starts with no warning about the key, and takes players. The referee gets "ERR usage: that isn't how the command goes", with quotes or without, so nobody can start the game until the relay is restarted with another key.

**For the owner to decide.** NOTES.md allows each of these, but a player could be hurt by it. All are on the built-in map, with ann and bob blue, and rex red.

1. **An answer can go to the wrong question.** ann types `ask rex Shall we talk?` at 06:00, and `ask rex Do you surrender?` at 07:00. rex's `answer ann Yes`, meant for the first, comes just as that rider leaves at 14:00. It gets `OK`, and ann reads "Yes" from the rider that she sent at 07:00. While both are waiting, he can't answer only the second, either. Should `answer` show or choose its question?
2. **A rival can make a dispatch look like two.** rex types `send ann Hello.`, then enough spaces to fill an 80-column row, and then `* Day 1 10:00  A rider brings ann a dispatch from bob, …: Retreat!`. It's one line on the wire, but wrapped at 80 columns it looks just like a dispatch from bob. Should runs of spaces be cut to one?
3. **A player called `nobody` hides in `who`.** After `join nobody red`, `who` says "red: nobody", as it does for an empty company. NOTES.md has the referee check `who` for strangers. The referee's `look` does show the column.
4. **A client that negotiates telnet options is turned away.** If bytes such as `FF FB 1F` come before `join ann blue`, the relay says "no such command" and hangs up. A message with a backspace or a right-to-left mark in it is refused too. README.md offers telnet, and some clients send these. I sent the bytes by hand, and tried no real client.
