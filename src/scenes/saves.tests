// Compacting the save, and carrying on from one that an earlier build wrote.
import tasks
import server/scenarios { checkpoint, set_disk_fault, wait }
import ./relay {
  join, lines_with, receive, referee, referee_key, restart, send, start_relay, status, step,
  with_relay, without_relay,
}

with scenarios

// A build from before any name was reserved wrote this. nobody joined red, ann and referee joined
// blue, and the game was started and paused.
const older_save = embed "../../test/older_save/"

// A build that kept a dispatch's fate apart from its errand's stage wrote this, paused at 14:00. It
// has a rider at every stage of a journey, and the test below has that build's answers.
const older_riders = embed "../../test/older_riders/"

fn start_from(save: [(Str, [u8])]) {
  for (name, bytes) in save { scenarios.write_file("data/{name}", bytes) }
  expect start_relay() is none
}

// A file that counts as part of the save makes it large enough to be compacted after the next turn.
fn swell_the_save() {
  scenarios.write_file("data/state.padding", List.filled(9 << 20, u8(0)))
}

// ## Compaction

test "whatever fails as the save is compacted, a confirmed dispatch is kept, and turns go on" {
  with_relay(() => {
    (ann, bob) = (join("ann"), join("bob"))
    referee(["start", "pause"])
    swell_the_save()
    replies = simulate(() => tasks.map_index(2, i => {
      if i == 0 { status("ref", "step") } else { status("ann", "send bob hello") }
    }))

    for line in ["referee {referee_key}", "step"] { expect status("ref-again", line) == "OK" }
    was_sent = lines_with("hello", send("ann-again", ann)).size
    expect lines_with("hello", send("bob-again", bob)).size == was_sent and was_sent <= 1
    if replies[1] == "OK" { expect was_sent == 1 }
  })
}

test "a save that can't be compacted holds up no turn once there's room" {
  with_relay(() => {
    referee(["start", "pause"])
    swell_the_save()
    since = checkpoint()
    set_disk_fault(:full)
    for _ in 0..2 { expect status("ref", "step") == "ERR not_saved" }
    expect since.was_logged("can't compact the save")
    set_disk_fault(:ok)
    step(1)
    expect send("ref", "look").starts_with("  Day 1 06:20.")
  })
}

// ## Older saves

test "players with reserved names carry on from an older save, and so does its clock" {
  without_relay(() => {
    start_from(older_save)
    expect status("nobody", "resume nobody aea4b46c85de7498571379de5aa9020d") == "OK"
    expect status("ann", "resume ann e5d9661992773ce29d96dca66faa1790") == "OK"
    expect status("player", "resume referee 0c50563887699085fc3277cbb84cde71") == "OK"
    expect status("player", "start") == "ERR not_referee"
    expect status("ann", "send nobody Hello") == "OK"
    referee(["start"])
    wait(61s)
    expect lines_with("Hello", receive("nobody")) == [
      "* Day 1 10:00  A rider brings nobody a dispatch from ann, who was at Westmark on Day 1 06:00, halted: Hello",
    ]
  })
}

test "a rider at any stage of a journey carries on from an older save" {
  without_relay(() => {
    start_from(older_riders)
    referee([])
    expect send("ref", "riders").lines() == [
      "  rex to cy, sent on Day 1 06:00: still on the road, at Kingsbridge",
      "  rex to ann, sent on Day 1 06:00: delivered at Westmark on Day 1 10:00; rider still out, at Kingsbridge",
      "  ann to bob, sent on Day 1 13:00: delivered at Westmark on Day 1 13:20; rider still out, at Westmark",
      "  ann to bob, sent on Day 1 13:00: delivered at Westmark on Day 1 13:20; rider still out, at Westmark",
      "  rex to bob, sent on Day 1 13:00: still on the road, at Thornbury",
      "OK",
    ]

    // The save now has dispatches from both builds.
    step(3)
    restart()
    step(15)
    expect status("ref", "end") == "OK"
    replay = send("ref", "replay")
    expect lines_with("is back", replay).last_items(3) == [
      "  Day 1 14:20  ann's rider, sent on Day 1 13:00, is back with an answer from bob, who was at Westmark on Day 1 14:00, halted: No",
      "  Day 1 16:00  rex's rider, sent on Day 1 06:00, is back with an answer from ann, who was at Westmark on Day 1 12:00, halted: Yes",
      "  Day 1 17:20  ann's rider, sent on Day 1 13:00, is back from bob with no answer.",
    ]
    expect replay.contains("ann's dispatches: 5 delivered, 1 captured, 1 returned, 0 still on")
    expect lines_with("      ", replay)
        .filter(it => it.contains("sent on"))
        .map(it => copy it.trim())
      == [
        "ann to rex, sent on Day 1 06:00: delivered at Eastgate on Day 1 10:00; rider captured by sal at Thornbury on Day 1 11:40",
        "ann to bob, sent on Day 1 06:00: delivered at Westmark on Day 1 06:20",
        "ann to bob, sent on Day 1 06:00: delivered at Westmark on Day 1 06:20; rider back on Day 1 10:20",
        "ann to cy, sent on Day 1 08:00: returned at Westmark on Day 1 10:20",
        "ann to rex, sent on Day 1 10:00: captured by sal at Thornbury on Day 1 13:00",
        "ann to bob, sent on Day 1 13:00: delivered at Westmark on Day 1 13:20; rider back on Day 1 14:20",
        "ann to bob, sent on Day 1 13:00: delivered at Westmark on Day 1 13:20; rider back on Day 1 17:20",
        "rex to cy, sent on Day 1 06:00: returned at Eastgate on Day 1 16:00",
        "rex to ann, sent on Day 1 06:00: delivered at Westmark on Day 1 10:00; rider back on Day 1 16:00",
        "rex to bob, sent on Day 1 13:00: delivered at Westmark on Day 1 17:00",
      ]
  })
}
