// These tests run the real main on a simulated network, disk and clock.
import tasks
import server/scenarios {
  checkpoint, power_loss, send_sigterm, set_disk_fault, start, wait, write_bytes,
}
import ./scenes/relay {
  join, lines_with, receive, referee, referee_key, reply_to, restart, resume_line, send,
  start_relay, status, status_line, step, with_relay, without_relay,
}

with scenarios

test "a request that can't be saved is refused, and works once there's room" {
  with_relay(() => {
    set_disk_fault(:full)
    expect status("ann", "join ann blue") == "ERR not_saved"
    set_disk_fault(:ok)
    expect status("ann", "join ann blue") == "OK"
  })
}

test "the clock waits while the disk is full, and goes on once there's room" {
  with_relay(() => {
    for name in ["ann", "bob"] { _ = join(name) }
    referee(["start"])
    expect status("ann", "send bob hello") == "OK"
    set_disk_fault(:full)
    wait(1m)
    expect not receive("bob").contains("hello")
    set_disk_fault(:ok)
    wait(1m)
    expect receive("bob").starts_with("* Day 1 06:20  A rider brings bob a dispatch")
  })
}

test "a shutdown doesn't wait for an idle player" {
  with_relay(() => {
    _ = join("ann")
    since = checkpoint()
    send_sigterm()
    expect since.exit_codes() == [0]
    expect checkpoint().at - since.at < 1000
  })
}

test "a game keeps its own map, and won't start with another or a bad one" {
  files: List<(Str, [u8])> = [
    ("small", "| A-B\ncompany blue A\nroad A B 1\n"),
    ("other", "company blue A\nroad A B 2\n"),
    ("bad", "road A B\n"),
  ]
  with_relay(["--map", "small"], files, () => {
    send_sigterm()
    for name in ["other", "bad", "missing"] { expect start_relay(["--map", name]) == 2 }
    expect start_relay() is none
    expect send("ann", "map")
      .ends_with("   A-B\n  A to B: 1 league\n  The blue company starts at A.\nOK\n")
  })
}

test "players who talk at once all hear the same conversation, and hear it again on resuming" {
  with_relay(() => {
    resume = join("p0")
    for name in ["p1", "p2"] { _ = join(name) }
    _ = join("rex", "red")
    heard = simulate(only: [], () => tasks.map_index(3, i => send("p{i}", "say I am {i}")))
    talk = List.filled_by(3, i => lines_with("says", heard[i] + receive("p{i}")))
    expect talk[0].size == 3 and talk[1] == talk[0] and talk[2] == talk[0]
    expect lines_with("says", send("again", resume)) == talk[0]
    expect receive("rex") == ""
  })
}

test "a dispatch that arrives while its recipient is away is there on their return, and in the replay" {
  with_relay(() => {
    _ = join("ann")
    resume = join("rex", "red")
    referee(["start"])
    scenarios.close("rex")
    expect status("ann", "send rex Shall we talk?") == "OK"

    // Westmark is twelve leagues from Eastgate, and a turn takes five seconds.
    wait(50s)
    expect not send("early", resume).contains("Shall we talk?")
    scenarios.close("early")
    wait(15s)
    expect lines_with("Shall we talk?", send("rex", resume)).size == 1

    expect status("ref", "end") == "OK"
    expect send("rex", "replay").contains("delivered at Eastgate on Day 1 10:00")
    expect status("visitor", "replay") == "ERR not_player"
  })
}

// This runs many times, each with a different crash or disk fault inside `simulate`.
test "whatever fails, a confirmed dispatch is kept, and is delivered just once" {
  with_relay(() => {
    (ann, bob) = (join("ann"), join("bob"))
    referee(["start", "pause"])
    reply = simulate(() => {
      sent = status("ann", "send bob hello")
      _ = status("ref", "step")
      sent
    })

    for line in ["referee {referee_key}", "step"] { expect status("ref-again", line) == "OK" }
    was_sent = lines_with("hello", send("ann-again", ann)).size
    was_read = lines_with("hello", send("bob-again", bob)).size
    expect was_read == was_sent and was_sent <= 1
    if reply == "OK" { expect was_sent == 1 }
  })
}

test "a waiting rider and an answer both outlast a power failure" {
  with_relay(() => {
    (ann, rex) = (join("ann"), join("rex", "red"))
    _ = join("sal", "red")
    referee(["start", "pause"])
    expect status("ann", "ask rex Parley?") == "OK"
    step(11)
    expect status_line(send("rex", "answer ann Early"))
      == status_line(send("sal", "answer rex Hello"))
    step(2)
    restart()
    step(1)
    expect send("rex-again", rex)
      .contains("* Day 1 10:00  ann's rider will wait for an answer until Day 1 14:00.\n")
    expect send("rex-again", "answer ann Agreed") == "* Day 1 10:40  rex answers ann: Agreed\nOK\n"
    restart()

    step(11)
    expect status("ann-again", ann) == "OK"
    expect send("ann-again", "riders")
      .ends_with(": no word; due on Day 1 10:00, and back by Day 1 17:40\nOK\n")
    step(1)
    expect receive("ann-again")
      == "* Day 1 14:40  ann's rider, sent on Day 1 06:00, is back with an answer from rex, who was at Eastgate on Day 1 10:40, halted: Agreed\n"
    expect send("ann-again", "look").contains("sal (red) was at Eastgate on Day 1 11:00, halted.")
    expect send("ann-again", "riders")
      == "  ann to rex, sent on Day 1 06:00: delivered at Eastgate on Day 1 10:00; rider back on Day 1 14:40\nOK\n"
  })
}

test "a dispatch's times outlast a power failure, and its captured rider then becomes overdue" {
  with_relay(() => {
    ann = join("ann")
    for name in ["rex", "sal"] { _ = join(name, "red") }
    referee(["start", "pause"])
    expect status("ann", "ask rex Parley?") == "OK"
    expect status("sal", "march Thornbury") == "OK"
    step(10)
    expect status("sal", "patrol") == "OK"
    step(4)
    expect status("rex", "answer ann Agreed") == "OK"
    step(4)
    restart()

    step(16)
    expect status("ann-again", ann) == "OK"
    no_word = "  ann to rex, sent on Day 1 06:00: no word"
    expect send("ann-again", "riders")
      == "{no_word}; due on Day 1 10:00, and back by Day 1 17:40\nOK\n"
    for turns in [1, 16] {
      step(turns)
      expect send("ann-again", "riders") == "{no_word}; overdue since Day 1 17:40\nOK\n"
    }
  })
}

test "when answers race each other and the deadline, just the one that got OK comes back" {
  with_relay(() => {
    (_, bob) = (join("ann"), join("bob"))
    for i in 0..2 { expect status("bob-{i}", bob) == "OK" }
    referee(["start", "pause"])
    expect status("ann", "ask bob Well?") == "OK"
    step(12)
    replies = simulate(only: [], () => tasks.map_index(3, i => {
      if i == 2 { status("ref", "step") } else { status("bob-{i}", "answer ann number {i}") }
    }))

    expect replies[2] == "OK" and replies[..2].has("ERR no_rider")
    ending = match replies[..2].find("OK") {
      some(i) => "halted: number {i}"
      none => "with no answer."
    }

    expect lines_with("is back", receive("ann")).map(line => line.ends_with(ending)) == [true]
  })
}

test "whatever fails, a confirmed answer is kept, and its rider comes back just once" {
  with_relay(() => {
    (ann, bob) = (join("ann"), join("bob"))
    referee(["start", "pause"])
    expect status("ann", "ask bob Well?") == "OK"
    step(2)
    reply = simulate(() => {
      answered = status("bob", "answer ann Agreed")
      _ = status("ref", "step")
      answered
    })

    expect status("ref-again", "referee {referee_key}") == "OK"
    for _ in 0..11 { expect status("ref-again", "step") == "OK" }
    was_answered = lines_with("Agreed", send("bob-again", bob)).size
    endings = lines_with("is back", send("ann-again", ann))
    expect endings.size == 1 and endings.count(line => line.ends_with("Agreed")) == was_answered
    if reply == "OK" { expect was_answered == 1 }
  })
}

// A file that counts as part of the save makes it large enough to be compacted after the next turn.
fn swell_the_save() {
  scenarios.write_file("data/state.padding", List.filled(9 << 20, u8(0)))
}

test "whatever fails as the save is compacted, a confirmed dispatch is kept, and turns go on" {
  with_relay(() => {
    (ann, bob) = (join("ann"), join("bob"))
    referee(["start", "pause"])
    swell_the_save()
    replies = simulate(() => tasks.map_index(2, i => {
      if i == 0 { status("ref", "step") } else { status("ann", "send bob hello") }
    }))

    for line in ["referee {referee_key}", "step"] { expect status("ref-again", line) == "OK" }
    was_sent = lines_with("hello", send("ann-again", ann)).size
    expect lines_with("hello", send("bob-again", bob)).size == was_sent and was_sent <= 1
    if replies[1] == "OK" { expect was_sent == 1 }
  })
}

test "a save that can't be compacted holds up no turn once there's room" {
  with_relay(() => {
    referee(["start", "pause"])
    swell_the_save()
    since = checkpoint()
    set_disk_fault(:full)
    for _ in 0..2 { expect status("ref", "step") == "ERR not_saved" }
    expect since.was_logged("can't compact the save")
    set_disk_fault(:ok)
    step(1)
    expect send("ref", "look").starts_with("  Day 1 06:20.")
  })
}

// A build from before any name was reserved wrote this. nobody joined red, ann and referee joined
// blue, and the game was started and paused.
const older_save = embed "../test/older_save/"

test "players with reserved names carry on from an older save, and so does its clock" {
  without_relay(() => {
    for (name, bytes) in older_save { scenarios.write_file("data/{name}", bytes) }
    expect start_relay() is none
    expect status("nobody", "resume nobody aea4b46c85de7498571379de5aa9020d") == "OK"
    expect status("ann", "resume ann e5d9661992773ce29d96dca66faa1790") == "OK"
    expect status("player", "resume referee 0c50563887699085fc3277cbb84cde71") == "OK"
    expect status("player", "start") == "ERR not_referee"
    expect status("ann", "send nobody Hello") == "OK"
    referee(["start"])
    wait(61s)
    expect lines_with("Hello", receive("nobody")) == [
      "* Day 1 10:00  A rider brings nobody a dispatch from ann, who was at Westmark on Day 1 06:00, halted: Hello",
    ]
  })
}
