// What the game keeps through power failures, crashes and a bad disk.
import server/scenarios { set_disk_fault, wait }
import ./relay {
  join, lines_with, receive, referee, referee_key, restart, send, status, status_line, step,
  with_relay,
}

with scenarios

// ## A full disk

test "a request that can't be saved is refused, and works once there's room" {
  with_relay(() => {
    set_disk_fault(:full)
    expect status("ann", "join ann blue") == "ERR not_saved"
    set_disk_fault(:ok)
    expect status("ann", "join ann blue") == "OK"
  })
}

test "the clock waits while the disk is full, and goes on once there's room" {
  with_relay(() => {
    for name in ["ann", "bob"] { _ = join(name) }
    referee(["start"])
    expect status("ann", "send bob hello") == "OK"
    set_disk_fault(:full)
    wait(1m)
    expect not receive("bob").contains("hello")
    set_disk_fault(:ok)
    wait(1m)
    expect receive("bob").starts_with("* Day 1 06:20  A rider brings bob a dispatch")
  })
}

// ## A power failure

test "a waiting rider and an answer both outlast a power failure" {
  with_relay(() => {
    (ann, rex) = (join("ann"), join("rex", "red"))
    _ = join("sal", "red")
    referee(["start", "pause"])
    expect status("ann", "ask rex Parley?") == "OK"
    step(11)
    expect status_line(send("rex", "answer ann Early"))
      == status_line(send("sal", "answer rex Hello"))
    step(2)
    restart()
    step(1)
    expect send("rex-again", rex)
      .contains("* Day 1 10:00  ann's rider will wait for an answer until Day 1 14:00.\n")
    expect send("rex-again", "answer ann Agreed") == "* Day 1 10:40  rex answers ann: Agreed\nOK\n"
    restart()

    step(11)
    expect status("ann-again", ann) == "OK"
    expect send("ann-again", "riders")
      .ends_with(": no word; due on Day 1 10:00, and back by Day 1 17:40\nOK\n")
    step(1)
    expect receive("ann-again")
      == "* Day 1 14:40  ann's rider, sent on Day 1 06:00, is back with an answer from rex, who was at Eastgate on Day 1 10:40, halted: Agreed\n"
    expect send("ann-again", "look").contains("sal (red) was at Eastgate on Day 1 11:00, halted.")
    expect send("ann-again", "riders")
      == "  ann to rex, sent on Day 1 06:00: delivered at Eastgate on Day 1 10:00; rider back on Day 1 14:40\nOK\n"
  })
}

test "a dispatch's times outlast a power failure, and its captured rider then becomes overdue" {
  with_relay(() => {
    ann = join("ann")
    for name in ["rex", "sal"] { _ = join(name, "red") }
    referee(["start", "pause"])
    expect status("ann", "ask rex Parley?") == "OK"
    expect status("sal", "march Thornbury") == "OK"
    step(10)
    expect status("sal", "patrol") == "OK"
    step(4)
    expect status("rex", "answer ann Agreed") == "OK"
    step(4)
    restart()

    step(16)
    expect status("ann-again", ann) == "OK"
    no_word = "  ann to rex, sent on Day 1 06:00: no word"
    expect send("ann-again", "riders")
      == "{no_word}; due on Day 1 10:00, and back by Day 1 17:40\nOK\n"
    for turns in [1, 16] {
      step(turns)
      expect send("ann-again", "riders") == "{no_word}; overdue since Day 1 17:40\nOK\n"
    }
  })
}

// ## Any fault

// This runs many times, each with a different crash or disk fault inside `simulate`.
test "whatever fails, a confirmed dispatch is kept, and is delivered just once" {
  with_relay(() => {
    (ann, bob) = (join("ann"), join("bob"))
    referee(["start", "pause"])
    reply = simulate(() => {
      sent = status("ann", "send bob hello")
      _ = status("ref", "step")
      sent
    })

    for line in ["referee {referee_key}", "step"] { expect status("ref-again", line) == "OK" }
    was_sent = lines_with("hello", send("ann-again", ann)).size
    was_read = lines_with("hello", send("bob-again", bob)).size
    expect was_read == was_sent and was_sent <= 1
    if reply == "OK" { expect was_sent == 1 }
  })
}

test "whatever fails, a confirmed answer is kept, and its rider comes back just once" {
  with_relay(() => {
    (ann, bob) = (join("ann"), join("bob"))
    referee(["start", "pause"])
    expect status("ann", "ask bob Well?") == "OK"
    step(2)
    reply = simulate(() => {
      answered = status("bob", "answer ann Agreed")
      _ = status("ref", "step")
      answered
    })

    expect status("ref-again", "referee {referee_key}") == "OK"
    for _ in 0..11 { expect status("ref-again", "step") == "OK" }
    was_answered = lines_with("Agreed", send("bob-again", bob)).size
    endings = lines_with("is back", send("ann-again", ann))
    expect endings.size == 1 and endings.count(line => line.ends_with("Agreed")) == was_answered
    if reply == "OK" { expect was_answered == 1 }
  })
}
