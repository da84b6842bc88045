// These tests run the real main on a simulated network, disk and clock.
import tasks
import server/scenarios {
  checkpoint, power_loss, send_sigterm, set_disk_fault, start, wait, write_bytes,
}
import ./scenes/relay {
  join, lines_with, receive, referee, referee_key, reply_to, restart, resume_line, send,
  start_relay, status, status_line, step, with_relay, without_relay,
}

with scenarios

test "a shutdown doesn't wait for an idle player" {
  with_relay(() => {
    _ = join("ann")
    since = checkpoint()
    send_sigterm()
    expect since.exit_codes() == [0]
    expect checkpoint().at - since.at < 1000
  })
}

test "a game keeps its own map, and won't start with another or a bad one" {
  files: List<(Str, [u8])> = [
    ("small", "| A-B\ncompany blue A\nroad A B 1\n"),
    ("other", "company blue A\nroad A B 2\n"),
    ("bad", "road A B\n"),
  ]
  with_relay(["--map", "small"], files, () => {
    send_sigterm()
    for name in ["other", "bad", "missing"] { expect start_relay(["--map", name]) == 2 }
    expect start_relay() is none
    expect send("ann", "map")
      .ends_with("   A-B\n  A to B: 1 league\n  The blue company starts at A.\nOK\n")
  })
}

test "players who talk at once all hear the same conversation, and hear it again on resuming" {
  with_relay(() => {
    resume = join("p0")
    for name in ["p1", "p2"] { _ = join(name) }
    _ = join("rex", "red")
    heard = simulate(only: [], () => tasks.map_index(3, i => send("p{i}", "say I am {i}")))
    talk = List.filled_by(3, i => lines_with("says", heard[i] + receive("p{i}")))
    expect talk[0].size == 3 and talk[1] == talk[0] and talk[2] == talk[0]
    expect lines_with("says", send("again", resume)) == talk[0]
    expect receive("rex") == ""
  })
}

test "a dispatch that arrives while its recipient is away is there on their return, and in the replay" {
  with_relay(() => {
    _ = join("ann")
    resume = join("rex", "red")
    referee(["start"])
    scenarios.close("rex")
    expect status("ann", "send rex Shall we talk?") == "OK"

    // Westmark is twelve leagues from Eastgate, and a turn takes five seconds.
    wait(50s)
    expect not send("early", resume).contains("Shall we talk?")
    scenarios.close("early")
    wait(15s)
    expect lines_with("Shall we talk?", send("rex", resume)).size == 1

    expect status("ref", "end") == "OK"
    expect send("rex", "replay").contains("delivered at Eastgate on Day 1 10:00")
    expect status("visitor", "replay") == "ERR not_player"
  })
}

test "when answers race each other and the deadline, just the one that got OK comes back" {
  with_relay(() => {
    (_, bob) = (join("ann"), join("bob"))
    for i in 0..2 { expect status("bob-{i}", bob) == "OK" }
    referee(["start", "pause"])
    expect status("ann", "ask bob Well?") == "OK"
    step(12)
    replies = simulate(only: [], () => tasks.map_index(3, i => {
      if i == 2 { status("ref", "step") } else { status("bob-{i}", "answer ann number {i}") }
    }))

    expect replies[2] == "OK" and replies[..2].has("ERR no_rider")
    ending = match replies[..2].find("OK") {
      some(i) => "halted: number {i}"
      none => "with no answer."
    }

    expect lines_with("is back", receive("ann")).map(line => line.ends_with(ending)) == [true]
  })
}
