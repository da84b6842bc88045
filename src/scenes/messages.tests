// What players hear when they act at the same time, or have been away.
import tasks
import server/scenarios { wait }
import ./relay { join, lines_with, receive, referee, send, status, step, with_relay }

with scenarios

test "players who talk at once all hear the same conversation, and hear it again on resuming" {
  with_relay(() => {
    resume = join("p0")
    for name in ["p1", "p2"] { _ = join(name) }
    _ = join("rex", "red")
    heard = simulate(only: [], () => tasks.map_index(3, i => send("p{i}", "say I am {i}")))
    talk = List.filled_by(3, i => lines_with("says", heard[i] + receive("p{i}")))
    expect talk[0].size == 3 and talk[1] == talk[0] and talk[2] == talk[0]
    expect lines_with("says", send("again", resume)) == talk[0]
    expect receive("rex") == ""
  })
}

test "when answers race each other and the deadline, just the one that got OK comes back" {
  with_relay(() => {
    (_, bob) = (join("ann"), join("bob"))
    for i in 0..2 { expect status("bob-{i}", bob) == "OK" }
    referee(["start", "pause"])
    expect status("ann", "ask bob Well?") == "OK"
    step(12)
    replies = simulate(only: [], () => tasks.map_index(3, i => {
      if i == 2 { status("ref", "step") } else { status("bob-{i}", "answer ann number {i}") }
    }))

    expect replies[2] == "OK" and replies[..2].has("ERR no_rider")
    ending = match replies[..2].find("OK") {
      some(i) => "halted: number {i}"
      none => "with no answer."
    }

    expect lines_with("is back", receive("ann")).map(line => line.ends_with(ending)) == [true]
  })
}

test "a dispatch that arrives while its recipient is away is there on their return, and in the replay" {
  with_relay(() => {
    _ = join("ann")
    resume = join("rex", "red")
    referee(["start"])
    scenarios.close("rex")
    expect status("ann", "send rex Shall we talk?") == "OK"

    // Westmark is twelve leagues from Eastgate, and a turn takes five seconds.
    wait(50s)
    expect not send("early", resume).contains("Shall we talk?")
    scenarios.close("early")
    wait(15s)
    expect lines_with("Shall we talk?", send("rex", resume)).size == 1

    expect status("ref", "end") == "OK"
    expect send("rex", "replay").contains("delivered at Eastgate on Day 1 10:00")
    expect status("visitor", "replay") == "ERR not_player"
  })
}
