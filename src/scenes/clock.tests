// Who runs the clock, and when it plays a turn.
import tasks
import server/scenarios { checkpoint, power_loss, set_disk_fault, wait }
import ./relay { join, receive, referee, referee_key, restart, send, status, with_relay }

with scenarios

type Interruption = start | pause | step | restart | talk
type Tenths = Int where 0 <= it <= 50

// Waits until this many milliseconds after the scene's clock showed `since`.
fn wait_until(since: Int, ms: Int) { wait(Duration.from_ms(since + ms - checkpoint().at)) }

fn game_clock() -> Text { send("ref", "look").trim().cut('.').0 }

// Returns the scene's time as the referee types `start`.
fn start_clock() -> Int {
  at = checkpoint().at
  expect status("ref", "start") == "OK"
  at
}

// This takes none of the scene's time, as `look` would.
fn turns_played() -> Int {
  row = scenarios.stored_rows("now").first() else return 0
  row.value.to_int() else panic("the clock is a number")
}

// At a pace of two seconds, a turn may be a little late, but never early.
fn expect_turns(turns_before: Int, running_since: Int?, until: Int) {
  ms = if running_since is some(since) { until - since } else { 0 }
  expect max(ms - 200, 0) / 2_000 <= turns_played() - turns_before <= ms / 2_000
}

test "only the referee runs the clock, and players are told as it starts and stops" {
  with_relay(() => {
    _ = join("ann")
    expect status("ann", "start") == "ERR not_referee"
    expect status("visitor", "start") == "ERR not_referee"
    referee(["start"])
    expect receive("ann") == "* Day 1 06:00  The clock is running.\n"
    expect status("late", "join late red") == "ERR begun"
    expect status("ref", "step") == "ERR not_paused"

    wait(15s)
    expect status("ref", "pause") == "OK"
    wait(1m)
    for ruling in ["step", "end"] { expect status("ref", ruling) == "OK" }
    expect receive("ann")
      == "* Day 1 07:00  The clock is stopped.\n* Day 1 07:20  The game is over.\n"
    expect receive("visitor") == ""
    expect status("ref", "start") == "ERR over"
  })
}

test "the turn after each start takes a whole pace, and a refused start changes nothing" {
  with_relay(["--pace", "2s"], () => {
    up = checkpoint().at
    referee([])
    wait_until(up, 1_500)
    first = start_clock()
    wait_until(first, 1_990)
    expect game_clock() == "Day 1 06:00" and game_clock() == "Day 1 06:20"

    expect status("ref", "pause") == "OK"
    wait(1.5s)
    second = start_clock()
    wait_until(second, 1_990)
    expect game_clock() == "Day 1 06:20" and game_clock() == "Day 1 06:40"

    wait_until(second, 3_500)
    expect status("ref", "pause") == "OK"
    third = start_clock()
    wait_until(third, 1_990)
    expect game_clock() == "Day 1 06:40" and game_clock() == "Day 1 07:00"

    wait_until(third, 3_000)
    expect status("ref", "start") == "ERR running"
    wait_until(third, 3_990)
    expect game_clock() == "Day 1 07:00" and game_clock() == "Day 1 07:20"
  })
}

test "whatever interrupts it, the clock plays a turn for each whole pace that it has run" (
  script: [(Interruption, Tenths); 10],
) {
  with_relay(["--pace", "2s"], () => {
    var resume = join("ann"), turns_before = 0, running_since: Int? = none
    referee([])
    for (interruption, rest) in script {
      at = checkpoint().at
      match interruption {
        :start => if status("ref", "start") == "OK" { running_since = at }
        :pause => if status("ref", "pause") == "OK" {
          expect_turns(turns_before, running_since, at)
          (turns_before, running_since) = (turns_played(), none)
        }
        :step => if status("ref", "step") == "OK" { turns_before += 1 }
        :restart => {
          power_loss()
          turns_before = turns_played()  // A turn that was still being saved is gone.
          restart()
          if running_since is not none { running_since = at }
        }
        :talk => {
          scenarios.close("ann")
          for line in [resume[..], "say hello"] { expect status("ann", line) == "OK" }
        }
      }

      wait(100ms * rest)
      expect_turns(turns_before, running_since, checkpoint().at)
    }
  })
}

test "a pause and a start that are still being saved as a turn falls due put that turn off" {
  with_relay(["--pace", "2s"], () => {
    referee([])
    expect status("other-ref", "referee {referee_key}") == "OK"
    wait_until(start_clock(), 1_700)
    set_disk_fault(:slow(500ms))
    replies = tasks.all(
      () => status("ref", "pause"),
      () => {
        wait(100ms)
        status("other-ref", "start")
      },
    )

    set_disk_fault(:ok)
    expect replies == ("OK", "OK")
    wait(1.5s)
    expect turns_played() == 0
    wait(500ms)
    expect turns_played() == 1
  })
}
