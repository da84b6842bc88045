// These tests run the real main on a simulated network, disk and clock.
import tasks
import server/scenarios {
  checkpoint, power_loss, send_sigterm, set_disk_fault, start, wait, write_bytes,
}
import ./scenes/relay {
  join, lines_with, receive, referee, referee_key, reply_to, restart, resume_line, send,
  start_relay, status, status_line, step, with_relay, without_relay,
}

with scenarios

test "a request that can't be saved is refused, and works once there's room" {
  with_relay(() => {
    set_disk_fault(:full)
    expect status("ann", "join ann blue") == "ERR not_saved"
    set_disk_fault(:ok)
    expect status("ann", "join ann blue") == "OK"
  })
}

test "the clock waits while the disk is full, and goes on once there's room" {
  with_relay(() => {
    for name in ["ann", "bob"] { _ = join(name) }
    referee(["start"])
    expect status("ann", "send bob hello") == "OK"
    set_disk_fault(:full)
    wait(1m)
    expect not receive("bob").contains("hello")
    set_disk_fault(:ok)
    wait(1m)
    expect receive("bob").starts_with("* Day 1 06:20  A rider brings bob a dispatch")
  })
}

test "five minutes' silence closes a visitor's connection, but not a player's or the referee's" {
  with_relay(() => {
    _ = join("ann")
    referee([])
    expect status("visitor", "who") == "OK"
    wait(290s)
    expect not write_bytes("visitor", "", 100ms).is_closed()
    wait(20s)
    expect write_bytes("visitor", "", 100ms).is_closed()
    wait(1h)
    for connection in ["ann", "ref"] { expect status(connection, "look") == "OK" }
  })
}

test "a line may have 1,024 bytes, and no part of a longer one is carried out" {
  with_relay(() => {
    for name in ["ann", "bob"] { _ = join(name) }
    expect status("ann", "say first".pad_start(1_024)) == "OK"
    reply = write_bytes("ann", "say second".pad_end(1_025) + "\nsay third\n", 1s)
    expect reply.bytes().starts_with("ERR too_long:") and reply.is_closed()
    expect receive("bob") == "* Day 1 06:00  ann says, in Westmark: first\n"
  })
}

test "a shutdown doesn't wait for an idle player" {
  with_relay(() => {
    _ = join("ann")
    since = checkpoint()
    send_sigterm()
    expect since.exit_codes() == [0]
    expect checkpoint().at - since.at < 1000
  })
}

test "a game keeps its own map, and won't start with another or a bad one" {
  files: List<(Str, [u8])> = [
    ("small", "| A-B\ncompany blue A\nroad A B 1\n"),
    ("other", "company blue A\nroad A B 2\n"),
    ("bad", "road A B\n"),
  ]
  with_relay(["--map", "small"], files, () => {
    send_sigterm()
    for name in ["other", "bad", "missing"] { expect start_relay(["--map", name]) == 2 }
    expect start_relay() is none
    expect send("ann", "map")
      .ends_with("   A-B\n  A to B: 1 league\n  The blue company starts at A.\nOK\n")
  })
}

test "only the referee runs the clock, and players are told as it starts and stops" {
  with_relay(() => {
    _ = join("ann")
    expect status("ann", "start") == "ERR not_referee"
    expect status("visitor", "start") == "ERR not_referee"
    referee(["start"])
    expect receive("ann") == "* Day 1 06:00  The clock is running.\n"
    expect status("late", "join late red") == "ERR begun"
    expect status("ref", "step") == "ERR not_paused"

    wait(15s)
    expect status("ref", "pause") == "OK"
    wait(1m)
    for ruling in ["step", "end"] { expect status("ref", ruling) == "OK" }
    expect receive("ann")
      == "* Day 1 07:00  The clock is stopped.\n* Day 1 07:20  The game is over.\n"
    expect receive("visitor") == ""
    expect status("ref", "start") == "ERR over"
  })
}

test "players who talk at once all hear the same conversation, and hear it again on resuming" {
  with_relay(() => {
    resume = join("p0")
    for name in ["p1", "p2"] { _ = join(name) }
    _ = join("rex", "red")
    heard = simulate(only: [], () => tasks.map_index(3, i => send("p{i}", "say I am {i}")))
    talk = List.filled_by(3, i => lines_with("says", heard[i] + receive("p{i}")))
    expect talk[0].size == 3 and talk[1] == talk[0] and talk[2] == talk[0]
    expect lines_with("says", send("again", resume)) == talk[0]
    expect receive("rex") == ""
  })
}

test "a dispatch that arrives while its recipient is away is there on their return, and in the replay" {
  with_relay(() => {
    _ = join("ann")
    resume = join("rex", "red")
    referee(["start"])
    scenarios.close("rex")
    expect status("ann", "send rex Shall we talk?") == "OK"

    // Westmark is twelve leagues from Eastgate, and a turn takes five seconds.
    wait(50s)
    expect not send("early", resume).contains("Shall we talk?")
    scenarios.close("early")
    wait(15s)
    expect lines_with("Shall we talk?", send("rex", resume)).size == 1

    expect status("ref", "end") == "OK"
    expect send("rex", "replay").contains("delivered at Eastgate on Day 1 10:00")
    expect status("visitor", "replay") == "ERR not_player"
  })
}

// This runs many times, each with a different crash or disk fault inside `simulate`.
test "whatever fails, a confirmed dispatch is kept, and is delivered just once" {
  with_relay(() => {
    (ann, bob) = (join("ann"), join("bob"))
    referee(["start", "pause"])
    reply = simulate(() => {
      sent = status("ann", "send bob hello")
      _ = status("ref", "step")
      sent
    })

    for line in ["referee {referee_key}", "step"] { expect status("ref-again", line) == "OK" }
    was_sent = lines_with("hello", send("ann-again", ann)).size
    was_read = lines_with("hello", send("bob-again", bob)).size
    expect was_read == was_sent and was_sent <= 1
    if reply == "OK" { expect was_sent == 1 }
  })
}

test "a waiting rider and an answer both outlast a power failure" {
  with_relay(() => {
    (ann, rex) = (join("ann"), join("rex", "red"))
    _ = join("sal", "red")
    referee(["start", "pause"])
    expect status("ann", "ask rex Parley?") == "OK"
    step(11)
    expect status_line(send("rex", "answer ann Early"))
      == status_line(send("sal", "answer rex Hello"))
    step(2)
    restart()
    step(1)
    expect send("rex-again", rex)
      .contains("* Day 1 10:00  ann's rider will wait for an answer until Day 1 14:00.\n")
    expect send("rex-again", "answer ann Agreed") == "* Day 1 10:40  rex answers ann: Agreed\nOK\n"
    restart()

    step(11)
    expect status("ann-again", ann) == "OK"
    expect send("ann-again", "riders")
      .ends_with(": no word; due on Day 1 10:00, and back by Day 1 17:40\nOK\n")
    step(1)
    expect receive("ann-again")
      == "* Day 1 14:40  ann's rider, sent on Day 1 06:00, is back with an answer from rex, who was at Eastgate on Day 1 10:40, halted: Agreed\n"
    expect send("ann-again", "look").contains("sal (red) was at Eastgate on Day 1 11:00, halted.")
    expect send("ann-again", "riders")
      == "  ann to rex, sent on Day 1 06:00: delivered at Eastgate on Day 1 10:00; rider back on Day 1 14:40\nOK\n"
  })
}

test "a dispatch's times outlast a power failure, and its captured rider then becomes overdue" {
  with_relay(() => {
    ann = join("ann")
    for name in ["rex", "sal"] { _ = join(name, "red") }
    referee(["start", "pause"])
    expect status("ann", "ask rex Parley?") == "OK"
    expect status("sal", "march Thornbury") == "OK"
    step(10)
    expect status("sal", "patrol") == "OK"
    step(4)
    expect status("rex", "answer ann Agreed") == "OK"
    step(4)
    restart()

    step(16)
    expect status("ann-again", ann) == "OK"
    no_word = "  ann to rex, sent on Day 1 06:00: no word"
    expect send("ann-again", "riders")
      == "{no_word}; due on Day 1 10:00, and back by Day 1 17:40\nOK\n"
    for turns in [1, 16] {
      step(turns)
      expect send("ann-again", "riders") == "{no_word}; overdue since Day 1 17:40\nOK\n"
    }
  })
}

test "when answers race each other and the deadline, just the one that got OK comes back" {
  with_relay(() => {
    (_, bob) = (join("ann"), join("bob"))
    for i in 0..2 { expect status("bob-{i}", bob) == "OK" }
    referee(["start", "pause"])
    expect status("ann", "ask bob Well?") == "OK"
    step(12)
    replies = simulate(only: [], () => tasks.map_index(3, i => {
      if i == 2 { status("ref", "step") } else { status("bob-{i}", "answer ann number {i}") }
    }))

    expect replies[2] == "OK" and replies[..2].has("ERR no_rider")
    ending = match replies[..2].find("OK") {
      some(i) => "halted: number {i}"
      none => "with no answer."
    }

    expect lines_with("is back", receive("ann")).map(line => line.ends_with(ending)) == [true]
  })
}

test "whatever fails, a confirmed answer is kept, and its rider comes back just once" {
  with_relay(() => {
    (ann, bob) = (join("ann"), join("bob"))
    referee(["start", "pause"])
    expect status("ann", "ask bob Well?") == "OK"
    step(2)
    reply = simulate(() => {
      answered = status("bob", "answer ann Agreed")
      _ = status("ref", "step")
      answered
    })

    expect status("ref-again", "referee {referee_key}") == "OK"
    for _ in 0..11 { expect status("ref-again", "step") == "OK" }
    was_answered = lines_with("Agreed", send("bob-again", bob)).size
    endings = lines_with("is back", send("ann-again", ann))
    expect endings.size == 1 and endings.count(line => line.ends_with("Agreed")) == was_answered
    if reply == "OK" { expect was_answered == 1 }
  })
}

// A file that counts as part of the save makes it large enough to be compacted after the next turn.
fn swell_the_save() {
  scenarios.write_file("data/state.padding", List.filled(9 << 20, u8(0)))
}

test "whatever fails as the save is compacted, a confirmed dispatch is kept, and turns go on" {
  with_relay(() => {
    (ann, bob) = (join("ann"), join("bob"))
    referee(["start", "pause"])
    swell_the_save()
    replies = simulate(() => tasks.map_index(2, i => {
      if i == 0 { status("ref", "step") } else { status("ann", "send bob hello") }
    }))

    for line in ["referee {referee_key}", "step"] { expect status("ref-again", line) == "OK" }
    was_sent = lines_with("hello", send("ann-again", ann)).size
    expect lines_with("hello", send("bob-again", bob)).size == was_sent and was_sent <= 1
    if replies[1] == "OK" { expect was_sent == 1 }
  })
}

test "a save that can't be compacted holds up no turn once there's room" {
  with_relay(() => {
    referee(["start", "pause"])
    swell_the_save()
    since = checkpoint()
    set_disk_fault(:full)
    for _ in 0..2 { expect status("ref", "step") == "ERR not_saved" }
    expect since.was_logged("can't compact the save")
    set_disk_fault(:ok)
    step(1)
    expect send("ref", "look").starts_with("  Day 1 06:20.")
  })
}

// Waits until this many milliseconds after the scene's clock showed `since`.
fn wait_until(since: Int, ms: Int) { wait(Duration.from_ms(since + ms - checkpoint().at)) }

fn game_clock() -> Text { send("ref", "look").trim().cut('.').0 }

// Returns the scene's time as the referee types `start`.
fn start_clock() -> Int {
  at = checkpoint().at
  expect status("ref", "start") == "OK"
  at
}

test "the turn after each start takes a whole pace, and a refused start changes nothing" {
  with_relay(["--pace", "2s"], () => {
    up = checkpoint().at
    referee([])
    wait_until(up, 1_500)
    first = start_clock()
    wait_until(first, 1_990)
    expect game_clock() == "Day 1 06:00" and game_clock() == "Day 1 06:20"

    expect status("ref", "pause") == "OK"
    wait(1.5s)
    second = start_clock()
    wait_until(second, 1_990)
    expect game_clock() == "Day 1 06:20" and game_clock() == "Day 1 06:40"

    wait_until(second, 3_500)
    expect status("ref", "pause") == "OK"
    third = start_clock()
    wait_until(third, 1_990)
    expect game_clock() == "Day 1 06:40" and game_clock() == "Day 1 07:00"

    wait_until(third, 3_000)
    expect status("ref", "start") == "ERR running"
    wait_until(third, 3_990)
    expect game_clock() == "Day 1 07:00" and game_clock() == "Day 1 07:20"
  })
}

type Interruption = start | pause | step | restart | talk
type Tenths = Int where 0 <= it <= 50

// This takes none of the scene's time, as `look` would.
fn turns_played() -> Int {
  row = scenarios.stored_rows("now").first() else return 0
  row.value.to_int() else panic("the clock is a number")
}

// At a pace of two seconds, a turn may be a little late, but never early.
fn expect_turns(turns_before: Int, running_since: Int?, until: Int) {
  ms = if running_since is some(since) { until - since } else { 0 }
  expect max(ms - 200, 0) / 2_000 <= turns_played() - turns_before <= ms / 2_000
}

test "whatever interrupts it, the clock plays a turn for each whole pace that it has run" (
  script: [(Interruption, Tenths); 10],
) {
  with_relay(["--pace", "2s"], () => {
    var resume = join("ann"), turns_before = 0, running_since: Int? = none
    referee([])
    for (interruption, rest) in script {
      at = checkpoint().at
      match interruption {
        :start => if status("ref", "start") == "OK" { running_since = at }
        :pause => if status("ref", "pause") == "OK" {
          expect_turns(turns_before, running_since, at)
          (turns_before, running_since) = (turns_played(), none)
        }
        :step => if status("ref", "step") == "OK" { turns_before += 1 }
        :restart => {
          power_loss()
          turns_before = turns_played()  // A turn that was still being saved is gone.
          restart()
          if running_since is not none { running_since = at }
        }
        :talk => {
          scenarios.close("ann")
          for line in [resume[..], "say hello"] { expect status("ann", line) == "OK" }
        }
      }

      wait(100ms * rest)
      expect_turns(turns_before, running_since, checkpoint().at)
    }
  })
}

test "a pause and a start that are still being saved as a turn falls due put that turn off" {
  with_relay(["--pace", "2s"], () => {
    referee([])
    expect status("other-ref", "referee {referee_key}") == "OK"
    wait_until(start_clock(), 1_700)
    set_disk_fault(:slow(500ms))
    replies = tasks.all(
      () => status("ref", "pause"),
      () => {
        wait(100ms)
        status("other-ref", "start")
      },
    )

    set_disk_fault(:ok)
    expect replies == ("OK", "OK")
    wait(1.5s)
    expect turns_played() == 0
    wait(500ms)
    expect turns_played() == 1
  })
}

// What a telnet client sends as it connects.
const negotiation: [u8] = [
  0xff, 0xfb, 0x1f, 0xff, 0xfb, 0x20, 0xff, 0xfb, 0x18, 0xff, 0xfb, 0x27,
  0xff, 0xfd, 0x01, 0xff, 0xfb, 0x03, 0xff, 0xfd, 0x03,
]

test "a telnet client that negotiates options can join, talk and resume" {
  with_relay(() => {
    welcome = reply_to("ann", concat([negotiation, "join ann blue\r\n"]))
    expect welcome.contains("\nOK welcome")
    expect reply_to("ann", concat(["say Good ", [0xff, 0xfd, 0x03], "day\r\n"]))
      == "* Day 1 06:00  ann says, in Westmark: Good day\nOK\n"
    expect reply_to("ann", concat(["say a", [0xff], "b\r\n"])).starts_with("ERR bad_words:")
    expect reply_to("again", concat([negotiation, resume_line(welcome), "\r\n"]))
      .ends_with("OK welcome back\n")
  })
}

test "an option request at any point of any kind of line makes no difference to the reply" {
  ending = each("\n", "\r\n")
  with_relay(() => {
    resume = join("ann")
    for line in [
      resume[..],
      "referee {referee_key}",
      "",
      "who",
      "join Ann red",
      "say café au lait",
    ] {
      plain = concat([line, ending])
      for at in 0..plain.size {
        requests =
          concat([plain[..at], [0xff, u8(0xfb + at % 4), 0x18], negotiation[..3 * (at % 2)]])
        replies = [plain[..], concat([requests, plain[at..]])[..]].map(bytes => {
          if line.starts_with("say") { return reply_to("ann", bytes) }
          reply = reply_to("visitor", bytes)
          scenarios.close("visitor")
          reply
        })

        expect replies[1] == replies[0]
      }
    }
  })
}

test "FF begins an option request just when FB to FE and any byte but a line feed follow it" {
  with_relay(() => {
    _ = join("ann")
    heard = "* Day 1 06:00  ann says, in Westmark: ab\nOK\n"
    for byte in List.filled_by(256, i => u8(i)).filter(byte => byte != '\n') {
      for rest in ["b\n", "b\r\n"] {
        expect reply_to("ann", concat(["say a", [0xff, 0xfc, byte], rest])) == heard
      }

      expect reply_to("ann", concat(["say ab", [0xff, 0xfe, byte], "\n"])) == heard
      reply = reply_to("ann", concat(["say a", [0xff, byte], "?b\n"]))
      expect if byte is 0xfb..=0xfe { reply == heard } else { reply.starts_with("ERR bad_words:") }
    }

    // Nor does taking one out make another of the bytes on either side of it.
    leftovers: List<List<u8>> = [[0xff], [0xff, 0xfb], [0xff, 0xff, 0xfb, 0x01, 0xfb, 0x01]]
    for bytes in leftovers {
      expect reply_to("ann", concat(["say ab", bytes, "\n"])).starts_with("ERR bad_words:")
    }
  })
}

test "an option request counts toward a line's limit, but not a message's" {
  last = each(u8(0x01), u8('\r'))
  with_relay(() => {
    _ = join("ann")
    line = concat(["say {"w".repeat(500)}".pad_end(1_021), [0xff, 0xfb, last], "\n"])
    expect reply_to("ann", line).ends_with("\nOK\n")
    expect reply_to("ann", concat([" ", line])).starts_with("ERR too_long:")
  })
}

test "a player's option request gets no reply, and isn't an unfinished line that times out" {
  with_relay(() => {
    for name in ["ann", "bob", "cy"] { _ = join(name) }
    for name in ["ann", "bob"] { _ = receive(name) }
    expect reply_to("ann", negotiation) == "" and reply_to("bob", "loo") == ""
    wait(1h)
    expect write_bytes("bob", "", 100ms).is_closed()
    expect status("cy", "say hello") == "OK" and receive("ann").contains("hello")
    expect status("ann", "look") == "OK"

    expect reply_to("ann", concat([negotiation, "loo"])) == ""
    wait(6m)
    expect write_bytes("ann", "", 100ms).is_closed()
  })
}

// A build from before any name was reserved wrote this. nobody joined red, ann and referee joined
// blue, and the game was started and paused.
const older_save = embed "../test/older_save/"

test "players with reserved names carry on from an older save, and so does its clock" {
  without_relay(() => {
    for (name, bytes) in older_save { scenarios.write_file("data/{name}", bytes) }
    expect start_relay() is none
    expect status("nobody", "resume nobody aea4b46c85de7498571379de5aa9020d") == "OK"
    expect status("ann", "resume ann e5d9661992773ce29d96dca66faa1790") == "OK"
    expect status("player", "resume referee 0c50563887699085fc3277cbb84cde71") == "OK"
    expect status("player", "start") == "ERR not_referee"
    expect status("ann", "send nobody Hello") == "OK"
    referee(["start"])
    wait(61s)
    expect lines_with("Hello", receive("nobody")) == [
      "* Day 1 10:00  A rider brings nobody a dispatch from ann, who was at Westmark on Day 1 06:00, halted: Hello",
    ]
  })
}
