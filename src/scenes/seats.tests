// Joining, coming back with a key, and losing a seat.
import tasks
import server/scenarios { power_loss, start, write_bytes }
import ../help
import ../state
import ./relay {
  join, lines_with, receive, referee, referee_key, resume_line, send, status, status_line,
  with_relay,
}

with scenarios

fn words_in(text: Str) -> List<Text> {
  text.split_in(ascii_set_where(c => not c.is_letter())).filter(it => it != "").map(it => copy it)
}

// ## Joining

test "when several people ask for one name at once, one gets it" {
  with_relay(() => {
    replies =
      simulate(only: [], () => tasks.map_index(3, i => status("client-{i}", "join ann blue")))
    expect replies.sorted() == ["ERR taken", "ERR taken", "OK"]
  })
}

test "before the game, a refused request is told why, and the connection carries on" {
  with_relay(() => {
    expect status("ann", "look") == "ERR not_player"
    expect status("ann", "join ann green") == "ERR no_such_company"
    expect status("ann", "join ann blue") == "OK"
    expect status("ann", "note Hm") == "ERR not_begun"
    expect send("ann", "") == send("ann", "help")

    referee([])
    expect status("ref", "pause") == "ERR not_running"
    expect status("ref", "dismiss zed") == "ERR no_such_player"
    expect status("ref", "say Hello") == "ERR not_player"
  })
}

test "the seats run out" {
  with_relay(() => {
    for i in 0..state.max_players { _ = join("player-{i}") }
    expect status("late", "join late red") == "ERR full"
  })
}

test "nobody and referee are reserved names, in any capitals" {
  with_relay(() => {
    for line in ["join nobody red", "join referee blue", "join Referee red"] {
      expect status_line(send("guest", line)) == "ERR taken: that name is reserved"
    }

    expect status("guest", "join referee2 red") == "OK"
    expect send("guest", "who") == "  blue: nobody\n  red: referee2\nOK\n"
  })
}

test "no word of the relay's own, taken as a name, hides a player or passes for the referee" {
  with_relay(() => {
    title = words_in(send("ref", "referee {referee_key}")).last() else panic("no welcome")
    unmanned = send("ref", "who")
    for word in Set.of(words_in(unmanned + send("ref", "help") + send("ref", "look"))) {
      if status("guest", "join {word} red") == "OK" {
        expect lines_with(":", send("ref", "who")).last() != lines_with(":", unmanned).last()
        expect not send("guest", "say hello").contains("  {title} says")
        expect status("ref", "dismiss {word}") == "OK"
      }

      scenarios.close("guest")
    }
  })
}

// ## Coming back

test "a player comes back with their key, even after a power failure" {
  with_relay(() => {
    resume = join("ann")
    power_loss()
    start([])
    expect status("again", resume) == "OK"
    expect status("again", resume) == "ERR signed_in"
    expect status("other", "JOIN Ann red") == "ERR taken"
  })
}

test "a wrong key, or a visitor's line that isn't a command, closes the connection" {
  with_relay(() => {
    _ = join("ann")
    bobs_key = join("bob").cut_last(' ').1 else panic("no key")
    for line in [
      "resume ann {bobs_key}",
      "resume nobody {bobs_key}",
      "referee {bobs_key}",
      "HELO there",
    ] {
      reply = write_bytes(line, "{line}\njoin cy red\n", 1s)
      expect reply.is_closed() and not reply.bytes().contains("OK")
    }

    expect status("ann", "HELO there") == "ERR unknown"
    expect status("ann", "quit") == "OK"
  })
}

// ## Losing a seat

test "a new key shuts out the old one, even on a connection that's open" {
  with_relay(() => {
    old_resume = join("ann")
    _ = join("bob")
    expect status("bob", "rekey ann") == "ERR not_referee"
    referee([])
    expect status("ref", "rekey cy") == "ERR no_such_player"
    expect status("also-ann", old_resume) == "OK"
    new_resume = resume_line(send("ref", "rekey ann"))

    _ = receive("ann")
    expect status("bob", "say a secret") == "OK"
    expect receive("ann") == ""
    expect status("ann", "say it's me") == "ERR signed_out"
    expect status("also-ann", "look") == "ERR signed_out"
    expect status("thief", old_resume) == "ERR wrong_key"
    expect send("real-ann", new_resume).contains("a secret")
  })
}

test "a player who types their new key on the old connection isn't told that they're signed in" {
  with_relay(() => {
    _ = join("ann")
    referee([])
    new_resume = resume_line(send("ref", "rekey ann"))
    expect status("ann", new_resume) == "ERR signed_out"
    expect status("again", new_resume) == "OK"
  })
}

test "whatever is typed on a connection that has lost its seat, it's told so and closed" {
  ruling = each("dismiss ann", "rekey ann")
  lines = help.lines().map(line => copy line.cut_text("  ").0) + ["march", "HELO there"]
  with_relay(() => {
    resume = join("ann")
    for line in lines { expect status(line, resume) == "OK" }
    referee([ruling])
    for line in lines {
      reply = write_bytes(line, "{line}\n", 1s)
      expect reply.bytes().starts_with("ERR signed_out:") and reply.is_closed()
    }
  })
}

test "whoever takes a dismissed player's name doesn't hear what they heard" {
  with_relay(() => {
    _ = join("ann")
    expect status("ann", "say the blue plan") == "OK"
    referee(["dismiss ann"])
    expect send("other", "join ann red")
      .contains("COMPANY`.\n* Day 1 06:00  ann joins the red company.\nOK")
    expect status("ann", "say hello") == "ERR signed_out"
    expect status("ref", "start") == "OK"
    expect status("ref", "dismiss ann") == "ERR begun"
  })
}
