// Reading a line: its limit, silence, and a telnet client's option requests.
import server/scenarios { checkpoint, send_sigterm, wait, write_bytes }
import ./relay { join, receive, referee, referee_key, reply_to, resume_line, status, with_relay }

with scenarios

// What a telnet client sends as it connects.
const negotiation: [u8] = [
  0xff, 0xfb, 0x1f, 0xff, 0xfb, 0x20, 0xff, 0xfb, 0x18, 0xff, 0xfb, 0x27,
  0xff, 0xfd, 0x01, 0xff, 0xfb, 0x03, 0xff, 0xfd, 0x03,
]

// ## Limits

test "a line may have 1,024 bytes, and no part of a longer one is carried out" {
  with_relay(() => {
    for name in ["ann", "bob"] { _ = join(name) }
    expect status("ann", "say first".pad_start(1_024)) == "OK"
    reply = write_bytes("ann", "say second".pad_end(1_025) + "\nsay third\n", 1s)
    expect reply.bytes().starts_with("ERR too_long:") and reply.is_closed()
    expect receive("bob") == "* Day 1 06:00  ann says, in Westmark: first\n"
  })
}

test "five minutes' silence closes a visitor's connection, but not a player's or the referee's" {
  with_relay(() => {
    _ = join("ann")
    referee([])
    expect status("visitor", "who") == "OK"
    wait(290s)
    expect not write_bytes("visitor", "", 100ms).is_closed()
    wait(20s)
    expect write_bytes("visitor", "", 100ms).is_closed()
    wait(1h)
    for connection in ["ann", "ref"] { expect status(connection, "look") == "OK" }
  })
}

test "a visitor's silence is timed whatever the players do, and after option requests too" {
  bytes = each(negotiation[..0], negotiation)
  with_relay(() => {
    _ = join("ann")
    expect not write_bytes("visitor", bytes, 1s).is_closed()
    wait(160s)
    expect status("ann", "say hello") == "OK"
    wait(160s)
    expect write_bytes("visitor", "", 100ms).is_closed()
  })
}

// ## Option requests

test "a telnet client that negotiates options can join, talk and resume" {
  with_relay(() => {
    welcome = reply_to("ann", concat([negotiation, "join ann blue\r\n"]))
    expect welcome.contains("\nOK welcome")
    expect reply_to("ann", concat(["say Good ", [0xff, 0xfd, 0x03], "day\r\n"]))
      == "* Day 1 06:00  ann says, in Westmark: Good day\nOK\n"
    expect reply_to("ann", concat(["say a", [0xff], "b\r\n"])).starts_with("ERR bad_words:")
    expect reply_to("again", concat([negotiation, resume_line(welcome), "\r\n"]))
      .ends_with("OK welcome back\n")
  })
}

test "an option request at any point of any kind of line makes no difference to the reply" {
  ending = each("\n", "\r\n")
  with_relay(() => {
    resume = join("ann")
    for line in [
      resume[..],
      "referee {referee_key}",
      "",
      "who",
      "join Ann red",
      "say café au lait",
    ] {
      plain = concat([line, ending])
      for at in 0..plain.size {
        requests =
          concat([plain[..at], [0xff, u8(0xfb + at % 4), 0x18], negotiation[..3 * (at % 2)]])
        replies = [plain[..], concat([requests, plain[at..]])[..]].map(bytes => {
          if line.starts_with("say") { return reply_to("ann", bytes) }
          reply = reply_to("visitor", bytes)
          scenarios.close("visitor")
          reply
        })

        expect replies[1] == replies[0]
      }
    }
  })
}

test "FF begins an option request just when FB to FE and any byte but a line feed follow it" {
  with_relay(() => {
    _ = join("ann")
    heard = "* Day 1 06:00  ann says, in Westmark: ab\nOK\n"
    for byte in List.filled_by(256, i => u8(i)).filter(byte => byte != '\n') {
      for rest in ["b\n", "b\r\n"] {
        expect reply_to("ann", concat(["say a", [0xff, 0xfc, byte], rest])) == heard
      }

      expect reply_to("ann", concat(["say ab", [0xff, 0xfe, byte], "\n"])) == heard
      reply = reply_to("ann", concat(["say a", [0xff, byte], "?b\n"]))
      expect if byte is 0xfb..=0xfe { reply == heard } else { reply.starts_with("ERR bad_words:") }
    }

    // Nor does taking one out make another of the bytes on either side of it.
    leftovers: List<List<u8>> = [[0xff], [0xff, 0xfb], [0xff, 0xff, 0xfb, 0x01, 0xfb, 0x01]]
    for bytes in leftovers {
      expect reply_to("ann", concat(["say ab", bytes, "\n"])).starts_with("ERR bad_words:")
    }
  })
}

test "an option request counts toward a line's limit, but not a message's" {
  last = each(u8(0x01), u8('\r'))
  with_relay(() => {
    _ = join("ann")
    line = concat(["say {"w".repeat(500)}".pad_end(1_021), [0xff, 0xfb, last], "\n"])
    expect reply_to("ann", line).ends_with("\nOK\n")
    expect reply_to("ann", concat([" ", line])).starts_with("ERR too_long:")
  })
}

test "a player's option request gets no reply, and isn't an unfinished line that times out" {
  with_relay(() => {
    for name in ["ann", "bob", "cy"] { _ = join(name) }
    for name in ["ann", "bob"] { _ = receive(name) }
    expect reply_to("ann", negotiation) == "" and reply_to("bob", "loo") == ""
    wait(1h)
    expect write_bytes("bob", "", 100ms).is_closed()
    expect status("cy", "say hello") == "OK" and receive("ann").contains("hello")
    expect status("ann", "look") == "OK"

    expect reply_to("ann", concat([negotiation, "loo"])) == ""
    wait(6m)
    expect write_bytes("ann", "", 100ms).is_closed()
  })
}

test "option requests from long ago count toward the next line, and no other" {
  excess = each(0, 1)
  with_relay(() => {
    _ = join("ann")
    expect reply_to("ann", negotiation) == ""
    wait(1h)
    reply = status("ann", "who".pad_end(1_024 - negotiation.size + excess))
    expect reply == if excess == 0 { "OK" } else { "ERR too_long" }
    if excess == 0 { expect status("ann", "who".pad_end(1_024)) == "OK" }
  })
}

test "nor do they hold up a shutdown" {
  with_relay(() => {
    _ = join("ann")
    expect reply_to("ann", negotiation) == ""
    wait(1h)
    since = checkpoint()
    send_sigterm()
    expect since.exit_codes() == [0] and checkpoint().at - since.at < 1000
  })
}
