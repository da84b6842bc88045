// Which keys the relay starts with, and what then signs the referee in.
import server/scenarios { checkpoint }
import ./relay { reply_to, start_relay, status, without_relay }

with scenarios

// The last is what a lossy reading makes of a byte that isn't UTF-8.
const key_parts: List<Text> = [
  "k",
  "K",
  " ",
  "\t",
  "\u{c}",
  "\r",
  "\"",
  ",",
  "é",
  "\u{a0}",
  "k".repeat(499),
  "\u{fffd}",
]

type KeyPart = Int where 0 <= it < key_parts.size

// Starts the relay, and tells the scenario whether it took this key or refused it as a bad setting.
fn with_key(key: Str, scenario: fn(Bool)) {
  without_relay(() => {
    since = checkpoint()
    code = start_relay(key: key)
    expect code is none or (code == 2 and since.was_logged("REFEREE_KEY"))
    scenario(code is none)
  })
}

test "a referee's key may have spaces, and has to match exactly" {
  with_key("correct horse battery staple", _ => {
    expect status("ref", "referee correct horse battery staple") == "OK"
    expect status("short", "referee correct horse") == "ERR wrong_key"
    expect status("spaced", "referee correct  horse battery staple") == "ERR wrong_key"
  })
}

test "the relay starts with a key of 1,000 bytes, which signs in, but not with a longer one" {
  (letter, count) = each(("k", 1_000), ("k", 1_001), ("é", 500), ("é", 501))
  key = letter.repeat(count)
  with_key(key, has_started => {
    expect has_started == (key.size <= 1_000)
    if has_started {
      expect status("ref", "referee {key}") == "OK" and status("crlf", "referee {key}\r") == "OK"
    }
  })
}

test "a byte that isn't UTF-8 doesn't stand for the replacement character in a key" {
  with_key("k\u{fffd}", _ => {
    expect reply_to("guess", concat(["referee k", [0xff], "\n"])).contains("ERR wrong_key")
    expect status("ref", "referee k\u{fffd}") == "OK"
  })
}

test "any key that the relay starts with signs the referee in, and none that's one slip from it" (
  drawn: [KeyPart?; 3],
) {
  parts = drawn.filter_map(it => it).map(i => copy key_parts[i].bytes)
  key = parts.join([]).utf8_lossy()
  slips: List<List<u8>> =
    key_parts.filter(it => it.size < 9).map(it => copy it.bytes) + [[], [0xff]]
  with_key(key, has_started => {
    if not has_started { return }
    var guesses: List<List<u8>> = [copy key.bytes]
    for slip in slips {
      for i in 0..=parts.size {
        guesses.push((parts[..i] + [slip] + parts[i..]).join([]))
        if i < parts.size {
          guesses.push((parts[..i] + [slip] + parts[i + 1..]).join([]))
        }
      }
    }

    for guess in guesses {
      is_signed_in = reply_to("ref", concat(["referee ", guess, "\r\n"])).contains("\nOK")
      expect is_signed_in == (guess.trim_chars(ascii_set(" \t")) == key.bytes)
      scenarios.close("ref")
    }
  })
}
