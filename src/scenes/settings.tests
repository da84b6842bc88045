// Starting and stopping the relay.
import server/scenarios { checkpoint, send_sigterm }
import ./relay { join, send, start_relay, with_relay, without_relay }

with scenarios

test "the least pace is 10ms" {
  without_relay(() => {
    expect start_relay(["--pace", "9ms"]) == 2
    expect start_relay(["--pace", "10ms"]) is none
  })
}

test "a map's file may have 65,536 bytes, and no more" {
  without_relay(() => {
    map = "company blue A\nroad A B 1\n#"
    scenarios.write_file("map", map.pad_end(65_537))
    expect start_relay(["--map", "map"]) == 2
    scenarios.write_file("map", map.pad_end(65_536))
    expect start_relay(["--map", "map"]) is none
  })
}

test "a game keeps its own map, and won't start with another or a bad one" {
  files: List<(Str, [u8])> = [
    ("small", "| A-B\ncompany blue A\nroad A B 1\n"),
    ("other", "company blue A\nroad A B 2\n"),
    ("bad", "road A B\n"),
  ]
  with_relay(["--map", "small"], files, () => {
    send_sigterm()
    for name in ["other", "bad", "missing"] { expect start_relay(["--map", name]) == 2 }
    expect start_relay() is none
    expect send("ann", "map")
      .ends_with("   A-B\n  A to B: 1 league\n  The blue company starts at A.\nOK\n")
  })
}

test "a shutdown doesn't wait for an idle player" {
  with_relay(() => {
    _ = join("ann")
    since = checkpoint()
    send_sigterm()
    expect since.exit_codes() == [0]
    expect checkpoint().at - since.at < 1000
  })
}
