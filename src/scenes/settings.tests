// Starting and stopping the relay.
import server/scenarios { checkpoint, send_sigterm }
import ./relay { join, send, start_relay, with_relay }

with scenarios

test "a game keeps its own map, and won't start with another or a bad one" {
  files: List<(Str, [u8])> = [
    ("small", "| A-B\ncompany blue A\nroad A B 1\n"),
    ("other", "company blue A\nroad A B 2\n"),
    ("bad", "road A B\n"),
  ]
  with_relay(["--map", "small"], files, () => {
    send_sigterm()
    for name in ["other", "bad", "missing"] { expect start_relay(["--map", name]) == 2 }
    expect start_relay() is none
    expect send("ann", "map")
      .ends_with("   A-B\n  A to B: 1 league\n  The blue company starts at A.\nOK\n")
  })
}

test "a shutdown doesn't wait for an idle player" {
  with_relay(() => {
    _ = join("ann")
    since = checkpoint()
    send_sigterm()
    expect since.exit_codes() == [0]
    expect checkpoint().at - since.at < 1000
  })
}
