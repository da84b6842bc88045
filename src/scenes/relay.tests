// Helpers for the scenes in this folder, which run the real main on a simulated network, disk and
// clock.
import server/scenarios { checkpoint, power_loss, start, write_bytes }
import ../main

// ## Starting the relay

pub const referee_key = "0123456789abcdef"

// The scene takes the quotes off the key.
fn settings(options: [Text], key: Str) -> List<Text> {
  required: List<Text> = ["REFEREE_KEY=\"{key}\"", "--listen", "127.0.0.1:8090"]
  required + options
}

pub fn with_relay(options: [Text] = [], files: [(Str, [u8])] = [], scene: fn()) {
  scenarios.run(
    main.main,
    settings: settings(options, referee_key).map(it => it[..]),
    files: files,
    scene,
  )
}

// The scene has to call `start_relay` itself.
pub fn without_relay(scene: fn()) { scenarios.run(main.main, autostart: false, scene) }

// Returns the exit code if the relay refuses to start.
pub fn start_relay(options: [Text] = [], key: Str = referee_key) -> Int? {
  since = checkpoint()
  start(settings(options, key))
  code = since.exit_codes().first()
  expect since.exit_codes().size <= 1 and (code is none) == since.output().contains("listening")
  code
}

// ## Talking to it

// Sends a line on the named connection, which stays open, and returns all that arrives up to the
// end of its reply.
pub fn send(connection: Str, line: Str) -> Text {
  reply = scenarios.write_bytes_until(connection, "{line}\n", 10s, so_far => {
    status_line(so_far.bytes().utf8_lossy()) is not none
  })

  reply.bytes().utf8_lossy()
}

// The line that ends a reply. An event may come right after it.
pub fn status_line(reply: Str) -> Str? {
  reply.lines().first_where(line => line.starts_with("OK") or line.starts_with("ERR"))
}

expect status_line("* before\nOK you are the referee\n* after\n") == "OK you are the referee"

// Sends a line, and returns its reply's "OK", or its "ERR" and code.
pub fn status(connection: Str, line: Str) -> Text {
  last = copy (status_line(send(connection, line)) else "")
  if last.starts_with("OK") { "OK" } else { last.cut(':').0 }
}

// Joins on a connection with the player's name, and returns the line that signs them in again.
pub fn join(name: Str, company: Str = "blue") -> Text {
  resume_line(send(name, "join {name} {company}"))
}

pub fn resume_line(reply: Str) -> Text {
  (status_line(reply) else "").cut_text("come back with: ").1 else panic("no key was given")
}

// Signs in on the connection "ref", and gives each of these rulings.
pub fn referee(rulings: [Str]) {
  expect status("ref", "referee {referee_key}") == "OK"
  for ruling in rulings { expect status("ref", ruling) == "OK" }
}

pub fn step(turns: Int) {
  for _ in 0..turns { expect status("ref", "step") == "OK" }
}

// The power fails, and the referee signs in again.
pub fn restart() {
  power_loss()
  start([])
  scenarios.close("ref")
  referee([])
}

// Returns what has been pushed to a connection since it was last read.
pub fn receive(connection: Str) -> Text { write_bytes(connection, "", 100ms).bytes().utf8_lossy() }

// Sends these bytes, with no line ending added, and returns what comes within a second.
pub fn reply_to(connection: Str, bytes: [u8]) -> Text {
  write_bytes(connection, bytes, 1s).bytes().utf8() else panic("the reply has a byte such as FF")
}

pub fn lines_with(part: Str, text: Str) -> List<Text> {
  text.lines().filter(line => line.contains(part)).map(line => copy line)
}
