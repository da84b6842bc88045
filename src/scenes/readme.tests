// Plays the short game in README.md, which has to run as it's shown.
import server/scenarios
import ./relay { receive, send, start_relay, without_relay }

with scenarios

const readme: Str = embed "../../README.md"

// The lines of the indented block that begins with this text, without their indent.
fn block(start: Str) -> List<Text> {
  rest = readme.cut_text("\n    {start}").1 else panic("README.md has no such block")
  "    {start}{rest.cut_text("\n\n").0}".lines().map(line => copy line[4..])
}

fn without_key(line: Str) -> Text {
  if line.contains("come back with: ") { line.cut_last(' ').0 } else { line }
}

test "the README's game runs as shown" {
  map = block("road ").filter(line => line.starts_with("road ") or line.starts_with("company "))
  key = copy block("export REFEREE_KEY=")[0].split('"').get(1) else panic("no key")
  transcript = block("--- ")
  without_relay(() => {
    scenarios.write_file("map", map.join("\n"))
    expect start_relay(["--map", "map", "--pace", "1h"], key) is none
    var terminal = "", shown = ""
    for line in transcript {
      if line.strip_prefix("--- ") is some(name) {
        terminal = name
        shown.add("{line}\n{receive(terminal)}")
      } else if line.strip_prefix("> ") is some(typed) {
        shown.add("{line}\n{send(terminal, typed)}")
      }
    }

    expect shown.lines().map(it => without_key(it)) == transcript.map(it => without_key(it))
  })
}
