// Reads a map from text. README.md describes the format.
import ./atlas { Atlas, Leagues, Road }
import ./words { Name, TownName }

// These keep a turn of the clock quick, since each rider searches the map.
pub const max_file_size = 64 << 10
const max_places = 1_000

const built_in_text: Str = embed "borderlands.map"

pub table Problem | message: Literal {
  unknown_line    | "a line is `road TOWN TOWN LEAGUES`, `company NAME TOWN`, `|` and a drawing, or `#` and a comment"
  bad_name        | "a name is 1 to 20 letters, digits and hyphens"
  bad_length      | "a road is 1 to 100 leagues long"
  loop_road       | "a road has to join two different towns"
  second_road     | "those towns already have a road between them"
  too_large       | "a map has at most 1,000 towns and milestones"
  second_company  | "that company already has a home"
  no_such_town    | "no road leads to that town"
  no_company      | "a map needs a company"
  disconnected    | "some towns can't be reached from the others"
}

// `line` is none for a problem with the map as a whole.
pub data BadMap { problem: Problem, line: Int? }

BadMap is Shown {
  fn text(self) -> LogLine {
    line = @line else return "{@problem.message}"
    "line {line}: {@problem.message}"
  }
}

pub fn built_in() -> Atlas {
  parse(built_in_text) catch _ { panic("the built-in map is valid") }
}

pub fn parse(text: Str) -> Atlas {
  var atlas = Atlas.new()

  // A company may be listed before the roads to its home.
  for_each_line(text, line => match line.words().list()[..] {
    _ if line.starts_with("|") => atlas.sketch.push(line[1..].trim_end())
    _ if line.starts_with("#") => {}
    [] | ["company", _, _] => {}
    ["road", from, to, leagues] => add_road(edit atlas, from, to, leagues)
    else => fail Problem.unknown_line
  })

  for_each_line(text, line => {
    if line.words().list()[..] is ["company", name, home] { add_company(edit atlas, name, home) }
  })

  if atlas.homes.is_empty() { fail BadMap { problem: :no_company, line: none } }
  if not atlas.is_connected() { fail BadMap { problem: :disconnected, line: none } }
  atlas
}

fn for_each_line(text: Str, read_line: fn(Str) fails Problem) {
  for index, line in text.lines() {
    read_line(line) catch problem { fail BadMap { problem, line: index + 1 } }
  }
}

fn add_road(edit atlas: Atlas, from: Str, to: Str, leagues: Str) {
  road = Road {
    from: TownName.of(from) else fail Problem.bad_name,
    to: TownName.of(to) else fail Problem.bad_name,
    leagues: Leagues.of(leagues.to_int() else fail Problem.bad_length) else fail Problem.bad_length,
  }

  if from.equals_no_case_ascii(to) { fail Problem.loop_road }
  if atlas.roads.any(other => ends_at(other, from) and ends_at(other, to)) {
    fail Problem.second_road
  }

  atlas.add_road(road)
  if atlas.place_count() > max_places { fail Problem.too_large }
}

fn ends_at(road: Road, town: Str) -> Bool {
  road.from.equals_no_case_ascii(town) or road.to.equals_no_case_ascii(town)
}

fn add_company(edit atlas: Atlas, word: Str, home: Str) {
  name = Name.of(word.lower_ascii()) else fail Problem.bad_name
  if atlas.homes.has(name) { fail Problem.second_company }
  atlas.homes[name] = atlas.town(home) else fail Problem.no_such_town
}
