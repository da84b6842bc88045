// Helpers for tests that play a game with no server or disk.
import server/saved_state
import ./atlas { Place }
import ./dispatch { Dispatch }
import ./feed
import ./game_time
import ./map_file
import ./orders
import ./protocol
import ./referee
import ./refusal { Refusal }
import ./replay
import ./seats { Seat }
import ./state { State }
import ./turn
import ./views
import ./words { Name }

// A long way round by Down, and a short one by Bury:
//
//     Alby --2-- Bury --2-- Cove --3-- Edge
//        \                 /
//         3 --- Down --- 3
pub const small_map = """
  road Alby Bury 2
  road Bury Cove 2
  road Alby Down 3
  road Down Cove 3
  road Cove Edge 3
  company blue Alby
  company red Cove
  """

pub type Game { pub state: State, told: Map<Text, Size> = Map() }

// A game that has begun and is paused. Each player is written as "ann blue".
pub fn Game.new(players: [Str], map: Str = small_map) -> Game {
  var game = Game.mustering(players, map)
  game.order("referee", ["start", "pause"])
  for player in game.state.players() { _ = game.events(player) }
  game
}

pub fn Game.mustering(players: [Str], map: Str = small_map) -> Game {
  var state = State.new()
  state.set_map(map_file.parse(map) catch e { panic("a bad map") })
  for player in players {
    [name, company] = player.words().list() else panic("a name and a company")
    state.join(name_of(name), name_of(company), [0; 32]) catch e { panic("can't join") }
  }

  Game { state }
}

pub const borderlands: Str = embed "borderlands.map"

// A game on the built-in map, with Ann and Bob at Westmark, and Rex and Sal at Eastgate.
pub fn new_game() -> Game {
  Game(["ann blue", "bob blue", "rex red", "sal red"], borderlands)
}

pub fn name_of(text: Str) -> Name { Name.of(text) else panic("a bad name") }

fn seat_of(who: Str) -> Seat {
  if who == "referee" { :referee } else { :player(name_of(who), [0; 32]) }
}

// Returns a query's lines, "OK" or the refusal's name. As in the server, a refusal changes nothing.
pub fn Game.request(edit self, who: Str, line: Str) -> Text {
  var draft = copy @state
  reply = respond(edit draft, who, line) catch e { return e.name }
  expect broken_rule(@state, draft) is none
  @state = draft
  reply
}

fn respond(edit state: State, who: Str, line: Str) -> Text fails Refusal {
  match protocol.parse(line) {
    :query(query) => return views.show(state, seat_of(who), query).join("\n")
    :replay(player) => {
      var pages = replay.open(state, seat_of(who), player), lines = List<Text>()
      while pages.next_page(state) is some(page) { lines.extend(page) }
      return lines.join("\n")
    }
    :order(order) => orders.give(edit state, name_of(who), order)
    :ruling(ruling) => referee.rule(edit state, ruling)
    else => panic("that needs a connection")
  }

  "OK"
}

// This is much quicker than `request`, since a query can't change anything that has to be audited.
pub fn Game.view(self, who: Str, query: protocol.Query) -> List<Text> {
  views.show(@state, seat_of(who), query) catch _ { panic("the query was refused") }
}

pub fn Game.order(edit self, who: Str, lines: [Str]) {
  for line in lines { expect @request(who, line) == "OK" }
}

pub fn Game.wait(edit self, turns: Int) {
  for _ in 0..turns {
    before = copy @state
    turn.play(edit @state)
    expect broken_rule(before, @state) is none
  }
}

// Plays until the clock shows this time on Day 1.
pub fn Game.play_until(edit self, time: Str) {
  while game_time.show(@state.now) < "Day 1 {time}" { @wait(1) }
  expect game_time.show(@state.now) == "Day 1 {time}"
}

// Tries an edit as one change, which isn't kept.
pub fn Game.rule_broken_by(self, make_edit: fn(edit State)) -> Text? {
  var after = copy @state
  make_edit(edit after)
  broken_rule(@state, after)
}

// The name of the first rule in src/audit.stet that this change breaks.
fn broken_rule(before: State, after: State) -> Text? {
  var tx = saved_state.fake_tx("", Moment.epoch())
  saved_state.run_rules(before, after, edit tx)
  (tx.broken_rule?.text()).map(line => copy Str(line))
}

// The events that someone has witnessed since this was last asked, without their "Day 1".
pub fn Game.events(edit self, who: Str) -> List<Text> {
  var lines = List<Text>()
  while feed.page_after(@state, seat_of(who), @told.get(who) else 0) is some(page) {
    lines.append(page.lines.map(line => copy line.trim_prefix("Day 1 ")))
    @told[who] = page.last
  }

  lines
}

// All that a player can see now, with the events that they hadn't yet read.
pub fn Game.screen(edit self, player: Str) -> List<Text> {
  @events(player) + @view(player, :look) + @view(player, :riders) + @view(player, :who)
}

pub fn Game.place_of(self, player: Str) -> Place { @state.column(name_of(player)).place }

pub fn Game.place_name(self, player: Str) -> Text { @state.atlas.name_of(@place_of(player)) }

pub fn Game.dispatch(self, sender: Str, number: Size) -> Dispatch {
  @state.dispatches.get((name_of(sender), number)) else panic("no such dispatch")
}

pub fn Game.towns_passed(self, sender: Str, number: Size) -> List<Text> {
  towns = @dispatch(sender, number).trail.filter(place => @state.atlas.is_town(place))
  towns.map(town => @state.atlas.name_of(town))
}
