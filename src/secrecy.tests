// Rules 2 and 4 in NOTES.md, at any point in a game. A game that has had its meetings, deliveries
// and captures splits in two, and one player, the spy, does different things in each. Until a sign
// of that reaches a player or a rider, they have to see and do just the same in both.
import random
import ./atlas { Place }
import ./dispatch { Dispatch }
import ./drawn { pick, players, random_game, random_move, random_order }
import ./news { Sighting }
import ./playing { Game, name_of }
import ./state { DispatchId }

data Split {
  games: List<Game>,
  spy: Text,
  alerted: Set<Text>,  // The players who can rightly tell the games apart.
  alerted_riders: Set<DispatchId> = Set(),
}

// How many screens were compared in each of the cases that this test is for.
data Tally {
  with_the_spy: Int = 0,
  after_reading: Int = 0,
  with_other_fates: Int = 0,
  with_other_answers: Int = 0,
}

// Nobody is shown a revision.
fn visible(sighting: Sighting) -> Sighting { Sighting { ..sighting, revision: 0 } }

// The places where the two games look different: the spy's, and the inns that have other word.
fn Split.signs(self) -> List<Place> {
  spy = name_of(@spy)
  sightings = @games.map(game => visible(game.state.column(spy).sighting(game.state.now)))
  var places = if sightings[0] == sightings[1] { [] } else { sightings.map(it => it.place) }
  for town in @games.flat_map(game => game.state.inns.all().keys()) {
    word = @games.map(game => game.state.inns.get(town)?.about(spy).map(it => visible(it)))
    if word[0] != word[1] { places.push(town) }
  }

  places
}

fn Split.alert_players_at(edit self, places: [Place]) {
  for player in players {
    if places.has(@games[0].place_of(player)) { @alerted.add(player) }
  }
}

fn Split.dispatch_ids(self) -> Set<DispatchId> {
  Set.of(@games.flat_map(game => game.state.dispatches.all().keys()))
}

fn Split.both(self, id: DispatchId) -> List<Dispatch?> {
  @games.map(game => game.state.dispatches.get(id))
}

fn Split.give_orders(edit self, edit rng: random.Rng, tag: Str) {
  earlier = @dispatch_ids()
  (player, order) = random_move(edit rng, @games[0], players.filter(it => it != @spy), tag)
  replies = [@games[0].request(player, order), @games[1].request(player, order)]

  // Someone who has had an ask in just one of the games can answer it in just that one.
  expect replies[0] == replies[1] or (order.starts_with("answer") and @alerted.has(player))

  for i in 0..2 {
    if rng.below(3) != 0 { continue }
    (_, secret) = random_move(edit rng, @games[i], [@spy], "{tag}-{i}")
    is_done = @games[i].request(@spy, secret) == "OK"
    if is_done and secret.starts_with("say") { @alert_players_at([@games[i].place_of(@spy)]) }
  }

  for id in @dispatch_ids().difference(earlier) {
    if @alerted.has(id.0) { @alerted_riders.add(id) }
  }

  for id in earlier {
    answers = @both(id).filter_map(dispatch => dispatch?.errand?.answer)
    if answers.any(it => it.words.starts_with(tag) and @alerted.has(it.from)) {
      @alerted_riders.add(id)
    }
  }

  @alert_players_at(@signs())
}

fn Split.play_turn(edit self) {
  before = copy self
  for edit game in @games { game.wait(1) }

  // Riders move first, so they find the signs that were there before the turn.
  (signs, later_signs) = (before.signs(), @signs())
  for id in @dispatch_ids() {
    (was, now) = (before.both(id), @both(id))
    for i in 0..2 {
      if was[i] is not some(earlier) or not earlier.is_out() { continue }
      dispatch = now[i] else panic("a dispatch vanished")
      if dispatch.trail[earlier.trail.size - 1..].any(it => signs.has(it)) {
        @alerted_riders.add(id)
      }

      if dispatch.is_waiting() and later_signs.has(dispatch.place()) { @alerted_riders.add(id) }
    }

    for i in 0..2 {
      if was[i] is none or was[i]?.stage == now[i]?.stage { continue }
      dispatch = now[i] else panic("a dispatch vanished")
      if @alerted_riders.has(id) and holder(dispatch) is some(reader) { @alerted.add(reader) }
    }
  }

  // A column sees both the place that it leaves and the one that it reaches.
  all_signs = signs + later_signs
  for player in players {
    places = [before.games[0].place_of(player), @games[0].place_of(player)]
    if places.any(it => all_signs.has(it)) { @alerted.add(player) }
  }
}

fn holder(dispatch: Dispatch) -> Text? {
  match dispatch.stage {
    :outbound | :given_up | :homeward => none
    :delivered | :waiting => dispatch.letter.to
    :back => dispatch.letter.from
    :captured(captor) => captor
  }
}

fn Split.compare(edit self, edit tally: Tally) {
  for id in @dispatch_ids().difference(@alerted_riders) {
    journeys =
      @both(id).map(dispatch => dispatch.map(it => (it.trail, it.stage, it.was_delivered())))
    expect journeys[0] == journeys[1]
  }

  for player in players {
    screens = [@games[0].screen(player), @games[1].screen(player)]
    if @alerted.has(player) { continue }
    expect screens[0] == screens[1]

    sent = @dispatch_ids().keys().filter(id => id.0 == player).map(id => @both(id))
    deliveries = sent.map(both => both.map(it => it?.was_delivered()))
    if deliveries.any(both => both[0] != both[1]) { tally.with_other_fates += 1 }
    words = sent.map(both => both.map(it => it?.errand?.answer?.words))
    if words.any(both => both[0] != both[1]) { tally.with_other_answers += 1 }
    if @games[0].place_of(player) == @games[0].place_of(@spy) { tally.with_the_spy += 1 }
    if screens[0].any(line => line.contains("a dispatch")) { tally.after_reading += 1 }
  }
}

fn play_with_spies(seed: u32, edit tally: Tally) {
  var rng = random.new(seed), game = random_game(edit rng)
  for round in 0..5 {
    spy = pick(edit rng, players)
    var split = Split { games: List.filled(2, game), spy, alerted: Set.of([spy]) }
    for step in 0..10 {
      split.give_orders(edit rng, "#{round}-{step}")
      split.compare(edit tally)
      split.play_turn()
      split.compare(edit tally)
    }

    game = copy split.games[0]
  }
}

test "what a spy does changes no screen or rider's way until a sign of it gets there" (seed: u32) {
  var tally = Tally {}
  play_with_spies(seed, edit tally)
}

test "those games do compare screens at meetings, at deliveries, and as a dispatch's fate differs" {
  var tally = Tally {}
  for seed in 0..8 { play_with_spies(u32(seed), edit tally) }
  expect tally.with_the_spy > 0 and tally.after_reading > 0 and tally.with_other_fates > 0
  expect tally.with_other_answers > 0
}

// ## Before any paths cross

// The places that Sal's column and riders have touched, and those where everyone else's are now.
fn sals_places(game: Game) -> List<Place> {
  [game.place_of("sal")]
    + game.state.dispatches.all().under("sal").values().flat_map(it => it.trail)
}

fn others_places(game: Game) -> List<Place> {
  columns = players.filter(it => it != "sal").map(it => game.place_of(it))
  columns + others_trails(game).map(trail => trail[trail.size - 1])
}

fn others_trails(game: Game) -> List<List<Place>> {
  game.state.dispatches.all().values().filter(it => it.letter.from != "sal").map(it => it.trail)
}

// What happens before a turn: a player, their order in both games, and Sal's order in each, if any.
type Round = (Text, Text, Text?, Text?)

fn random_round(edit rng: random.Rng, tag: Str) -> Round {
  (player, order) = (pick(edit rng, players[..4]), random_order(edit rng, tag))
  (player, order, sals_order(edit rng), sals_order(edit rng))
}

fn sals_order(edit rng: random.Rng) -> Text? {
  order =
    pick(edit rng, ["march Gate", "sneak Holt", "march Holt", "patrol", "say hm", "send ann hm"])
  if rng.below(5) == 0 { order } else { none }
}

// Sal does different things in two games that are otherwise the same. Any leak of the true state
// into a rider's choice, a view or a refusal would show as a difference between them.
fn compare_until_paths_cross(rounds: [Round]) {
  // Far is as far from Alby by Gate as by Holt, so a rider who knew of Sal's march would show it.
  map = """
    {playing.small_map}
    road Alby Gate 8
    road Edge Holt 1
    road Gate Far 4
    road Holt Far 4
    company green Far
    """
  var touched = Set<Place>()
  var games = List.filled(2, Game(["ann blue", "bob blue", "cy blue", "rex red", "sal green"], map))
  for i, order in ["march Gate", "sneak Holt"] {
    games[i].order("sal", [order])
    for _ in 0..6 {
      touched.extend(sals_places(games[i]))
      games[i].wait(1)
    }
  }

  for (player, order, first, second) in rounds {
    expect games[0].request(player, order) == games[1].request(player, order)

    // Riders move first, so one of Sal's can reach a column at the place that it's about to leave.
    starts = players[..4].map(it => games[0].place_of(it))
    for i, sals in [first, second] {
      edit game = games[i]
      if sals is some(line) { _ = game.request("sal", line) }
      touched.extend(sals_places(game))
      game.wait(1)
      touched.extend(sals_places(game))
    }

    if games.any(game => (starts + others_places(game)).any(it => touched.has(it))) { return }
    expect others_trails(games[0]) == others_trails(games[1])
    for other in players[..4] { expect games[0].screen(other) == games[1].screen(other) }
  }
}

test "what Sal does changes no other rider's way or player's screen until their paths cross" (
  seed: u32,
) {
  var rng = random.new(seed)
  compare_until_paths_cross(List.filled_by(60, step => random_round(edit rng, "#{step}")))
}

// This game was once drawn at random. The paths cross in its last turn.
test "their paths cross if Sal's rider reaches a column in the turn that it moves on" {
  compare_until_paths_cross([
    ("rex", "send bob #0", none, none),
    ("bob", "send bob #1", none, none),
    ("ann", "march Bury", none, "march Holt"),
    ("rex", "send rex #3", none, none),
    ("rex", "march Edge", "patrol", none),
    ("bob", "say #5", none, none),
    ("rex", "sneak Bury", none, none),
    ("ann", "march Bury", none, none),
    ("ann", "send rex #8", none, none),
    ("bob", "march Edge", none, none),
    ("cy", "patrol", none, none),
    ("ann", "sneak Edge", none, none),
    ("cy", "patrol", none, none),
    ("bob", "march Edge", none, none),
    ("bob", "march Cove", none, none),
    ("cy", "sneak Bury", none, none),
    ("rex", "send rex #16", none, none),
    ("rex", "march Edge", none, "sneak Holt"),
    ("bob", "send bob #18", none, none),
    ("ann", "send bob #19", none, "say hm"),
    ("ann", "march Cove", none, "send ann hm"),
    ("rex", "march Alby", "send ann hm", none),
    ("rex", "march Edge", "march Gate", none),
  ])
}
