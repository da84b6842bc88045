// These tests play random games, and judge them by what appears on the players' screens.
import random
import ./atlas { Place }
import ./drawn { pick, players, random_move, random_order }
import ./playing { Game, name_of }

const roster: List<Text> = ["ann blue", "bob blue", "cy blue", "rex red", "sal red"]

fn place(game: Game, player: Str) -> Place { game.state.column(name_of(player)).place }

fn company(game: Game, player: Str) -> Text { game.state.column(name_of(player)).company }

// The rider's `owner` is a dispatch's sender, or whoever asked for an answer.
data Sent { owner: Text, to: Text, origin: Place, at: Int, times_read: Int = 0 }

// Plays a turn, and checks each dispatch that someone reads in it.
fn play_and_check(edit game: Game, edit post: Map<Text, Sent>) {
  columns = players.map(player => game.state.column(name_of(player)))
  game.wait(1)
  for i, reader in players {
    for line in game.events(reader) {
      edit sent = post.get(line.cut_last(' ').1 else "") else continue
      leagues = game.state.atlas.leagues_between(sent.origin, columns[i].place)
      expect game.state.now - sent.at >= leagues

      is_rival_patrol =
        columns[i].stance is :patrolling and columns[i].company != company(game, sent.owner)
      expect reader == sent.to or reader == sent.owner or is_rival_patrol
      sent.times_read += 1
    }
  }
}

test "no message outruns a horse, reaches the wrong eyes, is read twice or is lost" (seed: u32) {
  var rng = random.new(seed), game = Game(roster.map(it => it[..])), post = Map<Text, Sent>()
  for step in 0..60 {
    tag = "#{step}"
    (player, order) = random_move(edit rng, game, players, tag)
    is_done = game.request(player, order) == "OK"
    if is_done and order.words().list() is [verb, to, _] {
      owner = if verb == "answer" { to } else { player }
      post[tag] = Sent { owner, to, origin: place(game, player), at: game.state.now }
    }

    for other in players {
      is_in_earshot = order.starts_with("say") and place(game, other) == place(game, player)
      expect game.events(other).size
        == if is_done and (other == player or is_in_earshot) { 1 } else { 0 }
    }

    for _ in 0..rng.below(3) { play_and_check(edit game, edit post) }
  }

  // Once the columns are still, each rider finds someone or gives up.
  for _ in 0..80 { play_and_check(edit game, edit post) }
  dispatches = game.state.dispatches.all().values()
  expect dispatches.size + dispatches.count(it => it.errand?.answer is not none) == post.size
  for dispatch in dispatches {
    is_out = dispatch.fate is :on_the_road
    expect post[dispatch.letter.words].times_read == if is_out { 0 } else { 1 }
    expect not dispatch.is_out() or (dispatch.rider.has_given_up() and not dispatch.is_waiting())
    if dispatch.errand?.answer is some(answer) {
      expect post[answer.words].times_read == if dispatch.is_out() { 0 } else { 1 }
    }

    if dispatch.is_back() {
      expect dispatch.as_of - post[dispatch.letter.words].at >= dispatch.trail.size - 1
    }
  }
}

// The places that Sal's column and riders have touched, and those where everyone else's are now.
fn sals_places(game: Game) -> List<Place> {
  [place(game, "sal")] + game.state.dispatches.all().under("sal").values().flat_map(it => it.trail)
}

fn others_places(game: Game) -> List<Place> {
  columns = players.filter(it => it != "sal").map(it => place(game, it))
  columns + others_trails(game).map(trail => trail[trail.size - 1])
}

fn others_trails(game: Game) -> List<List<Place>> {
  game.state.dispatches.all().values().filter(it => it.letter.from != "sal").map(it => it.trail)
}

fn screen(edit game: Game, player: Str) -> List<Text> {
  game.events(player) + [game.request(player, "look"), game.request(player, "riders")]
}

// Sal does different things in two games that are otherwise the same. Any leak of the true state
// into a rider's choice, a view or a refusal would show as a difference between them.
fn compare_until_paths_cross(seed: u32, with_asks: Bool) {
  // Far is as far from Alby by Gate as by Holt, so a rider who knew of Sal's march would show it.
  map = """
    {playing.small_map}
    road Alby Gate 8
    road Edge Holt 1
    road Gate Far 4
    road Holt Far 4
    company green Far
    """
  var rng = random.new(seed), touched = Set<Place>()
  var games = List.filled(2, Game(["ann blue", "bob blue", "cy blue", "rex red", "sal green"], map))
  for i, order in ["march Gate", "sneak Holt"] {
    games[i].order("sal", [order])
    for _ in 0..6 {
      touched.extend(sals_places(games[i]))
      games[i].wait(1)
    }
  }

  for step in 0..60 {
    (player, order) = (pick(edit rng, players[..4]), random_order(edit rng, "#{step}", with_asks))
    expect games[0].request(player, order) == games[1].request(player, order)

    // Riders move first, so one of Sal's can reach a column at the place that it's about to leave.
    starts = players[..4].map(it => place(games[0], it))
    for edit game in games {
      sals = pick(edit rng, [
        "march Gate", "sneak Holt", "march Holt", "patrol", "say hm", "send ann hm",
      ])
      if rng.below(5) == 0 { _ = game.request("sal", sals) }
      touched.extend(sals_places(game))
      game.wait(1)
      touched.extend(sals_places(game))
    }

    if games.any(game => (starts + others_places(game)).any(it => touched.has(it))) { return }
    expect others_trails(games[0]) == others_trails(games[1])
    for other in players[..4] {
      expect screen(edit games[0], other) == screen(edit games[1], other)
    }
  }
}

test "what Sal does changes no other rider's way or player's screen until their paths cross" (
  seed: u32,
) {
  compare_until_paths_cross(seed, with_asks: true)
}

test "their paths cross if Sal's rider reaches a column in the turn that it moves on" {
  compare_until_paths_cross(531095057, with_asks: false)  // That's how this seed's game was drawn.
}
