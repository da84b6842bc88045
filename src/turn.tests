// These tests play random games, and judge them by what appears on the players' screens.
import random
import ./atlas { Place }
import ./drawn { players, random_move }
import ./playing { Game, name_of }

const roster: List<Text> = ["ann blue", "bob blue", "cy blue", "rex red", "sal red"]

fn company(game: Game, player: Str) -> Text { game.state.column(name_of(player)).company }

// The rider's `owner` is a dispatch's sender, or whoever asked for an answer.
data Sent { owner: Text, to: Text, origin: Place, at: Int, times_read: Int = 0 }

// Plays a turn, and checks each dispatch that someone reads in it.
fn play_and_check(edit game: Game, edit post: Map<Text, Sent>) {
  columns = players.map(player => game.state.column(name_of(player)))
  game.wait(1)
  for i, reader in players {
    for line in game.events(reader) {
      edit sent = post.get(line.cut_last(' ').1 else "") else continue
      leagues = game.state.atlas.leagues_between(sent.origin, columns[i].place)
      expect game.state.now - sent.at >= leagues

      is_rival_patrol =
        columns[i].stance is :patrolling and columns[i].company != company(game, sent.owner)
      expect reader == sent.to or reader == sent.owner or is_rival_patrol
      sent.times_read += 1
    }
  }
}

test "no message outruns a horse, reaches the wrong eyes, is read twice or is lost" (seed: u32) {
  var rng = random.new(seed), game = Game(roster.map(it => it[..])), post = Map<Text, Sent>()
  for step in 0..60 {
    tag = "#{step}"
    (player, order) = random_move(edit rng, game, players, tag)
    is_done = game.request(player, order) == "OK"
    if is_done and order.words().list() is [verb, to, _] {
      owner = if verb == "answer" { to } else { player }
      post[tag] = Sent { owner, to, origin: game.place_of(player), at: game.state.now }
    }

    for other in players {
      is_in_earshot = order.starts_with("say") and game.place_of(other) == game.place_of(player)
      expect game.events(other).size
        == if is_done and (other == player or is_in_earshot) { 1 } else { 0 }
    }

    for _ in 0..rng.below(3) { play_and_check(edit game, edit post) }
  }

  // Once the columns are still, each rider finds someone or gives up.
  for _ in 0..80 { play_and_check(edit game, edit post) }
  dispatches = game.state.dispatches.all().values()
  expect dispatches.size + dispatches.count(it => it.errand?.answer is not none) == post.size
  for dispatch in dispatches {
    is_unread = dispatch.stage is :outbound | :given_up
    expect post[dispatch.letter.words].times_read == if is_unread { 0 } else { 1 }
    expect dispatch.stage is not :outbound | :waiting
    expect not dispatch.is_out() or dispatch.rider.quarry == dispatch.letter.from
    if dispatch.errand?.answer is some(answer) {
      expect post[answer.words].times_read == if dispatch.is_out() { 0 } else { 1 }
    }

    if dispatch.stage is :back {
      expect dispatch.as_of - post[dispatch.letter.words].at >= dispatch.trail.size - 1
    }
  }
}
