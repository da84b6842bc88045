// One turn of the clock.
import ./atlas { Place }
import ./column { Column, turns_per_league }
import ./post
import ./state { State }
import ./words { Name }

// Each column stands as it did, or was due to move and has marched one league.
spec fn have_marched(start: State, end: State) -> Bool {
  every player: Name {
    match (start.columns.row(player), end.columns.row(player)) {
      (some(was), some(now)) => now.stands_as(was) or has_marched(end, was, now)
      (was, now) => was is none and now is none
    }
  }
}

spec fn has_marched(state: State, was: Column, now: Column) -> Bool {
  was.stance is :marching(_, _)
    and state.now - was.since >= turns_per_league
    and now.since == state.now
    and now.company == was.company
    and state.atlas.are_neighbors(was.place, now.place)
}

pub fn play(edit state: State) {
  claim state.continues(old state, turns: 1)
  claim post.have_traveled(old state, state) and have_marched(old state, state)

  state.now += 1
  post.move_riders(edit state)
  move_columns(edit state)
  post.follow_columns(edit state)
}

fn move_columns(edit state: State) {
  claim state.continues(old state, turns: 0) and identical(state.dispatches, old state.dispatches)
  claim have_marched(old state, state)

  // Columns move one at a time, so two that pass each other on a road always meet.
  for player in state.players() {
    invariant state.continues(old state, turns: 0) and have_marched(old state, state)

    if state.column(player).is_due_to_move(state.now) { move_column(edit state, player) }
  }

  for place in Set.of(state.columns.all().map(row => row.read(it => it.place))) {
    state.share_news_at(place)
  }
}

fn move_column(edit state: State, player: Name) {
  claim state.continues(old state, turns: 0) and identical(state.dispatches, old state.dispatches)
  claim have_marched(old state, state)

  var column = state.column(player)
  origin = column.place
  if state.atlas.is_town(origin) { leave_town(edit state, player) }
  column.march(state.atlas, state.now)
  found = state.players_at(column.place)
  state.columns.put(player, column)

  // Columns that travel together needn't be told of each other at every milestone.
  is_a_meeting = found.any(other => not is_following(state, player, origin, other))
  if is_a_meeting or state.atlas.is_town(column.place) {
    state.record(found + [player], :arrived(player, column.place, found))
  }

  report_word_at_inn(edit state, player, found)
  state.share_news_at(column.place)
}

// Whether the other column left the origin during the hour that the player has just spent there.
// Within a turn, columns move in order of name. This mustn't go by the player's news, or the other
// could tell from it whether a dispatch had arrived.
fn is_following(state: State, player: Name, origin: Place, other: Name) -> Bool {
  step = state.column(other).last_step else return false
  step.from == origin and (step.at + turns_per_league, other) > (state.now, player)
}

fn leave_town(edit state: State, player: Name) {
  sighting = state.column(player).sighting(state.now)
  if sighting.activity is :marching(_) { state.leave_word(player, sighting) }
  state.record(state.players_at(sighting.place), :left(player, sighting))
}

// Tells a player who has just arrived of any word that's new to them, about columns that are gone.
fn report_word_at_inn(edit state: State, player: Name, found: [Name]) {
  claim state.continues(old state, turns: 0)
  claim identical(state.columns, old state.columns)
    and identical(state.dispatches, old state.dispatches)

  column = state.column(player)
  inn = state.inns.get(column.place) else return
  for other, sighting in inn.sightings {
    if other != player and not found.has(other) and column.news.is_fresh(other, sighting) {
      state.record([player], :heard_at_inn(player, other, sighting))
    }
  }
}
