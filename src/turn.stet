// One turn of the clock.
import ./column { turns_per_league }
import ./post
import ./state { State }
import ./words { Name }

pub fn play(edit state: State) {
  state.now += 1
  post.move_riders(edit state)

  // Columns move one at a time, so two that pass each other on a road always meet.
  for player in state.players() {
    if state.column(player).is_due_to_move(state.now) { move_column(edit state, player) }
  }

  for place in Set.of(state.columns.all().map(row => row.read(it => it.place))) {
    state.share_news_at(place)
  }
}

fn move_column(edit state: State, player: Name) {
  var column = state.column(player)
  if state.atlas.is_town(column.place) { leave_town(edit state, player) }
  column.march(state.atlas, state.now)
  found = state.players_at(column.place)
  state.columns.put(player, column)

  // Columns that travel together needn't be told of each other at every milestone.
  is_a_meeting = found.any(other => {
    column.news.about(other) is not some(seen) or state.now - seen.at > turns_per_league
  })

  if is_a_meeting or state.atlas.is_town(column.place) {
    state.record(found + [player], :arrived(player, column.place, found))
  }

  report_word_at_inn(edit state, player, found)
  state.share_news_at(column.place)
}

fn leave_town(edit state: State, player: Name) {
  sighting = state.column(player).sighting(state.now)
  if sighting.activity is :marching(_) { state.leave_word(player, sighting) }
  state.record(state.players_at(sighting.place), :left(player, sighting))
}

// Tells a player who has just arrived of any word that's new to them, about columns that are gone.
fn report_word_at_inn(edit state: State, player: Name, found: [Name]) {
  column = state.column(player)
  inn = state.inns.get(column.place) else return
  for other, sighting in inn.sightings {
    if other != player and not found.has(other) and column.news.is_fresh(other, sighting) {
      state.record([player], :heard_at_inn(player, other, sighting))
    }
  }
}
