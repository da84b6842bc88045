// One turn of the clock.
import ./state { State }
import ./words { Name }

pub fn play(edit state: State) {
  state.now += 1

  // Columns move one at a time, so two that pass each other on a road always meet.
  for player in state.players() {
    if state.column(player).is_due_to_move(state.now) { move_column(edit state, player) }
  }
}

fn move_column(edit state: State, player: Name) {
  var column = state.column(player)
  if state.atlas.is_town(column.place) {
    state.record(state.players_at(column.place), :left(player, column.place))
  }

  column.march(state.atlas, state.now)
  found = state.players_at(column.place)
  state.columns.put(player, column)
  if state.atlas.is_town(column.place) {
    state.record(found + [player], :arrived(player, column.place, found))
  }
}
