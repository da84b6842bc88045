// Proofs that a refusal gives nothing away. Nothing calls these. Each tries an order, changes a
// secret, and returns whether the order is then taken or refused just as before.
import ./column { Column }
import ./dispatch { Dispatch }
import ./orders
import ./protocol { Order }
import ./refusal { Refusal }
import ./state { DispatchId, State }
import ./words { Name }

// Another player's column is somewhere else, is doing something else, or knows something else.
pub fn refusal_hides_column(
  edit state: State,
  player: Name,
  order: Order,
  other: Name,
  column: Column,
) -> Bool fails nothing {
  claim result

  if other == player or not state.columns.has(other) { return true }
  before = refusal(state, player, order)
  state.columns.put(other, column)
  refusal(state, player, order) == before
}

// A dispatch, even the player's own, is somewhere else or has met another fate. All that `answer`
// may show is whether a rider is waiting for it, which the player has been told.
pub fn refusal_hides_dispatch(
  edit state: State,
  player: Name,
  order: Order,
  id: DispatchId,
  dispatch: Dispatch,
) -> Bool fails nothing {
  claim result

  was = state.dispatches.get(id) else return true
  if order is :answer(asker, _)
      and is_waiting_for(was, player, asker) != is_waiting_for(dispatch, player, asker) {
    return true
  }

  before = refusal(state, player, order)
  spec earlier = state
  state.dispatches.put(id, dispatch)
  prove if order is :answer(asker, _) {
    orders.may_answer(state, player, asker) == orders.may_answer(earlier, player, asker)
  }

  refusal(state, player, order) == before
}

fn is_waiting_for(dispatch: Dispatch, player: Name, asker: Name) -> Bool {
  dispatch.wants_answer() and dispatch.letter.to == player and dispatch.letter.from == asker
}

fn refusal(state: State, player: Name, order: Order) -> Refusal? {
  var draft = copy state

  // allow(lost-edit): only the refusal is wanted.
  orders.give(edit draft, player, order) catch e { return e }
  none
}
