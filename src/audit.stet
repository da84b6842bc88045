// The rules that are checked after every change. Nothing is saved if one is broken. They look only
// at the game before and after, so they also cover commands that are added later.
import server/saved_state
import ./dispatch { Dispatch }
import ./state { State }

pub fn check_change(before: State, after: State, edit tx: saved_state.Tx) {
  tx.guard_rule("the clock moves one turn at a time", 0 <= after.now - before.now <= 1)

  is_history_kept = after.chronicle.all_old_rows(before.chronicle, _ => false)
  tx.guard_rule("an event is never changed or removed", is_history_kept)

  are_fates_final = after.dispatches.all_changes(before.dispatches, (_, was, now) => {
    was is not some(earlier) or (earlier.fate is :on_the_road and now?.letter == earlier.letter)
  })

  tx.guard_rule("no dispatch vanishes, is rewritten or ends twice", are_fates_final)

  are_rides_fair = after.dispatches.all_changes(before.dispatches, (_, was, now) => {
    now is not some(dispatch) or is_fair_ride(before, after, was, dispatch)
  })

  tx.guard_rule("a rider sets out from the sender, and rides a league a turn", are_rides_fair)

  are_hand_overs_fair = after.dispatches.all_changes(before.dispatches, (_, _, now) => {
    now is not some(dispatch) or is_fair_hand_over(before, after, dispatch)
  })

  tx.guard_rule("a dispatch changes hands only where its rider is", are_hand_overs_fair)
}

fn is_fair_ride(before: State, after: State, was: Dispatch?, dispatch: Dispatch) -> Bool {
  earlier = was
    else return dispatch.letter.heading.at == after.now
      and dispatch.trail == [after.column(dispatch.letter.from).place]

  dispatch.trail == earlier.trail
    or (after.now > before.now
      and dispatch.trail == earlier.trail + [dispatch.place()]
      and after.atlas.are_neighbors(earlier.place(), dispatch.place()))
}

// Riders move before columns do, so it's a column's place before the turn that counts.
fn is_fair_hand_over(before: State, after: State, dispatch: Dispatch) -> Bool {
  holder = match dispatch.fate {
    :on_the_road => return true
    :delivered => dispatch.letter.to
    :captured(captor) => captor
    :returned => dispatch.letter.from
  }

  dispatch.as_of == after.now and before.column(holder).place == dispatch.place()
}
