// The rules that are checked after every change. Nothing is saved if one is broken. They look only
// at the game before and after, so they also cover commands that are added later.
import server/saved_state
import ./column { Column, turns_per_league }
import ./dispatch { Dispatch }
import ./state { State }

pub fn check_change(before: State, after: State, edit tx: saved_state.Tx) {
  tx.guard_rule("the clock moves one turn at a time", 0 <= after.now - before.now <= 1)

  is_history_kept = after.chronicle.all_old_rows(before.chronicle, _ => false)
  tx.guard_rule("an event is never changed or removed", is_history_kept)

  are_fates_final = after.dispatches.all_changes(before.dispatches, (_, was, now) => {
    was is not some(earlier) or (earlier.fate is :on_the_road and now?.letter == earlier.letter)
  })

  tx.guard_rule("no dispatch vanishes, is rewritten or ends twice", are_fates_final)

  are_rides_fair = after.dispatches.all_changes(before.dispatches, (_, was, now) => {
    now is not some(dispatch) or is_fair_ride(before, after, was, dispatch)
  })

  tx.guard_rule("a rider sets out from the sender, and rides a league a turn", are_rides_fair)

  are_hand_overs_fair = after.dispatches.all_changes(before.dispatches, (_, _, now) => {
    now is not some(dispatch) or is_fair_hand_over(before, after, dispatch)
  })

  tx.guard_rule("a dispatch changes hands only where its rider is", are_hand_overs_fair)

  are_captures_fair = after.dispatches.all_changes(before.dispatches, (_, was, now) => {
    now is not some(dispatch) or is_fair_capture(before, was, dispatch)
  })

  tx.guard_rule("a dispatch is captured only by riding into a rival's patrol", are_captures_fair)

  is_roster_fair = after.columns.all_changes(before.columns, (_, was, now) => match (was, now) {
    (some(earlier), some(column)) => column.company == earlier.company
    (none, some(column)) =>
      after.phase is :mustering and after.atlas.homes.get(column.company) == column.place
    (_, none) => after.phase is :mustering
  })

  tx.guard_rule("columns join at home and leave only while the game musters", is_roster_fair)

  are_marches_fair = after.columns.all_changes(before.columns, (_, was, now) => {
    was is not some(earlier)
      or now is not some(column)
      or is_fair_march(before, after, earlier, column)
  })

  tx.guard_rule("a column moves only by marching, a league of road an hour", are_marches_fair)
}

fn is_fair_ride(before: State, after: State, was: Dispatch?, dispatch: Dispatch) -> Bool {
  earlier = was
    else return dispatch.letter.heading.at == after.now
      and dispatch.trail == [after.column(dispatch.letter.from).place]

  dispatch.trail == earlier.trail
    or (after.now > before.now
      and dispatch.trail == earlier.trail + [dispatch.place()]
      and after.atlas.are_neighbors(earlier.place(), dispatch.place()))
}

// Riders move before columns do, so it's a column's place before the turn that counts.
fn is_fair_hand_over(before: State, after: State, dispatch: Dispatch) -> Bool {
  holder = match dispatch.fate {
    :on_the_road => return true
    :delivered => dispatch.letter.to
    :captured(captor) => captor
    :returned => dispatch.letter.from
  }

  dispatch.as_of == after.now and before.column(holder).place == dispatch.place()
}

fn is_fair_capture(before: State, was: Dispatch?, dispatch: Dispatch) -> Bool {
  :captured(captor) = dispatch.fate else return true
  patrol = before.column(captor)
  patrol.stance is :patrolling
    and patrol.company != before.column(dispatch.letter.from).company
    and was is some(earlier)
    and earlier.trail.size < dispatch.trail.size
}

// A league is timed from `since`, so that can only be set to the present.
fn is_fair_march(before: State, after: State, earlier: Column, column: Column) -> Bool {
  if column.place == earlier.place {
    return column.since == earlier.since or column.since == after.now
  }

  after.now > before.now
    and earlier.stance is :marching(_, _)
    and after.now - earlier.since >= turns_per_league
    and column.since == after.now
    and after.atlas.are_neighbors(earlier.place, column.place)
}
