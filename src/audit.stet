// The rules that `State.rules` checks after every change. They look only at the game before and
// after, so they also cover commands that are added later.
import ./atlas { Place }
import ./chronicle { Entry, Event }
import ./column { Column }
import ./dispatch { Dispatch, Errand, Letter }
import ./game_time { turns_per_hour }
import ./state { State }
import ./words { Name }

// ## The game as a whole

// Newcomers may join while the game musters, and the replay gives everything away once it's over.
pub fn is_phase_fair(before: State, after: State) -> Bool {
  match before.phase {
    :mustering => true
    :running | :paused => after.phase is not :mustering
    :over => after.phase is :over
      and after.now == before.now
      and after.chronicle.size() == before.chronicle.size()
  }
}

// ## Dispatches

// The next four rules in one pass, since a turn may change thousands of dispatches.
pub fn are_dispatches_fair(before: State, after: State) -> Bool {
  after.dispatches.all_changes(before.dispatches, (_, was, now) => {
    is_fate_final(was, now)
      and now is some(dispatch)
      and is_fair_ride(before, after, was, dispatch)
      and is_fair_hand_over(before, after, was, dispatch)
      and is_fair_capture(before, was, dispatch)
  })
}

pub fn are_fates_final(before: State, after: State) -> Bool {
  after.dispatches.all_changes(before.dispatches, (_, was, now) => is_fate_final(was, now))
}

pub fn are_rides_fair(before: State, after: State) -> Bool {
  after.dispatches.all_changes(before.dispatches, (_, was, now) => {
    now is not some(dispatch) or is_fair_ride(before, after, was, dispatch)
  })
}

pub fn are_hand_overs_fair(before: State, after: State) -> Bool {
  after.dispatches.all_changes(before.dispatches, (_, was, now) => {
    now is not some(dispatch) or is_fair_hand_over(before, after, was, dispatch)
  })
}

pub fn are_captures_fair(before: State, after: State) -> Bool {
  after.dispatches.all_changes(before.dispatches, (_, was, now) => {
    now is not some(dispatch) or is_fair_capture(before, was, dispatch)
  })
}

fn is_fate_final(was: Dispatch?, now: Dispatch?) -> Bool {
  earlier = was else return true
  dispatch = now else return false
  earlier.stage is :outbound | :given_up | :waiting | :homeward
    and dispatch.letter == earlier.letter
    and dispatch.is_ask == earlier.is_ask
    and dispatch.times == earlier.times
    and is_errand_kept(earlier, dispatch)
}

fn is_errand_kept(earlier: Dispatch, dispatch: Dispatch) -> Bool {
  was = earlier.errand else return true
  now = dispatch.errand else return false
  now.place == was.place
    and now.since == was.since
    and (dispatch.stage is not :waiting or earlier.stage is :waiting)
    and (now.answer == was.answer or (was.answer is none and dispatch.stage is :waiting))
}

fn is_fair_ride(before: State, after: State, was: Dispatch?, dispatch: Dispatch) -> Bool {
  earlier = was else return is_fair_start(after, dispatch)
  dispatch.trail == earlier.trail
    or (after.now > before.now
      and dispatch.trail == earlier.trail + [dispatch.place()]
      and after.atlas.are_neighbors(earlier.place(), dispatch.place()))
    or (after.now > before.now and has_ridden_in_and_gone_along(after, earlier, dispatch))
}

// A rider covers two leagues in one turn only by delivering an ask to a column that then moves.
fn has_ridden_in_and_gone_along(after: State, earlier: Dispatch, dispatch: Dispatch) -> Bool {
  errand = dispatch.errand else return false
  earlier.errand is none
    and dispatch.is_waiting()
    and dispatch.trail == earlier.trail + [errand.place, dispatch.place()]
    and after.atlas.are_neighbors(earlier.place(), errand.place)
    and after.atlas.are_neighbors(errand.place, dispatch.place())
}

fn is_fair_start(after: State, dispatch: Dispatch) -> Bool {
  sender = after.column(dispatch.letter.from)
  dispatch.letter.heading == sender.sighting(after.now)
    and dispatch.trail == [sender.place]
    and dispatch.rider.news == sender.news
}

// Riders move before columns do, so it's a column's place before the turn that counts.
fn is_fair_hand_over(before: State, after: State, was: Dispatch?, dispatch: Dispatch) -> Bool {
  if dispatch.errand is some(errand) and was?.errand is none {
    return is_fair_visit(before, after, dispatch, errand)
  }

  holder = match dispatch.stage {
    :outbound | :given_up | :waiting | :homeward => return true
    :captured(captor) => captor
    :back => dispatch.letter.from
    :delivered => dispatch.letter.to
  }

  dispatch.as_of == after.now and before.column(holder).place == dispatch.place()
}

// An ask has just been delivered. Its rider may since have gone a league with the column.
fn is_fair_visit(before: State, after: State, dispatch: Dispatch, errand: Errand) -> Bool {
  dispatch.stage is :waiting
    and errand.answer is none
    and errand.since == after.now
    and before.column(dispatch.letter.to).place == errand.place
    and dispatch.trail.last_items(2).has(errand.place)
}

fn is_fair_capture(before: State, was: Dispatch?, dispatch: Dispatch) -> Bool {
  :captured(captor) = dispatch.stage else return true
  patrol = before.column(captor)
  patrol.stance is :patrolling
    and patrol.company != dispatch.letter.heading.company
    and was is some(earlier)
    and earlier.trail.size < dispatch.trail.size
}

// Either the rider or the column could be the one that has strayed.
pub fn are_waits_fair(before: State, after: State) -> Bool {
  after.dispatches.all_changes(before.dispatches, (_, _, now) => {
    now is not some(dispatch) or is_fair_wait(after, dispatch)
  })
    and after.columns.all_changes(before.columns, (player, was, now) => {
      was?.place == now?.place
        or after.dispatches
          .all_with_key(it => it.waiting, player)
          .all(row => row.read(dispatch => is_fair_wait(after, dispatch)))
    })
}

fn is_fair_wait(state: State, dispatch: Dispatch) -> Bool {
  not dispatch.is_waiting() or is_at(state, dispatch.letter.to, dispatch.place())
}

// ## Columns

pub fn is_roster_fair(before: State, after: State) -> Bool {
  after.columns.all_changes(before.columns, (_, was, now) => match (was, now) {
    (some(earlier), some(column)) => column.company == earlier.company
    (none, some(column)) =>
      after.phase is :mustering and after.atlas.homes.get(column.company) == column.place
    (_, none) => after.phase is :mustering
  })
}

pub fn are_marches_fair(before: State, after: State) -> Bool {
  after.columns.all_changes(before.columns, (_, was, now) => {
    was is not some(earlier)
      or now is not some(column)
      or is_fair_march(before, after, earlier, column)
  })
}

// A league is timed from `since`, so that can only be set to the present.
fn is_fair_march(before: State, after: State, earlier: Column, column: Column) -> Bool {
  if column.place == earlier.place {
    return column.since == earlier.since or column.since == after.now
  }

  after.now > before.now
    and earlier.stance is :marching(_, _)
    and after.now - earlier.since >= turns_per_hour
    and column.since == after.now
    and after.atlas.are_neighbors(earlier.place, column.place)
}

// ## Events, which are what the players read

pub fn is_history_kept(before: State, after: State) -> Bool {
  after.chronicle.all_old_rows(before.chronicle, _ => false)
}

// A connection is only sent the entries that come after the last one that it was sent.
pub fn are_entries_in_order(before: State, after: State) -> Bool {
  after.chronicle.all_changes(before.chronicle, (id, _, now) => {
    before.chronicle.size() < id <= after.chronicle.size() and now?.at == after.now
  })
}

pub fn are_fates_told(before: State, after: State) -> Bool {
  letters_read(before, after) == letters_handed_over(before, after)
}

pub fn are_witnesses_fair(before: State, after: State) -> Bool {
  after.chronicle.all_changes(before.chronicle, (_, _, now) => {
    now is not some(entry) or has_fair_witnesses(before, after, entry)
  })
}

// Two letters can be alike in every way, so these are counted.
fn letters_read(before: State, after: State) -> Map<Entry, Int> {
  var counts = Map<Entry, Int>()
  _ = after.chronicle.all_changes(before.chronicle, (_, _, now) => {
    if now is some(entry) and is_about_a_rider(entry.event) { counts.increment(entry) }
    true
  })

  counts
}

fn is_about_a_rider(event: Event) -> Bool {
  event is :delivered(_) | :captured(_, _) | :returned(_)
    or event is :rider_waits(_, _) | :rider_left_unanswered(_)
    or event is :rider_back(_, _, _, _) | :rider_captured(_, _, _)
}

// The entries that this change owes, for what it did to each dispatch.
fn letters_handed_over(before: State, after: State) -> Map<Entry, Int> {
  var counts = Map<Entry, Int>()
  _ = after.dispatches.all_changes(before.dispatches, (_, was, now) => {
    dispatch = now else return true
    for (witness, event) in events_owed(was, dispatch) {
      counts.increment(Entry { at: after.now, witnesses: [witness], event })
    }

    true
  })

  counts
}

fn events_owed(was: Dispatch?, dispatch: Dispatch) -> List<(Name, Event)> {
  letter = dispatch.letter
  if was is some(earlier) and earlier.errand is not none and dispatch.errand is some(errand) {
    return errand_events_owed(earlier, dispatch, errand.answer)
  }

  if dispatch.errand is some(errand) {
    return [
      (letter.to, :delivered(letter)),
      (letter.to, :rider_waits(letter.from, errand.deadline())),
    ]
  }

  match dispatch.stage {
    :outbound | :given_up | :waiting | :homeward => []
    :delivered => [(letter.to, :delivered(letter))]
    :captured(captor) => [(captor, :captured(letter, captor))]
    :back => [(letter.from, :returned(letter))]
  }
}

fn errand_events_owed(
  earlier: Dispatch,
  dispatch: Dispatch,
  answer: Letter?,
) -> List<(Name, Event)> {
  ask = dispatch.letter
  var events = List<(Name, Event)>()
  if earlier.stage is :waiting and dispatch.stage is not :waiting and answer is none {
    events.push((ask.to, :rider_left_unanswered(ask.from)))
  }

  match dispatch.stage {
    :outbound | :given_up | :waiting | :homeward | :delivered => {}
    :back => events.push((ask.from, :rider_back(ask.from, ask.to, ask.heading.at, answer)))
    :captured(captor) => events.push((captor, :rider_captured(ask.from, captor, answer)))
  }

  events
}

fn has_fair_witnesses(before: State, after: State, entry: Entry) -> Bool {
  match entry.event {
    :joined(_, _) | :dismissed(_) | :phase_changed(_) => true  // These are outside the story.

    // These have a rule of their own.
    :delivered(_) | :captured(_, _) | :returned(_) => true
    :rider_waits(_, _) | :rider_left_unanswered(_) => true
    :rider_back(_, _, _, _) | :rider_captured(_, _, _) => true
    :moved(move) => entry.witnesses == [move.player]
    :heard_at_inn(player, _, sighting) =>
      entry.witnesses == [player] and were_at(before, after, [player], sighting.place)
    :said(player, town, _) =>
      after.atlas.is_town(town) and were_at(before, after, entry.witnesses + [player], town)
    :left(player, sighting) => were_at(before, after, entry.witnesses + [player], sighting.place)
    :arrived(player, place, found) =>
      were_at(before, after, entry.witnesses + found + [player], place)
  }
}

// Columns move one at a time, so in a turn, each is seen both where it was and where it ends up.
fn were_at(before: State, after: State, players: [Name], place: Place) -> Bool {
  players.all(player => is_at(after, player, place) or is_at(before, player, place))
}

fn is_at(state: State, player: Name, place: Place) -> Bool {
  state.columns.read(player, column => column.place) == place
}
