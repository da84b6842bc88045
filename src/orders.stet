// What a player can do. A refusal depends only on what that player knows, so it gives nothing away.
import ./chronicle { Belief, Deed, Move }
import ./column { Stance }
import ./dispatch { Dispatch, Errand, Letter, reckon_times }
import ./game_time { Turns }
import ./protocol { Order }
import ./refusal { Refusal }
import ./state { DispatchId, State }
import ./words { Name, Words }

// These quotas, for each player's whole game, keep one of them from filling the relay.
pub const max_orders = 2_000
pub const max_remarks = 2_000
pub const max_dispatches = 500

pub fn give(edit state: State, player: Name, order: Order) {
  // No order moves anyone else's column, or changes what it's doing.
  claim every other: Name {
    if other != player and (old state).columns.row(other) is some(was) {
      state.columns.row(other) is some(now) and now.stands_as(was)
    }
  }

  // Nor does one move the clock, start or end the game, or change the map.
  claim state.continues(old state, turns: 0)

  claim if order is :send(to, _) | :ask(to, _) { succeeds == may_send(old state, player, to) }

  claim if order is :answer(to, _) { succeeds == may_answer(old state, player, to) }

  // An order to the column is accepted if it can be, and is then in force, with its hour starting
  // now.
  claim if stance_asked_for(old state, order) is some(stance) {
    succeeds == may_take(old state, player, stance)
      and if succeeds {
        state.columns.row(player) is some(column)
          and column.stance == stance
          and column.since == state.now
      }
  }

  // Everything but talk is saved for the replay, with what its player knew just before.
  claim if succeeds and order is not :say(_) {
    state.chronicle.size() == old state.chronicle.size() + 1
      and state.chronicle.row(state.chronicle.size()) is some(entry)
      and entry.event is :moved(move)
      and move.player == player
      and are_beliefs_of(old state, player, move.beliefs)
  }

  match order {
    :march(town, is_secret) => {
      goal = state.atlas.town(town) else fail Refusal.no_such_town
      if goal == state.column(player).place { fail Refusal.already_there }
      take_stance(edit state, player, :marching(goal, is_secret))
    }
    :halt => take_stance(edit state, player, :halted)
    :patrol => take_stance(edit state, player, :patrolling)
    :say(words) => say(edit state, player, words)
    :send(to, words) => send(edit state, player, to, words, is_ask: false)
    :ask(to, words) => send(edit state, player, to, words, is_ask: true)
    :answer(to, words) => answer(edit state, player, to, words)
    :note(words) => note(edit state, player, words)
  }
}

spec fn stance_asked_for(state: State, order: Order) -> Stance? {
  match order {
    :march(town, is_secret) => Stance.marching(try state.atlas.town(town), is_secret)
    :halt => Stance.halted
    :patrol => Stance.patrolling
    :say(_) | :send(_, _) | :ask(_, _) | :answer(_, _) | :note(_) => none
  }
}

spec fn may_take(state: State, player: Name, stance: Stance) -> Bool {
  state.phase is :running | :paused
    and state.columns.row(player) is some(column)
    and column.orders_given < max_orders
    and (stance is not :marching(goal, _) or goal != column.place)
}

fn check_in_play(state: State) {
  match state.phase {
    :mustering => fail Refusal.not_begun
    :over => fail Refusal.over
    :running | :paused => {}
  }
}

fn take_stance(edit state: State, player: Name, stance: Stance) {
  check_in_play(state)
  var column = state.column(player)
  if column.orders_given >= max_orders { fail Refusal.quota }
  column.obey(stance, state.now)
  record_move(edit state, player, :ordered(stance))
  state.columns.put(player, column)
  state.share_news_at(column.place)
}

spec fn may_send(state: State, from: Name, to: Name) -> Bool {
  state.phase is :running | :paused
    and state.columns.row(to) is not none
    and to != from
    and state.dispatches.count_under(from) < max_dispatches
}

fn send(edit state: State, from: Name, to: Name, words: Words, is_ask: Bool) {
  // The rider sets out from where the sender is now, with this letter and the sender's own news.
  // The dispatch's times come from that news too.
  claim if succeeds {
    (old state).columns.row(from) is some(sender)
      and state.dispatches.row(next_id(old state, from)) is some(sent)
      and sent.letter == Letter { from, to, heading: sender.sighting(state.now), words }
      and sent.is_ask == is_ask
      and sent.times == reckon_times(state.atlas, sent.letter, sender.news, is_ask)
      and sent.trail == [sender.place]
      and identical(sent.rider.news, sender.news)
  }

  claim state.dispatches.differs_only_at(old state.dispatches, next_id(old state, from))

  claim succeeds == may_send(old state, from, to)

  check_address(state, from, to)

  // A limit on the riders who are still out would tell the sender when one had arrived.
  id = next_id(state, from)
  if id.1 > max_dispatches { fail Refusal.quota }

  column = state.column(from)
  letter = Letter { from, to, heading: column.sighting(state.now), words }
  times = reckon_times(state.atlas, letter, column.news, is_ask)
  state.dispatches.insert(id, Dispatch(letter, column.news, is_ask, times))
  record_move(edit state, from, if is_ask { :asked(to, words) } else { :sent(to, words) })
}

fn check_address(state: State, from: Name, to: Name) {
  check_in_play(state)
  if not state.columns.has(to) { fail Refusal.no_such_player }
  if to == from { fail Refusal.to_yourself }
}

fn next_id(state: State, sender: Name) -> DispatchId {
  (sender, state.dispatches.count_under(sender) + 1)
}

spec fn awaits_answer(dispatch: Dispatch, from: Name, to: Name) -> Bool {
  dispatch.letter.from == to
    and dispatch.letter.to == from
    and dispatch.stage is :waiting
    and dispatch.errand is some(Errand { answer: none, .. })
}

spec fn is_answer_awaited(state: State, from: Name, to: Name) -> Bool {
  any id: DispatchId {
    state.dispatches.row(id) is some(dispatch) and awaits_answer(dispatch, from, to)
  }
}

// Of the asker's unanswered riders, this one has waited longest, and then was the first sent.
spec fn is_next_to_answer(state: State, id: DispatchId, from: Name, to: Name) -> Bool {
  state.dispatches.row(id) is some(dispatch)
    and awaits_answer(dispatch, from, to)
    and dispatch.errand is some(errand)
    and every other_id: DispatchId {
      if state.dispatches.row(other_id) is some(other) and awaits_answer(other, from, to) {
        other.errand is some(theirs) and (errand.since, id) <= (theirs.since, other_id)
      }
    }
}

pub spec fn may_answer(state: State, from: Name, to: Name) -> Bool {
  state.phase is :running | :paused
    and state.columns.row(to) is not none
    and to != from
    and is_answer_awaited(state, from, to)
}

// Each answer takes a rider whom the asker's quota has paid for, so it needs no quota of its own.
fn answer(edit state: State, from: Name, to: Name, words: Words) {
  // The rider whose turn it was now has these words, with a true heading.
  claim if succeeds {
    (old state).columns.row(from) is some(writer) and any id: DispatchId {
      state.dispatches.differs_only_at(old state.dispatches, id)
        and is_next_to_answer(old state, id, from, to)
        and state.dispatches.row(id)?.errand?.answer
          == Letter { from, to, heading: writer.sighting(state.now), words }
    }
  }

  claim succeeds == may_answer(old state, from, to)

  check_address(state, from, to)
  id = longest_waiting(state, from, to) else fail Refusal.no_rider
  var dispatch = state.dispatches.get(id) else panic("an index lists only rows that exist")
  dispatch.take_answer(Letter { from, to, heading: state.column(from).sighting(state.now), words })
  state.dispatches.put(id, dispatch)
  record_move(edit state, from, :answered(to, words))
}

fn longest_waiting(state: State, recipient: Name, asker: Name) -> DispatchId? {
  claim if result is some(id) { is_next_to_answer(state, id, recipient, asker) }
  claim if result is none { not is_answer_awaited(state, recipient, asker) }

  ids = state.dispatches.all_with_key(it => it.unanswered, (recipient, asker)).keys()
  ids.min_by(id => (delivery_time(state, id), id))
}

fn delivery_time(state: State, id: DispatchId) -> Turns {
  state.dispatches.read(id, dispatch => dispatch.errand?.since else panic("the ask was delivered"))
    else panic("an index lists only rows that exist")
}

// A company can make its plans while the game is mustering.
fn say(edit state: State, player: Name, words: Words) {
  if state.phase is :over { fail Refusal.over }
  place = state.column(player).place
  if not state.atlas.is_town(place) { fail Refusal.not_in_town }
  count_remark(edit state, player)
  state.record(state.players_at(place), :said(player, place, words))
}

// A note is private until the replay, where it shows what its writer was thinking.
fn note(edit state: State, player: Name, words: Words) {
  check_in_play(state)
  count_remark(edit state, player)
  record_move(edit state, player, :noted(words))
}

spec fn are_beliefs_of(state: State, player: Name, beliefs: [Belief]) -> Bool {
  state.columns.row(player) is some(column)
    and every belief in beliefs {
      column.news.sightings.get(belief.about) == belief.sighting
        and state.columns.row(belief.about)?.place == belief.truth
    }
    and every other: Name {
      if other != player and state.columns.row(other) is not none {
        beliefs.any(belief => belief.about == other)
      }
    }
}

fn record_move(edit state: State, player: Name, deed: Deed) {
  // The move is saved with what its player then knew of each other column, and with no other
  // belief.
  claim state.chronicle.row(old state.chronicle.size() + 1) is some(entry)
    and entry.event is :moved(move)
    and move.player == player
    and move.deed == deed
    and are_beliefs_of(old state, player, move.beliefs)

  column = state.column(player)
  beliefs = state.players().filter(other => other != player).map(about => Belief {
    about,
    sighting: column.news.about(about)
      else panic("everyone has news of everyone once the game has begun"),
    truth: state.column(about).place,
  })

  state.record([player], :moved(Move { player, place: column.place, deed, beliefs }))
}

fn count_remark(edit state: State, player: Name) {
  var column = state.column(player)
  if column.remarks_made >= max_remarks { fail Refusal.quota }
  column.remarks_made += 1
  state.columns.put(player, column)
}
