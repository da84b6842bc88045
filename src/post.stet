// The riders' part of a turn.
import ./atlas { Place }
import ./dispatch { Dispatch, Patrol, Scene, Stage }
import ./game_time { Turns }
import ./news
import ./state { DispatchId, State }
import ./words { Name }

// The scene has just the columns, the patrols and the news that are at its place now.
spec fn is_true_scene(state: State, scene: Scene) -> Bool {
  opaque

  state.are_those_at(scene.present, scene.place)
    and state.is_only_from(scene.news, scene.place)
    and state.is_all_from(scene.news, scene.place)
    and every patrol: Patrol {
      scene.patrols.has(patrol)
        == (scene.present.has(patrol.leader) and is_on_patrol(state, patrol))
    }
}

spec fn is_on_patrol(state: State, patrol: Patrol) -> Bool {
  state.columns.row(patrol.leader) is some(column)
    and column.stance is :patrolling
    and column.company == patrol.company
}

spec fn are_true_scenes(state: State, scenes: Map<Place, Scene>) -> Bool {
  every place, scene in scenes { scene.place == place and is_true_scene(state, scene) }
}

// Each dispatch is as it was, or has had one turn on the road.
pub spec fn have_ridden(start: State, end: State) -> Bool {
  every id: DispatchId {
    match (start.dispatches.row(id), end.dispatches.row(id)) {
      (some(was), some(now)) => identical(was, now) or has_ridden(start, end.now, was, now)
      (was, now) => was is none and now is none
    }
  }
}

spec fn has_ridden(state: State, turn: Turns, was: Dispatch, now: Dispatch) -> Bool {
  has_moved = now.trail == was.trail + [now.place()]
    and state.atlas.are_neighbors(was.place(), now.place())
    and now.as_of == turn
  is_held_by = match now.stage {
    :outbound | :given_up | :homeward => not is_stopped(state, now, has_moved)
    :waiting if was.is_waiting() => now.trail == was.trail
    :captured(captor) => has_moved
      and is_with(state, turn, captor, now)
      and state.columns.row(captor) is some(patrol)
      and patrol.stance is :patrolling
      and patrol.company != now.letter.heading.company
    :back => is_with(state, turn, now.letter.from, now)
    :delivered | :waiting => is_with(state, turn, now.letter.to, now)
  }

  is_errand_kept = match was.errand {
    none => now.errand is none or now.has_begun_errand(now.place(), turn)
    some(_) => now.carries_on(was, turn)
  }

  was.is_out()
    and now.letter == was.letter
    and now.is_ask == was.is_ask
    and now.times == was.times
    and (now.trail == was.trail or has_moved)
    and is_held_by
    and is_errand_kept
}

// A rider gets no further than the recipient, or on the way home the asker, or a rival's patrol
// that the rider has ridden into.
spec fn is_stopped(state: State, dispatch: Dispatch, has_moved: Bool) -> Bool {
  sought = if dispatch.errand is none { dispatch.letter.to } else { dispatch.letter.from }
  any player: Name {
    state.columns.row(player) is some(column)
      and column.place == dispatch.place()
      and (player == sought
        or (has_moved
          and column.stance is :patrolling
          and column.company != dispatch.letter.heading.company))
  }
}

spec fn is_with(state: State, turn: Turns, holder: Name, dispatch: Dispatch) -> Bool {
  state.columns.row(holder)?.place == dispatch.place() and dispatch.as_of == turn
}

// Each dispatch has had at most one turn on the road, and then at most a league with a column.
pub spec fn have_traveled(start: State, end: State) -> Bool {
  every id: DispatchId {
    match (start.dispatches.row(id), end.dispatches.row(id)) {
      (some(was), some(now)) => any between: Dispatch {
        (identical(was, between) or has_ridden(start, end.now, was, between))
          and (identical(between, now) or has_followed(end, between, now))
      }
      (was, now) => was is none and now is none
    }
  }
}

pub fn move_riders(edit state: State) {
  claim state.continues(old state, turns: 0) and state.has_columns_as(old state)
  claim have_ridden(old state, state)

  // A rider is shown only the true scene of the place where that rider is, cached or not.
  claim before Dispatch.look_around(dispatch, scene, now) {
    scene.place == dispatch.place() and is_true_scene(old state, scene) and now == old state.now
  }

  claim before Dispatch.arrive(dispatch, scene, now) {
    scene.place == dispatch.place() and is_true_scene(old state, scene) and now == old state.now
  }

  claim before Dispatch.ride(_, atlas, now) {
    identical(atlas, (old state).atlas.value) and now == old state.now
  }

  // No column moves meanwhile, so every rider finds the same scene at a place.
  var scenes = Map<Place, Scene>()
  for id in state.dispatches.all_by(it => it.still_out).keys() {
    // A hand-over changes what a column knows, but nothing that a rider can see.
    invariant looks_the_same(state, old state) and are_true_scenes(state, scenes)

    spec earlier = state
    before = state.dispatches.get(id) else panic("an index lists only rows that exist")
    var dispatch = copy before

    // The recipient may have come to the rider since the last turn.
    here = scene_at(state, edit scenes, dispatch.place())
    dispatch.look_around(here, state.now)
    if dispatch.is_riding() and dispatch.ride(state.atlas, state.now) {
      there = scene_at(state, edit scenes, dispatch.place())
      proof scene_shows(old state, there)
      dispatch.arrive(there, state.now)
    }

    prove has_ridden(old state, state.now, before, dispatch)
    if dispatch.stage != before.stage { report(edit state, dispatch, before.stage) }
    if dispatch != before { state.dispatches.put(id, dispatch) }
    prove every scene: Scene { is_true_scene(state, scene) == is_true_scene(earlier, scene) } by {
      scene_stays_true(state, earlier, scene)
    }
  }
}

// Each dispatch is as it was, or its rider is waiting, and has gone a league with the recipient.
pub spec fn have_followed(start: State, end: State) -> Bool {
  every id: DispatchId {
    match (start.dispatches.row(id), end.dispatches.row(id)) {
      (some(was), some(now)) => identical(was, now) or has_followed(end, was, now)
      (was, now) => was is none and now is none
    }
  }
}

spec fn has_followed(state: State, was: Dispatch, now: Dispatch) -> Bool {
  was.is_waiting()
    and (now.letter, now.is_ask, now.times) == (was.letter, was.is_ask, was.times)
    and (now.stage, now.errand) == (was.stage, was.errand)
    and now.trail == was.trail + [now.place()]
    and state.atlas.are_neighbors(was.place(), now.place())
    and state.columns.row(now.letter.to)?.place == now.place()
}

// Once the columns have moved, each rider who is waiting for an answer has gone along.
pub fn follow_columns(edit state: State) {
  claim state.continues(old state, turns: 0) and identical(state.columns, old state.columns)
  claim have_followed(old state, state)

  for id in state.dispatches.all_by(it => it.waiting).keys() {
    var dispatch = state.dispatches.get(id) else panic("an index lists only rows that exist")
    place = state.column(dispatch.letter.to).place
    if place == dispatch.place() { continue }
    dispatch.follow(state.atlas, place, state.now)
    state.dispatches.put(id, dispatch)
  }
}

fn scene_at(state: State, edit scenes: Map<Place, Scene>, place: Place) -> Scene {
  proved require are_true_scenes(state, scenes)

  claim result.place == place and is_true_scene(state, result)
  claim are_true_scenes(state, scenes)

  scenes.get_or_insert_by(place, () => survey(state, place))
}

fn survey(state: State, place: Place) -> Scene {
  claim result.place == place and is_true_scene(state, result)

  present = state.players_at(place)
  Scene { place, present, patrols: patrols_among(state, present), news: state.news_at(place) }
}

fn patrols_among(state: State, players: [Name]) -> List<Patrol> {
  claim every patrol: Patrol {
    result.has(patrol) == (players.has(patrol.leader) and is_on_patrol(state, patrol))
  }

  var patrols = List<Patrol>()
  for leader in players {
    column = state.column(leader)
    if column.stance is :patrolling { patrols.push(Patrol { leader, company: column.company }) }
  }

  patrols
}

spec fn looks_the_same(state: State, other: State) -> Bool {
  state.now == other.now and identical(state.inns, other.inns) and state.has_columns_as(other)
}

// Says what `is_true_scene` means for each column, and for each patrol.
proof fn scene_shows(state: State, scene: Scene) {
  require is_true_scene(state, scene)

  claim state.are_those_at(scene.present, scene.place)
  claim every patrol in scene.patrols {
    scene.present.has(patrol.leader) and is_on_patrol(state, patrol)
  }

  claim every leader: Name {
    if state.columns.row(leader) is some(column)
        and column.place == scene.place
        and column.stance is :patrolling {
      scene.patrols.has(Patrol { leader, company: column.company })
    }
  }
}

proof fn scene_stays_true(state: State, other: State, scene: Scene) {
  require looks_the_same(state, other)

  claim is_true_scene(state, scene) == is_true_scene(other, scene)
}

// Tells whoever sees the rider reach this new stage, and nobody else. Once an ask has been
// delivered, nobody reads it again.
fn report(edit state: State, dispatch: Dispatch, earlier: Stage) {
  claim looks_the_same(state, old state) and state.continues(old state, turns: 0)
  claim identical(state.dispatches, old state.dispatches)

  letter = dispatch.letter
  if earlier is :waiting and dispatch.errand?.answer is none {
    state.record([letter.to], :rider_left_unanswered(letter.from))
  }

  match (dispatch.stage, dispatch.errand) {
    (:outbound | :given_up | :homeward, _) => {}
    (:delivered | :waiting, errand) => {
      state.tell([letter.to], news.of(letter.from, letter.heading))
      state.record([letter.to], :delivered(letter))
      if errand is some(it) {
        state.record([letter.to], :rider_waits(letter.from, it.deadline()))
      }
    }
    (:back, errand) => {
      state.tell([letter.from], dispatch.rider.news)
      state.record([letter.from], match errand {
        none => :returned(letter)
        some(it) => :rider_back(letter.from, letter.to, letter.heading.at, it.answer)
      })
    }
    (:captured(captor), none) => {
      state.tell([captor], news.of(letter.from, letter.heading))
      state.record([captor], :captured(letter, captor))
    }
    (:captured(captor), some(errand)) => {
      if errand.answer is some(answer) { state.tell([captor], news.of(letter.to, answer.heading)) }
      state.record([captor], :rider_captured(letter.from, captor, errand.answer))
    }
  }
}
