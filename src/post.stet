// The riders' part of a turn.
import ./atlas { Place }
import ./dispatch { Dispatch, Patrol, Scene }
import ./news
import ./state { State }

pub fn move_riders(edit state: State) {
  // No column moves meanwhile, so every rider finds the same scene at a place.
  var scenes = Map<Place, Scene>()
  for id in state.dispatches.all_by(it => it.on_the_road).keys() {
    before = state.dispatches.get(id) else panic("an index lists only rows that exist")
    var dispatch = copy before

    // The recipient may have come to the rider since the last turn.
    dispatch.look_around(scene_at(state, edit scenes, dispatch.place()), state.now)
    if dispatch.fate is :on_the_road and dispatch.ride(state.atlas, state.now) {
      dispatch.arrive(scene_at(state, edit scenes, dispatch.place()), state.now)
    }

    hand_over(edit state, dispatch)
    if dispatch != before { state.dispatches.put(id, dispatch) }
  }
}

fn scene_at(state: State, edit scenes: Map<Place, Scene>, place: Place) -> Scene {
  scenes.get_or_insert_by(place, () => {
    present = state.players_at(place)
    leaders = present.filter(player => state.column(player).stance is :patrolling)
    patrols = leaders.map(leader => Patrol { leader, company: state.column(leader).company })
    Scene { place, present, patrols, news: state.news_at(place) }
  })
}

// Tells whoever now has the letter, and nobody else.
fn hand_over(edit state: State, dispatch: Dispatch) {
  letter = dispatch.letter
  match dispatch.fate {
    :on_the_road => {}
    :delivered => {
      state.tell([letter.to], news.of(letter.from, letter.heading))
      state.record([letter.to], :delivered(letter))
    }
    :captured(captor) => {
      state.tell([captor], news.of(letter.from, letter.heading))
      state.record([captor], :captured(letter, captor))
    }
    :returned => {
      state.tell([letter.from], dispatch.rider.news)
      state.record([letter.from], :returned(letter))
    }
  }
}
