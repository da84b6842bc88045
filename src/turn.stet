// One turn of the clock.
import ./state { State }

pub fn play(edit state: State) { state.now += 1 }
