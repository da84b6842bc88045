// What the referee can do to the game.
import ./protocol { Ruling }
import ./refusal { Refusal }
import ./state { State }
import ./turn

pub fn rule(edit state: State, ruling: Ruling) {
  if state.phase is :over { fail Refusal.over }
  match ruling {
    :start => {
      if state.phase is :running { fail Refusal.running }
      state.enter_phase(:running)
    }
    :pause => {
      if state.phase is not :running { fail Refusal.not_running }
      state.enter_phase(:paused)
    }
    :step => {
      if state.phase is not :paused { fail Refusal.not_paused }
      turn.play(edit state)
    }
    :dismiss(player) => state.dismiss(player)
    :end => state.enter_phase(:over)
  }
}
