// Plays a turn whenever the clock has run for a whole pace without a break.
import tasks
import server/rules
import ./compaction
import ./state { database }
import ./turn

// Wake this after a ruling, in case it has started the clock.
pub const ruled = tasks.Notify.new()

// A turn that can't be saved doesn't happen, so the game's clock waits until the disk is mended.
pub fn run(pace: Duration) {
  loop {
    starts = database.state().starts
    has_restarted = ruled.wait_until(pace, () => database.state().starts != starts)
    if tasks.is_canceled() { return }
    if has_restarted or database.state().phase is not :running { continue }
    tasks.isolated(() => compaction.then_play(() => play_turn(starts))) catch e {
      Log.line("can't play a turn: {e}")
    }
  }
}

// The referee may have stopped the clock, and even started it again, since the pace was up.
fn play_turn(starts: Size) {
  database.change(rules.no_caller(), (state, _) => {
    if state.phase is :running and state.starts == starts { turn.play(edit state) }
  })
}
