// Plays a turn every so often while the game is running.
import tasks
import server/rules
import ./compaction
import ./state { database }
import ./turn

// A turn that can't be saved doesn't happen, so the game's clock waits until the disk is mended.
pub fn run(pace: Duration) {
  while tasks.sleep(pace) is :woke {
    if database.state().phase is not :running { continue }
    tasks.isolated(() => compaction.then_play(play_turn)) catch e {
      Log.line("can't play a turn: {e}")
    }
  }
}

fn play_turn() {
  database.change(rules.no_caller(), (state, _) => {
    if state.phase is :running { turn.play(edit state) }
  })
}
