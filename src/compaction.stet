// Keeps the save close to the size of the game that it holds.
//
// A turn writes the whole of every dispatch that moves, which can be most of the game. By itself,
// the store compacts only a little with each change, and so falls ever further behind. Asking it to
// hurry, as `erase_within` does, isn't enough at a fast pace, so here turns wait for it.
import io
import semaphore
import tasks
import ./state { database }

// This spares a small game from being compacted every few turns.
const slack = 8 << 20

const turn_played = tasks.Notify.new()

pub shared port Compactor = Save {
  folder,
  limit,
  set_limit,
  note_turn,
  take_turn_note,
  handle_lock,
}

pub type Save {
  path: Path,
  max_size: Int = slack,  // The store may not compact as it opens, so the size then is no guide.
  has_new_turn: Bool = false,  // There's been a turn since the save was last measured.
  lock: semaphore.Semaphore,
}

pub fn Save.new(path: Path) -> Save { Save { path, lock: semaphore.Semaphore.new(1) } }

fn Save.folder(self) -> Path { @path }

fn Save.limit(self) -> Int { @max_size }

fn Save.set_limit(edit self, size: Int) { @max_size = size }

fn Save.note_turn(edit self) { @has_new_turn = true }

fn Save.take_turn_note(edit self) -> Bool { replace(edit @has_new_turn, false) }

fn Save.handle_lock(edit self, request: semaphore.Request) -> semaphore.Response {
  @lock.handle(request)
}

// Plays a turn, once any earlier one is over and has been cleared up after. Orders never wait here.
pub fn then_play<E>(play: fn() fails E) {
  with_lock(() => {
    compact_if_large()
    Compactor.note_turn()
    play()
  })

  turn_played.wake_all()
}

// Compacts in the rest after each turn, so that the next seldom has to wait.
pub fn run() {
  while turn_played.wait() is :woke {
    with_lock(compact_if_large) catch tasks.CancelReason(_) { return }
  }
}

fn with_lock<E>(work: fn() fails E | tasks.CancelReason) {
  semaphore.with_permit_from(request => Compactor.handle_lock(request), work)
}

// A failure here doesn't stop the game, which may still have room for its turn.
fn compact_if_large() {
  {
    if not Compactor.take_turn_note() or save_size() <= Compactor.limit() { return }
    database.erase_removed_data()
    Compactor.set_limit(2 * save_size() + slack)
  } catch e {
    Log.line("can't compact the save: {e}")
  }
}

// The folder may hold files that aren't the store's.
fn save_size() -> Int {
  files = io.list(Compactor.folder()).filter(file => file.name.starts_with("state."))
  files.sum(file => file.stat.size)
}
