// Keeps the save close to the size of the game that it holds.
//
// A turn writes the whole of every dispatch that moves, which can be most of the game. By itself,
// the store compacts only a little with each change, and so falls ever further behind. Asking it to
// hurry, as `erase_within` does, isn't enough at a fast pace, so here turns wait for it.
import io
import semaphore
import tasks
import ./state { database }

// This spares a small game from being compacted every few turns.
const slack = 8 << 20

// A turn or a compaction holds this, so there's only ever one of them at a time.
pub shared port Lock = semaphore.Semaphore

pub fn new_lock() -> semaphore.Semaphore { semaphore.Semaphore.new(1) }

// This only wakes `run`, which then asks the Compactor whether there's work.
const wake_up = tasks.Notify.new()

pub shared port Compactor = Save { note_turn, needs_measuring, take_to_measure, note_compaction }

pub type Save {
  folder: Path,
  compacted_size: Int = 0,      // It's 0 at first, since the store may not compact as it opens.
  is_unmeasured: Bool = false,  // A turn has begun since the save was last measured.
}

pub fn Save.new(folder: Path) -> Save { Save { folder } }

// Plays a turn, once any earlier one is over and has been cleared up after. Orders never wait here.
pub fn then_play<E>(play: fn() fails E) {
  semaphore.with_permit(Lock, () => {
    compact_if_due()  // This turn may have got the lock ahead of `run`.

    // This comes first so that a turn that fails counts too. If the disk is full, compacting may
    // make room for the next.
    Compactor.note_turn()
    play()
  })
}

// Compacts in the rest after each turn, so that the next seldom has to wait.
pub fn run() {
  while wake_up.wait_until(() => Compactor.needs_measuring()) {
    semaphore.with_permit(Lock, compact_if_due) catch tasks.CancelReason(_) { return }
  }
}

// The save is measured once after each turn, and is compacted if it has doubled since the last
// compaction. The store keeps up with orders by itself, so they never set this off.
fn compact_if_due() {
  save = Compactor.take_to_measure() else return
  {
    if save.size() <= 2 * save.compacted_size + slack { return }
    database.erase_removed_data()
    Compactor.note_compaction(save.size())
  } catch e {
    Log.line("can't compact the save: {e}")  // The game goes on, since a turn may still fit.
  }
}

// The folder may hold files that aren't the store's.
fn Save.size(self) -> Int {
  io.list(@folder).filter(file => file.name.starts_with("state.")).sum(file => file.stat.size)
}

fn Save.note_turn(edit self) {
  @is_unmeasured = true
  wake_up.wake_all()
}

fn Save.needs_measuring(self) -> Bool { @is_unmeasured }

// Returns the save to just one caller after each turn, who is to measure it.
fn Save.take_to_measure(edit self) -> Save? {
  if replace(edit @is_unmeasured, false) { self } else { none }
}

fn Save.note_compaction(edit self, size: Int) { @compacted_size = size }
