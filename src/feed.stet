// The events that are pushed to a connection. Each connection keeps its own place in the chronicle,
// so a slow client holds up nobody, and one that signs in again is told everything again.
import ./chronicle { EntryId }
import ./narration
import ./seats { Seat }
import ./state { State }

const page_size = 100

pub data Page { lines: List<Text>, last: EntryId }

// Returns the next events for this seat, or none if it has been told of them all.
pub fn page_after(state: State, seat: Seat, told: EntryId) -> Page? {
  entries = match seat {
    :visitor => return none
    :referee => state.chronicle.all().after(told).limit(page_size).to_list()
    :player(name, _) =>
      state.chronicle.all_with_key(it => it.witness, name).after(told).limit(page_size).to_list()
  }

  (last, _) = try entries.last()
  Page { lines: entries.map(((_, entry)) => narration.entry_line(state.atlas, entry)), last }
}
