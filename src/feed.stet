// The events that are pushed to a connection. Each connection keeps its own place in the chronicle,
// so a slow client holds up nobody, and one that signs in again is told everything again.
import ./chronicle { Entry, EntryId }
import ./narration
import ./seats { Seat }
import ./state { State }
import ./words { Name }

const page_size = 100

pub data Page { lines: List<Text>, last: EntryId }

// Returns the next events for this seat, or none if it has been told of them all.
pub fn page_after(state: State, seat: Seat, told: EntryId) -> Page? {
  // A visitor is told nothing, and a player with the right key only of events that they witnessed.
  claim if seat is :visitor { result is none }
  claim if seat is :player(name, key) and result is some(page) {
    state.accounts.row(name)?.key == key and every line in page.lines {
      any id: EntryId {
        state.chronicle.row(id) is some(entry)
          and entry.witnesses.has(name)
          and line == narration.entry_line(state.atlas, entry)
      }
    }
  }

  if not seat.is_held(state) { return none }
  entries = match seat {
    :visitor => return none
    :referee => entries_after(state, none, told)
    :player(name, _) => entries_after(state, name, told)
  }

  (last, _) = try entries.last()
  Page { lines: entries.map(((_, entry)) => narration.entry_line(state.atlas, entry)), last }
}

// The next few entries that someone witnessed, or with no witness, the next few of all.
pub fn entries_after(state: State, witness: Name?, after: EntryId) -> List<(EntryId, Entry)> {
  claim every (id, entry) in result {
    identical(state.chronicle.row(id), some(entry))
      and (witness is not some(name) or entry.witnesses.has(name))
  }

  name = witness else return state.chronicle.all().after(after).limit(page_size).to_list()
  account = state.accounts.get(name) else panic("a witness is a player")
  since = max(after, account.joined)
  state.chronicle.all_with_key(it => it.witness, name).after(since).limit(page_size).to_list()
}
