// Everything that happens, in order. A player is told of an event only if they witnessed it.
import server/store
import ./atlas { Place }
import ./column { Stance }
import ./dispatch { Letter }
import ./game_time { Phase, Turns }
import ./news { Sighting }
import ./words { Name, Words }

pub type Event =
  | joined(player: Name, company: Name)
  | dismissed(player: Name)
  | phase_changed(Phase)
  | moved(Move)
  | said(player: Name, town: Place, words: Words)
  | left(player: Name, sighting: Sighting)
  | arrived(player: Name, place: Place, found: List<Name>)
  | heard_at_inn(player: Name, about: Name, sighting: Sighting)
  | delivered(Letter)
  | captured(letter: Letter, captor: Name)
  | returned(Letter)
  | rider_waits(asker: Name, until: Turns)
  | rider_left_unanswered(asker: Name)
  | rider_back(asker: Name, recipient: Name, sent: Turns, answer: Letter?)
  | rider_captured(asker: Name, captor: Name, answer: Letter?)

// A player's decision, with what they believed of each other column as they made it.
pub data Move { player: Name, place: Place, deed: Deed, beliefs: List<Belief> }

pub type Deed =
  | ordered(Stance)
  | sent(to: Name, words: Words)
  | noted(Words)
  | asked(to: Name, words: Words)
  | answered(to: Name, words: Words)

// `truth` is where that column really was, which only the replay may show.
pub data Belief { about: Name, sighting: Sighting, truth: Place }

pub data Entry { at: Turns, witnesses: List<Name>, event: Event }

// Entries count from 1. Players never see these numbers, whose gaps would show events elsewhere.
pub type EntryId = Size

pub data EntryIndexes { witness: store.Index<Name> }

pub EntryIndexes is store.Indexes<EntryId, Entry> {
  fn add_keys(edit self, _id: EntryId, entry: Entry) {
    claim every name: Name {
      @witness.has(name) == ((old @witness).has(name) or entry.witnesses.has(name))
    }

    for name in entry.witnesses { @witness.add(name) }
  }
}

pub type Chronicle = store.Table<EntryId, Entry, store.InMemory, EntryIndexes>
