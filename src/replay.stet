// The replay, which shows everything once the game is over.
import ./atlas { Atlas }
import ./chronicle { Belief, Entry, EntryId }
import ./dispatch { Dispatch }
import ./feed
import ./narration
import ./refusal { Refusal }
import ./seats { Seat }
import ./state { State }
import ./words { Name }

// A replay can be large, so it's sent a page at a time. Only `open` makes one.
pub type Replay { player: Name?, shown: EntryId = 0, senders_left: List<Name> }

// With a player's name, it has only what they did and saw, and the dispatches that they sent.
pub fn open(state: State, seat: Seat, player: Name?) -> Replay {
  claim if succeeds { state.phase is :over and seat is not :visitor }

  seat.check_held(state)
  if seat is :visitor { fail Refusal.not_player }
  if state.phase is not :over { fail Refusal.not_over }
  name = player else return Replay { player, senders_left: state.players() }
  if not state.columns.has(name) { fail Refusal.no_such_player }
  Replay { player, senders_left: [name] }
}

// The events come first, and then each sender's dispatches.
pub fn Replay.next_page(edit self, state: State) -> List<Text>? {
  entries = feed.entries_after(state, @player, @shown)
  if entries.last() is some((last, _)) {
    @shown = last
    return entries.flat_map(((_, entry)) => entry_lines(state.atlas, entry))
  }

  if @senders_left.is_empty() { return none }
  dispatch_lines(state, @senders_left.remove(0))
}

fn entry_lines(atlas: Atlas, entry: Entry) -> List<Text> {
  var lines: List<Text> = [narration.entry_line(atlas, entry)]
  :moved(move) = entry.event else return lines
  in_sight = move.beliefs.filter(it => it.truth == move.place).map(it => it.about)
  if not in_sight.is_empty() { lines.push("    was with {in_sight.join(", ")}") }
  for belief in move.beliefs {
    if belief.truth != move.place { lines.push("    {belief_text(atlas, belief)}") }
  }

  lines
}

fn belief_text(atlas: Atlas, belief: Belief) -> Text {
  believed = "believed {belief.about} was {narration.sighting_text(atlas, belief.sighting)}"
  if belief.truth == belief.sighting.place { return "{believed} [still there]" }
  "{believed} [in truth, now at {atlas.name_of(belief.truth)}]"
}

fn dispatch_lines(state: State, sender: Name) -> List<Text> {
  dispatches = state.dispatches.all().under(sender).values()
  var lines: List<Text> = ["{sender}'s dispatches: {tally(dispatches)}"]
  for dispatch in dispatches {
    address = narration.address_text(dispatch.letter)
    lines.push("    {address}: {narration.fate_text(state.atlas, dispatch)}")
    var towns = dispatch.trail.filter(place => state.atlas.is_town(place))
    towns.dedup()  // A rider may go out to a milestone and turn back.
    if towns.size > 1 {
      lines.push("        by way of {towns.map(town => state.atlas.name_of(town)).join(", ")}")
    }
  }

  lines
}

// An ask that was delivered counts as that, whatever then became of its rider.
fn tally(dispatches: [Dispatch]) -> Text {
  others = dispatches.filter_map(it => if it.was_delivered() { none } else { some(it.stage) })
  delivered = dispatches.size - others.size
  captured = others.count(stage => stage is :captured(_))
  returned = others.count(stage => stage is :back)
  riding = others.count(stage => stage is :outbound | :given_up)
  "{delivered} delivered, {captured} captured, {returned} returned, {riding} still on the road"
}
