// What someone knows of where the columns are. Each column, inn and rider has news of its own.
import server/store
import ./atlas { Place }
import ./game_time { Turns }
import ./words { Name }

// What an onlooker can tell. A column that is sneaking doesn't say where it's bound.
pub type Activity = halted | patrolling | marching(goal: Place) | sneaking

// `revision` counts the column's orders and steps, which puts two sightings of one turn in order.
pub data Sighting { at: Turns, revision: Size, company: Name, place: Place, activity: Activity }

fn Sighting.is_later_than(self, other: Sighting) -> Bool {
  (@at, @revision) > (other.at, other.revision)
}

// Where the column was going to end up, as far as an onlooker could tell.
pub fn Sighting.destination(self) -> Place {
  if @activity is :marching(goal) { goal } else { @place }
}

pub type News { pub readonly sightings: Map<Name, Sighting> = Map() }

pub News is store.Row

pub fn News.new() -> News { News {} }

pub fn of(player: Name, sighting: Sighting) -> News {
  News { sightings: Map.of_pairs([(player, sighting)]) }
}

pub fn News.about(self, player: Name) -> Sighting? { @sightings.get(player) }

// The places that another company was patrolling, when it was last heard of.
pub fn News.rival_patrols(self, company: Name) -> List<Place> {
  @sightings.filter_map((_, it) => {
    if it.activity is :patrolling and it.company != company { some(it.place) } else { none }
  })
}

pub fn News.is_fresh(self, player: Name, sighting: Sighting) -> Bool {
  known = @about(player) else return true
  sighting.is_later_than(known)
}

pub fn News.learn(edit self, player: Name, sighting: Sighting) {
  claim @covers(old self) and @is_up_to(player, sighting)

  if @is_fresh(player, sighting) { @sightings[player] = sighting }
}

// Nothing is made up: each sighting was known already, or has just been heard.
pub spec fn News.comes_from(self, known: News, heard: News) -> Bool {
  every player, sighting in @sightings {
    known.sightings.get(player) == sighting or heard.sightings.get(player) == sighting
  }
}

// This has that sighting or a later one. Within a turn, the later has the higher revision.
pub spec fn News.is_up_to(self, player: Name, sighting: Sighting) -> Bool {
  @sightings.get(player) is some(it)
    and (it.at > sighting.at or (it.at == sighting.at and it.revision >= sighting.revision))
}

pub spec fn News.covers(self, other: News) -> Bool {
  every player, sighting in other.sightings { @is_up_to(player, sighting) }
}

pub fn News.absorb(edit self, other: News) {
  claim @comes_from(old self, other)

  // Stale word never replaces what's known, and fresh word is never missed.
  claim @covers(old self) and @covers(other)

  for player, sighting in other.sightings { @learn(player, sighting) }
}
