// The map, which everyone knows. Each road is cut into leagues by milestones, so whoever travels is
// always at a place, which is a town or a milestone, and moves one league at a time.
import server/store
import ./words { Name, TownName }

pub type Place = distinct Int

pub type Leagues = Int where 1 <= it <= 100

pub data Road { from: TownName, to: TownName, leagues: Leagues }

// A milestone's `league` counts from its road's `from`.
type Site = town(TownName) | milestone(road: Road, league: Leagues)

data Spot { site: Site, neighbors: List<Place> = [] }

pub type Atlas {
  spots: List<Spot> = [],
  pub readonly roads: List<Road> = [],
  pub homes: Map<Name, Place> = Map(),  // The town where each company's columns start.
  pub sketch: List<Text> = [],          // The lines of a drawing, for the players.
}

pub Atlas is store.Row

pub fn Atlas.new() -> Atlas { Atlas {} }

// ## Building

// Adds a road, and either of its towns that is new.
pub fn Atlas.add_road(edit self, road: Road) {
  var last = @town(road.from) else @add_place(:town(road.from))
  end = @town(road.to) else @add_place(:town(road.to))
  for league in 1..road.leagues {
    milestone = @add_place(:milestone(road, league))
    @link(last, milestone)
    last = milestone
  }

  @link(last, end)
  @roads.push(road)
}

fn Atlas.add_place(edit self, site: Site) -> Place {
  @spots.push(Spot { site })
  Place(@spots.size - 1)
}

fn Atlas.link(edit self, a: Place, b: Place) {
  @spots[Int(a)].neighbors.push(b)
  @spots[Int(b)].neighbors.push(a)
}

// ## Places

pub fn Atlas.place_count(self) -> Size { @spots.size }

pub fn Atlas.town(self, name: Str) -> Place? {
  Place(try @spots.find_where(spot => spot.site is :town(it) and it.equals_no_case_ascii(name)))
}

pub fn Atlas.is_town(self, place: Place) -> Bool { @spots[Int(place)].site is :town(_) }

pub fn Atlas.name_of(self, place: Place) -> Text {
  match @spots[Int(place)].site {
    :town(name) => name
    :milestone(road, league) => "milestone {league} from {road.from} to {road.to}"
  }
}

// ## Ways

// Whether a league of road joins the two places.
pub fn Atlas.are_neighbors(self, from: Place, to: Place) -> Bool {
  @spots.get(Int(from)) is some(spot) and spot.neighbors.has(to)
}

pub fn Atlas.is_connected(self) -> Bool { @spots.is_empty() or not @leagues_to(Place(0)).has(none) }

pub fn Atlas.leagues_between(self, from: Place, to: Place) -> Size {
  @leagues_to(to)[Int(from)] else panic("a map's towns are all connected")
}

// The first league of a shortest way. Of two that tie, it takes the road that the map lists first.
// It goes around the `shunned` places, unless there's no way to avoid them all.
pub fn Atlas.step_toward(self, from: Place, goal: Place, shunned: [Place] = []) -> Place {
  require from != goal

  claim @are_neighbors(from, result)

  var leagues = @leagues_to(goal, shunned.filter(place => place != from), until: from)
  if leagues[Int(from)] is none { leagues = @leagues_to(goal, until: from) }
  here = leagues[Int(from)] else panic("a map's towns are all connected")
  @spots[Int(from)].neighbors.first_where(next => leagues[Int(next)] == here - 1)
    else panic("some neighbor is nearer to the goal")
}

// Each place's distance from the goal, or none if every way passes a shunned place. The search
// stops on reaching `until`, by when it has found every place that's nearer.
fn Atlas.leagues_to(self, goal: Place, shunned: [Place] = [], until: Place? = none) -> List<Size?> {
  var leagues = List<Size?>.filled(@spots.size, none), frontier = Deque<(Place, Size)>()
  leagues[Int(goal)] = 0
  frontier.push_back((goal, 0))
  while frontier.pop_front() is some((place, so_far)) {
    for next in @spots[Int(place)].neighbors {
      if leagues[Int(next)] is not none or shunned.has(next) { continue }
      leagues[Int(next)] = so_far + 1
      if next == until { return leagues }
      frontier.push_back((next, so_far + 1))
    }
  }

  leagues
}
