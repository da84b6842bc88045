const town_count = 5

type Town = Int where 0 <= it < town_count
type Length = Int where 1 <= it <= 6
type Link = (Town, Town, Length)

// Each of these joins all the towns. In the second, the two ways from t0 to t2 tie.
const chain: List<Link> = [(0, 1, 4), (1, 2, 1), (2, 3, 6), (3, 4, 2)]
const diamond: List<Link> = [(0, 1, 2), (1, 2, 2), (0, 3, 1), (3, 2, 3), (3, 4, 2)]

fn first_usable(drawn: [Link], count: Size) -> List<Link> {
  copy drawn.filter(((a, b, _)) => a != b).first_items(count)
}

fn atlas_of(roads: [Link]) -> Atlas {
  var atlas = Atlas.new()
  for (a, b, leagues) in roads { atlas.add_road(Road { from: "t{a}", to: "t{b}", leagues }) }
  atlas
}

fn Atlas.place_of(self, town: Int) -> Place { @town("t{town}") else panic("no town") }

// The distances between towns by Floyd and Warshall's method, which knows nothing of milestones.
fn plain_distances(roads: [Link]) -> List<List<Int>> {
  var best = List.filled_by(town_count, a => List.filled_by(town_count, b => 999 * (a - b).abs()))
  for (a, b, leagues) in roads {
    best[a][b] = min(best[a][b], leagues)
    best[b][a] = best[a][b]
  }

  for via in 0..town_count {
    for a in 0..town_count {
      for b in 0..town_count { best[a][b] = min(best[a][b], best[a][via] + best[via][b]) }
    }
  }

  best
}

test "walking from town to town takes a step for each league of the shortest way" (
  more: List<Link>,
) {
  roads = chain + first_usable(more, 6)
  atlas = atlas_of(roads)
  for a, row in plain_distances(roads) {
    for b, expected in row {
      var place = atlas.place_of(a), steps = 0
      goal = atlas.place_of(b)
      expect atlas.leagues_between(place, goal) == expected
      while place != goal {
        place = atlas.step_toward(place, goal)
        steps += 1
      }

      expect steps == expected
    }
  }
}

test "a way around the shunned towns is the shortest that passes none, if there is one" (
  more: List<Link>,
  shunned: List<Town>,
) {
  roads = chain + first_usable(more, 6)
  atlas = atlas_of(roads)
  towns = List.filled_by(town_count, a => atlas.place_of(a))
  places = shunned.map(a => towns[a])
  for a in 0..town_count {
    for b in 0..town_count {
      closed = shunned.filter(town => town != a and town != b)
      open_roads = roads.filter(((from, to, _)) => not closed.has(from) and not closed.has(to))
      expected = plain_distances(open_roads)[a][b]
      if expected >= 999 {
        expect atlas.step_toward(towns[a], towns[b], places)
          == atlas.step_toward(towns[a], towns[b])
        continue
      }

      var place = towns[a]
      for _ in 0..expected {
        place = atlas.step_toward(place, towns[b], places)
        expect place == towns[b] or not places.has(place)
      }

      expect place == towns[b]
    }
  }
}

test "stopping the search early changes no step, even between ways that tie" (
  more: List<Link>,
  shunned: List<Town>,
) {
  atlas = atlas_of(diamond + first_usable(more, 4))
  closed = shunned.map(a => atlas.place_of(a))
  places = List.filled_by(atlas.place_count(), i => Place(i))
  for from in places {
    for goal in places.filter(place => place != from) {
      var leagues = atlas.leagues_to(goal, closed.filter(place => place != from))
      if leagues[Int(from)] is none { leagues = atlas.leagues_to(goal) }
      open_ways = atlas.spots[Int(from)].neighbors.filter(next => leagues[Int(next)] is not none)
      expect open_ways.min_by(next => leagues[Int(next)] else panic("it's open"))
        == atlas.step_toward(from, goal, closed)
    }
  }
}
