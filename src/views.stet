// The requests that only read.
import ./atlas { Atlas }
import ./protocol { Query }
import ./seats { Seat }
import ./state { State }

pub fn answer(state: State, _seat: Seat, query: Query) -> List<Text> {
  match query {
    :map => map(state.atlas)
    :who => who(state)
  }
}

fn who(state: State) -> List<Text> {
  state.atlas.homes.map((company, _) => {
    members = state.players().filter(player => state.column(player).company == company)
    "{company}: {if members.is_empty() { "nobody" } else { members.join(", ") }}"
  })
}

fn map(atlas: Atlas) -> List<Text> {
  var lines = copy atlas.sketch
  for road in atlas.roads {
    lines.push("{road.from} to {road.to}: {road.leagues.with_noun("league", "leagues")}")
  }

  for company, home in atlas.homes {
    lines.push("The {company} company starts at {atlas.name_of(home)}.")
  }

  lines
}
