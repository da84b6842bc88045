// What everyone may see.
import ./atlas { Atlas }

pub fn map(atlas: Atlas) -> List<Text> {
  var lines = copy atlas.sketch
  for road in atlas.roads {
    lines.push("{road.from} to {road.to}: {road.leagues.with_noun("league", "leagues")}")
  }

  for company, home in atlas.homes {
    lines.push("The {company} company starts at {atlas.name_of(home)}.")
  }

  lines
}
