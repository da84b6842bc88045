// The requests that only read.
import ./atlas { Atlas }
import ./column { Column }
import ./game_time
import ./help
import ./narration
import ./protocol { Query }
import ./refusal { Refusal }
import ./seats { Seat }
import ./state { State }
import ./words { Name }

pub fn answer(state: State, seat: Seat, query: Query) -> List<Text> {
  seat.check_held(state)
  match query {
    :help => help.lines()
    :map => map(state.atlas)
    :who => who(state)
    :look => match seat {
      :visitor => fail Refusal.not_player
      :player(name, _) => [heading(state)] + look_as_player(state, name)
      :referee => [heading(state)] + look_as_referee(state)
    }
    :riders => match seat {
      :visitor => fail Refusal.not_player
      :player(name, _) => riders_of(state, name)
      :referee => riders_on_the_road(state)
    }
  }
}

fn heading(state: State) -> Text {
  "{game_time.show(state.now)}. {narration.phase_text(state.phase)}"
}

fn look_as_player(state: State, player: Name) -> List<Text> {
  column = state.column(player)
  here = state.players_at(column.place)
  var lines: List<Text> = ["You are {position_text(state.atlas, column)}."]
  for other in here.filter(other => other != player) {
    activity =
      narration.activity_text(state.atlas, state.column(other).sighting(state.now).activity)
    lines.push("{title(state, other)} is here, {activity}.")
  }

  for other in state.players().filter(other => not here.has(other)) {
    sighting = column.news.about(other) else continue  // There's no news until the game begins.
    lines.push("{title(state, other)} was {narration.sighting_text(state.atlas, sighting)}.")
  }

  lines
}

fn look_as_referee(state: State) -> List<Text> {
  state.players().map(player => {
    "{title(state, player)} is {position_text(state.atlas, state.column(player))}."
  })
}

// A sender learns a dispatch's fate only if its rider comes back.
fn riders_of(state: State, player: Name) -> List<Text> {
  state.dispatches.all().under(player).values().map(dispatch => {
    fate = if dispatch.fate is :returned {
      narration.fate_text(state.atlas, dispatch)
    } else {
      "no word"
    }

    "{narration.address_text(dispatch.letter)}: {fate}"
  })
}

fn riders_on_the_road(state: State) -> List<Text> {
  state.dispatches.all_by(it => it.on_the_road).map(row => row.read(dispatch => {
    "{narration.address_text(dispatch.letter)}: {narration.fate_text(state.atlas, dispatch)}"
  }))
}

fn title(state: State, player: Name) -> Text { "{player} ({state.column(player).company})" }

fn position_text(atlas: Atlas, column: Column) -> Text {
  text = "at {atlas.name_of(column.place)}, {narration.stance_text(atlas, column.stance)}"
  :marching(goal, _) = column.stance else return text
  "{text}, with {atlas.leagues_between(column.place, goal).with_noun("league", "leagues")} to go"
}

fn who(state: State) -> List<Text> {
  state.atlas.homes.map((company, _) => {
    members = state.players().filter(player => state.column(player).company == company)
    "{company}: {if members.is_empty() { "nobody" } else { members.join(", ") }}"
  })
}

fn map(atlas: Atlas) -> List<Text> {
  var lines = copy atlas.sketch
  for road in atlas.roads {
    lines.push("{road.from} to {road.to}: {road.leagues.with_noun("league", "leagues")}")
  }

  for company, home in atlas.homes {
    lines.push("The {company} company starts at {atlas.name_of(home)}.")
  }

  lines
}
