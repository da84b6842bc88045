// The requests that only read.
import ./atlas { Atlas }
import ./column { Column }
import ./dispatch { Dispatch, Letter, Times }
import ./game_time { Phase, Turns }
import ./help
import ./narration
import ./news { Sighting }
import ./protocol { Query }
import ./refusal { Refusal }
import ./seats { Seat }
import ./state { DispatchId, State }
import ./words { Name }

pub fn show(state: State, seat: Seat, query: Query) -> List<Text> {
  // `look` and `riders` show a player nothing of what's happening elsewhere.
  claim if succeeds and seat is :player(name, _) {
    every line in result {
      match query {
        :look => line == heading(state.now, state.phase) or is_known_to(state, name, line)
        :riders => is_about_own_dispatch(state, name, line)
        :help | :map | :who => true
      }
    }
  }

  seat.check_held(state)
  match query {
    :help => help.lines()
    :map => map(state.atlas)
    :who => who(state)
    :look => match seat {
      :visitor => fail Refusal.not_player
      :player(name, _) => [heading(state.now, state.phase)] + look_as_player(state, name)
      :referee => [heading(state.now, state.phase)] + look_as_referee(state)
    }
    :riders => match seat {
      :visitor => fail Refusal.not_player
      :player(name, _) => riders_of(state, name)
      :referee => riders_still_out(state)
    }
  }
}

fn heading(now: Turns, phase: Phase) -> Text {
  "{game_time.show(now)}. {narration.phase_text(phase)}"
}

// The line is about the player's own column, one that's in the same place, or the player's news.
spec fn is_known_to(state: State, player: Name, line: Text) -> Bool {
  state.columns.row(player) is some(column)
    and (line == own_line(state.atlas, column) or any other: Name {
      state.columns.row(other) is some(theirs)
        and if theirs.place == column.place {
          line == here_line(state.atlas, other, theirs.sighting(state.now))
        } else {
          column.news.sightings.get(other) is some(it) and line == news_line(state.atlas, other, it)
        }
    })
}

fn look_as_player(state: State, player: Name) -> List<Text> {
  claim every line in result { is_known_to(state, player, line) }

  column = state.column(player)
  here = state.players_at(column.place)
  var lines: List<Text> = [own_line(state.atlas, column)]
  for other in here.filter(other => other != player) {
    lines.push(here_line(state.atlas, other, state.column(other).sighting(state.now)))
  }

  for other in state.players().filter(other => not here.has(other)) {
    sighting = column.news.about(other) else continue  // There's no news until the game begins.
    lines.push(news_line(state.atlas, other, sighting))
  }

  lines
}

fn own_line(atlas: Atlas, column: Column) -> Text { "You are {position_text(atlas, column)}." }

fn here_line(atlas: Atlas, other: Name, sighting: Sighting) -> Text {
  "{other} ({sighting.company}) is here, {narration.activity_text(atlas, sighting.activity)}."
}

fn news_line(atlas: Atlas, other: Name, sighting: Sighting) -> Text {
  "{other} ({sighting.company}) was {narration.sighting_text(atlas, sighting)}."
}

fn look_as_referee(state: State) -> List<Text> {
  state.players().map(player => {
    column = state.column(player)
    "{player} ({column.company}) is {position_text(state.atlas, column)}."
  })
}

// The line has only the clock, and the letter and times of one of the player's own dispatches,
// unless its rider came back.
spec fn is_about_own_dispatch(state: State, player: Name, line: Text) -> Bool {
  any id: DispatchId {
    id.0 == player
      and state.dispatches.row(id) is some(dispatch)
      and (line == no_word_line(dispatch.letter, dispatch.times, state.now)
        or (dispatch.stage is :back and line == fate_line(state.atlas, dispatch)))
  }
}

fn riders_of(state: State, player: Name) -> List<Text> {
  claim every line in result { is_about_own_dispatch(state, player, line) }

  state.dispatches.all().under(player).values().map(dispatch => {
    if dispatch.stage is :back {
      fate_line(state.atlas, dispatch)
    } else {
      no_word_line(dispatch.letter, dispatch.times, state.now)
    }
  })
}

fn riders_still_out(state: State) -> List<Text> {
  state.dispatches.all_by(it => it.still_out).map(row => row.read(it => fate_line(state.atlas, it)))
}

fn no_word_line(letter: Letter, times: Times?, now: Turns) -> Text {
  line = "{narration.address_text(letter)}: no word"
  Times { due, back_by } = times else return line
  match back_by {
    none => "{line}; due on {game_time.show(due)}"
    some(back) if now >= back => "{line}; overdue since {game_time.show(back)}"
    some(back) => "{line}; due on {game_time.show(due)}, and back by {game_time.show(back)}"
  }
}

fn fate_line(atlas: Atlas, dispatch: Dispatch) -> Text {
  "{narration.address_text(dispatch.letter)}: {narration.fate_text(atlas, dispatch)}"
}

fn position_text(atlas: Atlas, column: Column) -> Text {
  text = "at {atlas.name_of(column.place)}, {narration.stance_text(atlas, column.stance)}"
  :marching(goal, _) = column.stance else return text
  "{text}, with {atlas.leagues_between(column.place, goal).with_noun("league", "leagues")} to go"
}

fn who(state: State) -> List<Text> {
  state.atlas.homes.map((company, _) => {
    members = state.players().filter(player => state.column(player).company == company)
    "{company}: {if members.is_empty() { "nobody" } else { members.join(", ") }}"
  })
}

fn map(atlas: Atlas) -> List<Text> {
  var lines = copy atlas.sketch
  for road in atlas.roads {
    lines.push("{road.from} to {road.to}: {road.leagues.with_noun("league", "leagues")}")
  }

  for company, home in atlas.homes {
    lines.push("The {company} company starts at {atlas.name_of(home)}.")
  }

  lines
}
