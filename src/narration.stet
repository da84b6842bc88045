// Puts events into words. It sees only the event and the map, so it can't tell a witness more than
// they saw.
import ./atlas { Atlas }
import ./chronicle { Entry, Event, Move }
import ./column { Stance }
import ./dispatch { Dispatch, Letter }
import ./game_time { Phase }
import ./news { Activity, Sighting }

pub fn entry_line(atlas: Atlas, entry: Entry) -> Text {
  "{game_time.show(entry.at)}  {event_text(atlas, entry.event)}"
}

fn event_text(atlas: Atlas, event: Event) -> Text {
  match event {
    :joined(player, company) => "{player} joins the {company} company."
    :dismissed(player) => "{player} is dismissed."
    :phase_changed(phase) => phase_text(phase)
    :moved(move) => move_text(atlas, move)
    :said(player, town, words) => "{player} says, in {atlas.name_of(town)}: {words}"
    :left(player, Sighting { place, activity: :marching(goal), .. }) =>
      "{player} leaves {atlas.name_of(place)} for {atlas.name_of(goal)}."
    :left(player, sighting) => "{player} slips out of {atlas.name_of(sighting.place)}."
    :arrived(player, place, []) => "{player} reaches {atlas.name_of(place)}."
    :arrived(player, place, found) =>
      "{player} reaches {atlas.name_of(place)}, and finds {found.join(", ")}."
    :heard_at_inn(player, about, sighting) =>
      "{player} hears at the inn that {about} was {sighting_text(atlas, sighting)}."
    :delivered(letter) => "A rider brings {letter.to} a dispatch {letter_text(atlas, letter)}"
    :captured(letter, captor) =>
      "{captor}'s patrol captures a dispatch to {letter.to} {letter_text(atlas, letter)}"
    :returned(letter) =>
      "A rider who couldn't find {letter.to} brings back {letter.from}'s dispatch: {letter.words}"
    :rider_waits(asker, until) =>
      "{asker}'s rider will wait for an answer until {game_time.show(until)}."
    :rider_left_unanswered(asker) => "{asker}'s rider leaves with no answer."
    :rider_back(asker, _, sent, some(answer)) => "{asker}'s rider, sent on {game_time.show(sent)}, is back with an answer {letter_text(atlas, answer)}"
    :rider_back(asker, recipient, sent, none) =>
      "{asker}'s rider, sent on {game_time.show(sent)}, is back from {recipient} with no answer."
    :rider_captured(asker, captor, some(answer)) =>
      "{captor}'s patrol captures an answer to {asker} {letter_text(atlas, answer)}"
    :rider_captured(asker, captor, none) =>
      "{captor}'s patrol captures {asker}'s rider, who carries nothing."
  }
}

// This leaves out the move's beliefs, which are for the replay.
fn move_text(atlas: Atlas, move: Move) -> Text {
  match move.deed {
    :ordered(stance) =>
      "{move.player}, at {atlas.name_of(move.place)}, is now {stance_text(atlas, stance)}."
    :sent(to, words) => "{move.player} sends a rider to {to}: {words}"
    :asked(to, words) => "{move.player} sends a rider to {to}, to wait for an answer: {words}"
    :answered(to, words) => "{move.player} answers {to}: {words}"
    :noted(words) => "{move.player} notes: {words}"
  }
}

fn letter_text(atlas: Atlas, letter: Letter) -> Text {
  "from {letter.from}, who was {sighting_text(atlas, letter.heading)}: {letter.words}"
}

pub table phase_text(phase: Phase) -> Str {
  :mustering => "The companies are mustering."
  :running   => "The clock is running."
  :paused    => "The clock is stopped."
  :over      => "The game is over."
}

pub fn stance_text(atlas: Atlas, stance: Stance) -> Text {
  match stance {
    :halted => "halted"
    :patrolling => "on patrol"
    :marching(goal, false) => "marching for {atlas.name_of(goal)}"
    :marching(goal, true) => "sneaking to {atlas.name_of(goal)}"
  }
}

pub fn sighting_text(atlas: Atlas, sighting: Sighting) -> Text {
  activity = activity_text(atlas, sighting.activity)
  "at {atlas.name_of(sighting.place)} on {game_time.show(sighting.at)}, {activity}"
}

pub fn activity_text(atlas: Atlas, activity: Activity) -> Text {
  match activity {
    :halted => "halted"
    :patrolling => "on patrol"
    :marching(goal) => "marching for {atlas.name_of(goal)}"
    :sneaking => "on the move"
  }
}

pub fn fate_text(atlas: Atlas, dispatch: Dispatch) -> Text {
  place = atlas.name_of(dispatch.place())
  when = game_time.show(dispatch.as_of)
  delivery = match dispatch.errand {
    none => ""
    some(it) => "delivered at {atlas.name_of(it.place)} on {game_time.show(it.since)}; rider "
  }

  match dispatch.stage {
    :outbound | :given_up => "still on the road, at {place}"
    :waiting | :homeward => "{delivery}still out, at {place}"
    :delivered => "delivered at {place} on {when}"
    :back if dispatch.errand is none => "returned at {place} on {when}"
    :back => "{delivery}back on {when}"
    :captured(captor) => "{delivery}captured by {captor} at {place} on {when}"
  }
}

pub fn address_text(letter: Letter) -> Text {
  "{letter.from} to {letter.to}, sent on {game_time.show(letter.heading.at)}"
}
