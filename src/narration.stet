// Puts events into words. It sees only the event and the map, so it can't tell a witness more than
// they saw.
import ./atlas { Atlas }
import ./chronicle { Entry, Event }
import ./column { Stance }
import ./game_time

pub fn entry_line(atlas: Atlas, entry: Entry) -> Text {
  "{game_time.show(entry.at)}  {event_text(atlas, entry.event)}"
}

fn event_text(atlas: Atlas, event: Event) -> Text {
  match event {
    :joined(player, company) => "{player} joins the {company} company."
    :phase_changed(:mustering) => "The companies are mustering."
    :phase_changed(:running) => "The clock is running."
    :phase_changed(:paused) => "The clock is stopped."
    :phase_changed(:over) => "The game is over."
    :ordered(player, place, stance) =>
      "{player}, at {atlas.name_of(place)}, is now {stance_text(atlas, stance)}."
    :said(player, town, words) => "{player} says, in {atlas.name_of(town)}: {words}"
    :left(player, place) => "{player} leaves {atlas.name_of(place)}."
    :arrived(player, place, []) => "{player} reaches {atlas.name_of(place)}."
    :arrived(player, place, found) =>
      "{player} reaches {atlas.name_of(place)}, and finds {found.join(", ")}."
  }
}

pub fn stance_text(atlas: Atlas, stance: Stance) -> Text {
  match stance {
    :halted => "halted"
    :marching(goal) => "marching for {atlas.name_of(goal)}"
  }
}
