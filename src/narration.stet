// Puts events into words. It sees only the event, so it can't tell a witness more than they saw.
import ./chronicle { Entry, Event }
import ./game_time

pub fn entry_line(entry: Entry) -> Text { "{game_time.show(entry.at)}  {event_text(entry.event)}" }

fn event_text(event: Event) -> Text {
  match event {
    :joined(player) => "{player} joins the expedition."
    :phase_changed(:mustering) => "The companies are mustering."
    :phase_changed(:running) => "The clock is running."
    :phase_changed(:paused) => "The clock is stopped."
    :phase_changed(:over) => "The game is over."
  }
}
