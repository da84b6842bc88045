// The game's own clock, which stands still while the game is paused or the relay is down.

// A number of turns, or the time when that many have passed. A turn is twenty minutes.
pub type Turns = Size

pub const turns_per_hour = 3
const first_hour = 6

// Columns join while the game is mustering. Orders can be given while it's running or paused.
pub type Phase = mustering | running | paused | over

pub fn show(time: Turns) -> Text {
  hours = first_hour + time / turns_per_hour
  minutes = time % turns_per_hour * 60 / turns_per_hour
  "Day {1 + hours / 24} {(hours % 24).zero_pad(2)}:{minutes.zero_pad(2)}"
}

expect show(0) == "Day 1 06:00"
expect show(53) == "Day 1 23:40"
expect show(55) == "Day 2 00:20"
