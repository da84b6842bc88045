// Why a request was refused. The client gets "ERR", its code and its message.
pub table Refusal | message: Str {
  unknown         | "there's no such command, as `help` shows"
  usage           | "that isn't how the command goes, as `help` shows"
  bad_name        | "a name is 1 to 20 letters, digits and hyphens"
  taken           | "another player has that name"
  reserved        | "that name is reserved"
  full            | "every seat is taken"
  wrong_key       | "that isn't the right key"
  try_later       | "too many wrong keys, so wait a little"
  signed_in       | "you're already signed in"
  not_referee     | "only the referee can do that"
  begun           | "the game has begun"
  over            | "the game is over"
  signed_out      | "the referee has dismissed you, or changed your key"
  running         | "the clock is already running"
  not_running     | "the clock isn't running"
  not_paused      | "the game has to be started and then paused"
  no_such_company | "there's no such company, as `map` shows"
  no_such_town    | "there's no such town, as `map` shows"
  not_player      | "only a player who has signed in can do that"
  not_begun       | "the game hasn't begun"
  already_there   | "your column is already there"
  quota           | "you've done that as often as one game allows"
  bad_words       | "a message is 1 to 500 bytes of UTF-8, with no control characters"
  not_in_town     | "you can only talk in a town, so send a rider"
  no_such_player  | "there's no such player, as `who` shows"
  to_yourself     | "you can't send a rider to yourself"
  no_rider        | "no rider of theirs is waiting for your answer"
  not_over        | "the replay has to wait until the game is over"
}

pub fn Refusal.code(self) -> Str {
  if self is :reserved { Refusal.taken.name } else { @name }
}
