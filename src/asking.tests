// Asks and answers, on the built-in map. Ann and Bob are at Westmark, and Rex and Sal at Eastgate.
import ./game_time
import ./orders
import ./playing { Game }

const borderlands: Str = embed "borderlands.map"

fn new_game() -> Game {
  Game(["ann blue", "bob blue", "rex red", "sal red"], borderlands)
}

// Ann asks Rex at 06:00.
fn parley() -> Game {
  var game = new_game()
  game.order("ann", ["ask rex Parley?"])
  expect game.events("ann") == ["06:00  ann sends a rider to rex, to wait for an answer: Parley?"]
  game
}

// Plays until the clock shows this time on Day 1.
fn Game.play_until(edit self, time: Str) {
  while game_time.show(@state.now) < "Day 1 {time}" { @wait(1) }
  expect game_time.show(@state.now) == "Day 1 {time}"
}

// The unread events that have to do with riders.
fn Game.post(edit self, player: Str) -> List<Text> {
  @events(player).filter(line => ["rider", "dispatch", "answer"].any(it => line.contains(it)))
}

const parley_sent = "ann to rex, sent on Day 1 06:00"
const parley_delivered = "ann to rex, sent on Day 1 06:00: delivered at Eastgate on Day 1 10:00"

test "only the recipient is told that the rider will wait" {
  var game = parley()
  game.play_until("13:40")
  expect game.events("rex") == [
    "10:00  A rider brings rex a dispatch from ann, who was at Westmark on Day 1 06:00, halted: Parley?",
    "10:00  ann's rider will wait for an answer until Day 1 14:00.",
  ]
  for other in ["ann", "bob", "sal"] { expect game.events(other) == [] }
  expect game.ask("ann", "riders") == "{parley_sent}: no word"
  expect game.ask("referee", "riders") == "{parley_delivered}; rider still out, at Eastgate"
}

test "a waiting rider goes with the column, even in the turn of delivery and past a patrol" {
  var game = new_game()
  game.order("bob", ["march Kingsbridge"])
  game.order("rex", ["march Kingsbridge"])
  game.play_until("08:20")
  game.order("ann", ["ask bob Where to?"])
  delivery = "ann to bob, sent on Day 1 08:20: delivered at milestone 2 from Westmark to Ashford on Day 1 09:00"
  game.play_until("09:00")
  expect game.ask("referee", "riders") == "{delivery}; rider still out, at Ashford"

  // A new order holds Bob back, so that Rex is on patrol before he gets there.
  game.play_until("11:20")
  game.order("bob", ["march Kingsbridge"])
  game.play_until("12:00")
  game.order("rex", ["patrol"])
  game.play_until("12:40")
  expect game.ask("referee", "riders") == "{delivery}; rider still out, at Kingsbridge"
  expect game.post("rex") == []
}

test "an ask that's never delivered is returned like any dispatch" {
  var game = parley()
  game.order("rex", ["sneak Saltby"])
  game.play_until("20:00")
  expect game.events("ann")
    == ["16:00  A rider who couldn't find rex brings back ann's dispatch: Parley?"]
  expect game.ask("ann", "riders") == "{parley_sent}: returned at Westmark on Day 1 16:00"
  expect game.ask("referee", "riders") == ""
}

test "an ask on its way out is captured like any dispatch" {
  var game = new_game()
  game.order("sal", ["march Thornbury"])
  game.play_until("09:00")
  game.order("sal", ["patrol"])
  game.order("ann", ["ask rex Parley?"])
  game.play_until("20:00")
  expect game.post("sal") == [
    "12:00  sal's patrol captures a dispatch to rex from ann, who was at Westmark on Day 1 09:00, halted: Parley?",
  ]
  expect game.post("rex") == [] and game.ask("referee", "riders") == ""
}

test "an ask has a dispatch's refusals" {
  expect Game.mustering(["ann blue", "bob blue"]).ask("ann", "ask bob hello") == "not_begun"
  var game = new_game()
  for (rest, refusal) in [
    ("cy hello", "no_such_player"),
    ("ann hello", "to_yourself"),
    ("b*b hello", "bad_name"),
    ("bob", "bad_words"),
  ] {
    expect game.ask("ann", "ask {rest}") == refusal
  }

  game.order("referee", ["end"])
  expect game.ask("ann", "ask bob hello") == "over"
}

test "asks and dispatches share a quota" {
  var game = new_game()
  for _ in 1..orders.max_dispatches { game.order("ann", ["send bob hello"]) }
  game.order("ann", ["ask bob Last?"])
  for command in ["ask", "send"] { expect game.ask("ann", "{command} bob More?") == "quota" }
}

test "an unanswered rider leaves at the deadline, and brings back news" {
  var game = parley()
  game.play_until("13:40")
  _ = game.events("rex")
  game.play_until("17:20")
  expect game.events("rex") == ["14:00  ann's rider leaves with no answer."]
  expect game.ask("ann", "riders") == "{parley_sent}: no word"

  game.play_until("20:00")
  expect game.events("ann")
    == ["17:40  ann's rider, sent on Day 1 06:00, is back from rex with no answer."]
  expect game.ask("ann", "look").contains("sal (red) was at Eastgate on Day 1 14:00, halted.")
  expect game.ask("ann", "riders") == "{parley_delivered}; rider back on Day 1 17:40"
  expect game.ask("referee", "riders") == ""
  for other in ["bob", "rex", "sal"] { expect game.events(other) == [] }
}

test "a waiting rider reports to nobody, even in the asker's own town" {
  var game = new_game()
  game.order("ann", ["ask bob Well?"])
  _ = game.events("ann")
  game.play_until("10:00")
  expect game.events("ann") == [] and game.ask("ann", "riders").ends_with("no word")
  game.play_until("10:20")
  expect game.events("bob").last() == "10:20  ann's rider leaves with no answer."
  expect game.events("ann")
    == ["10:20  ann's rider, sent on Day 1 06:00, is back from bob with no answer."]
}

test "a waiting rider is told none of the recipient's news" {
  var game = parley()
  game.order("sal", ["sneak Saltby"])
  game.play_until("10:00")
  game.order("sal", ["send rex I'm at Saltby"])
  game.play_until("17:40")
  expect game.dispatch("ann", 1).is_back()
  expect game.ask("rex", "look").contains("sal (red) was at Saltby")
  expect game.ask("ann", "look").contains("sal (red) was at Eastgate on Day 1 06:00, halted.")
}

// Sal patrols Thornbury from 09:20, which is just after Ann's rider has passed.
fn parley_with_patrol() -> Game {
  var game = parley()
  game.order("sal", ["march Thornbury"])
  game.play_until("09:20")
  game.order("sal", ["patrol"])
  game
}

test "a patrol that captures an unanswered rider learns nothing, and nobody else is told" {
  var game = parley_with_patrol()
  news = game.view("sal", :look)[1..].join("\n")
  game.play_until("14:00")
  for player in ["rex", "sal"] { _ = game.events(player) }
  game.play_until("20:00")
  expect game.events("sal") == ["14:40  sal's patrol captures ann's rider, who carries nothing."]
  expect game.view("sal", :look)[1..].join("\n") == news
  for other in ["ann", "bob", "rex"] { expect game.events(other) == [] }
  expect game.ask("ann", "riders") == "{parley_sent}: no word"
}

test "a homeward rider never delivers again, and even the recipient's patrol can capture it" {
  for is_on_patrol in [false, true] {
    var game = Game(["ann blue", "rex red"], """
      road A B 6
      road A C 6
      road B C 1
      road C D 1
      company blue A
      company red B
      """)

    // The rider leaves Rex at 12:00, hears at A that Ann has gone to D, and finds him again at C.
    game.order("ann", ["ask rex Parley?", "march D"])
    game.play_until("12:00")
    game.order("rex", ["march C"])
    game.play_until("13:00")
    if is_on_patrol { game.order("rex", ["patrol"]) }
    for player in ["ann", "rex"] { _ = game.events(player) }
    game.play_until("20:00")
    expect (game.post("ann"), game.post("rex"))
      == if is_on_patrol {
        ([], ["15:40  rex's patrol captures ann's rider, who carries nothing."])
      } else {
        (["16:00  ann's rider, sent on Day 1 06:00, is back from rex with no answer."], [])
      }
  }
}
