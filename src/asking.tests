// Asks and answers, on the built-in map. Ann and Bob are at Westmark, and Rex and Sal at Eastgate.
import ./orders
import ./playing { Game, new_game }

// Ann asks Rex at 06:00.
fn parley() -> Game {
  var game = new_game()
  game.order("ann", ["ask rex Parley?"])
  expect game.events("ann") == ["06:00  ann sends a rider to rex, to wait for an answer: Parley?"]
  game
}

// The unread events that have to do with riders.
fn Game.post(edit self, player: Str) -> List<Text> {
  @events(player).filter(line => ["rider", "dispatch", "answer"].any(it => line.contains(it)))
}

// What `riders` may say of that ask.
const parley_sent = "ann to rex, sent on Day 1 06:00"

pub const parley_due =
  "ann to rex, sent on Day 1 06:00: no word; due on Day 1 10:00, and back by Day 1 17:40"

pub const parley_overdue = "ann to rex, sent on Day 1 06:00: no word; overdue since Day 1 17:40"
pub const parley_delivered = "ann to rex, sent on Day 1 06:00: delivered at Eastgate on Day 1 10:00"

test "only the recipient is told that the rider will wait" {
  var game = parley()
  game.play_until("13:40")
  expect game.events("rex") == [
    "10:00  A rider brings rex a dispatch from ann, who was at Westmark on Day 1 06:00, halted: Parley?",
    "10:00  ann's rider will wait for an answer until Day 1 14:00.",
  ]
  for other in ["ann", "bob", "sal"] { expect game.events(other) == [] }
  expect game.request("ann", "riders") == parley_due
  expect game.request("referee", "riders") == "{parley_delivered}; rider still out, at Eastgate"
}

test "a waiting rider goes with the column, even in the turn of delivery and past a patrol" {
  var game = new_game()
  game.order("bob", ["march Kingsbridge"])
  game.order("rex", ["march Kingsbridge"])
  game.play_until("08:20")
  game.order("ann", ["ask bob Where to?"])
  delivery = "ann to bob, sent on Day 1 08:20: delivered at milestone 2 from Westmark to Ashford on Day 1 09:00"
  game.play_until("09:00")
  expect game.request("referee", "riders") == "{delivery}; rider still out, at Ashford"

  // A new order holds Bob back, so that Rex is on patrol before he gets there.
  game.play_until("11:20")
  game.order("bob", ["march Kingsbridge"])
  game.play_until("12:00")
  game.order("rex", ["patrol"])
  game.play_until("12:40")
  expect game.request("referee", "riders") == "{delivery}; rider still out, at Kingsbridge"
  expect game.post("rex") == []
}

test "an ask that's never delivered is returned like any dispatch" {
  var game = parley()
  game.order("rex", ["sneak Saltby"])
  game.play_until("20:00")
  expect game.events("ann")
    == ["16:00  A rider who couldn't find rex brings back ann's dispatch: Parley?"]
  expect game.request("ann", "riders") == "{parley_sent}: returned at Westmark on Day 1 16:00"
  expect game.request("referee", "riders") == ""
}

test "an ask on its way out is captured like any dispatch" {
  var game = new_game()
  game.order("sal", ["march Thornbury"])
  game.play_until("09:00")
  game.order("sal", ["patrol"])
  game.order("ann", ["ask rex Parley?"])
  game.play_until("20:00")
  expect game.post("sal") == [
    "12:00  sal's patrol captures a dispatch to rex from ann, who was at Westmark on Day 1 09:00, halted: Parley?",
  ]
  expect game.post("rex") == [] and game.request("referee", "riders") == ""
}

test "asks and answers have a dispatch's refusals" {
  command = each("ask", "answer")
  expect Game.mustering(["ann blue", "bob blue"]).request("ann", "{command} bob hello")
    == "not_begun"
  var game = new_game()
  for (rest, refusal) in [
    ("cy hello", "no_such_player"),
    ("ann hello", "to_yourself"),
    ("b*b hello", "bad_name"),
    ("bob", "bad_words"),
  ] {
    expect game.request("ann", "{command} {rest}") == refusal
  }

  game.order("referee", ["end"])
  expect game.request("ann", "{command} bob hello") == "over"
}

test "asks and dispatches share a quota, and an answer needs none" {
  var game = new_game()
  for _ in 0..orders.max_dispatches { game.order("bob", ["send ann hello"]) }
  for _ in 1..orders.max_dispatches { game.order("ann", ["send bob hello"]) }
  game.order("ann", ["ask bob Last?"])
  for command in ["ask", "send"] { expect game.request("ann", "{command} bob More?") == "quota" }

  game.play_until("06:20")
  _ = game.events("ann")
  game.order("bob", ["answer ann Yes"])
  game.play_until("07:00")
  expect game.events("ann") == [
    "07:00  ann's rider, sent on Day 1 06:00, is back with an answer from bob, who was at Westmark on Day 1 06:20, halted: Yes",
  ]
  bob = game.state.column("bob")
  expect bob.orders_given == 0 and bob.remarks_made == 0
}

test "an unanswered rider leaves at the deadline, and brings back news" {
  var game = parley()
  game.play_until("13:40")
  _ = game.events("rex")
  game.play_until("17:20")
  expect game.events("rex") == ["14:00  ann's rider leaves with no answer."]
  expect game.request("ann", "riders") == parley_due

  game.play_until("20:00")
  expect game.events("ann")
    == ["17:40  ann's rider, sent on Day 1 06:00, is back from rex with no answer."]
  expect game.request("ann", "look").contains("sal (red) was at Eastgate on Day 1 14:00, halted.")
  expect game.request("ann", "riders") == "{parley_delivered}; rider back on Day 1 17:40"
  expect game.request("referee", "riders") == ""
  for other in ["bob", "rex", "sal"] { expect game.events(other) == [] }
}

test "a waiting rider reports to nobody, even in the asker's own town" {
  var game = new_game()
  game.order("ann", ["ask bob Well?"])
  _ = game.events("ann")
  game.play_until("10:00")
  expect game.events("ann") == []
  expect game.request("ann", "riders")
    .ends_with("no word; due on Day 1 06:20, and back by Day 1 10:20")
  game.play_until("10:20")
  expect game.events("bob").last() == "10:20  ann's rider leaves with no answer."
  expect game.events("ann")
    == ["10:20  ann's rider, sent on Day 1 06:00, is back from bob with no answer."]
}

test "a waiting rider is told none of the recipient's news" {
  var game = parley()
  game.order("sal", ["sneak Saltby"])
  game.play_until("10:00")
  game.order("sal", ["send rex I'm at Saltby"])
  game.play_until("17:40")
  expect game.dispatch("ann", 1).stage is :back and game.dispatch("ann", 1).was_delivered()
  expect game.request("rex", "look").contains("sal (red) was at Saltby")
  expect game.request("ann", "look").contains("sal (red) was at Eastgate on Day 1 06:00, halted.")
}

// Sal patrols Thornbury from 09:20, which is just after Ann's rider has passed.
fn parley_with_patrol() -> Game {
  var game = parley()
  game.order("sal", ["march Thornbury"])
  game.play_until("09:20")
  game.order("sal", ["patrol"])
  game
}

test "a patrol that captures an unanswered rider learns nothing, and nobody else is told" {
  var game = parley_with_patrol()
  news = game.view("sal", :look)[1..].join("\n")
  game.play_until("14:00")
  for player in ["rex", "sal"] { _ = game.events(player) }
  game.play_until("20:00")
  expect game.events("sal") == ["14:40  sal's patrol captures ann's rider, who carries nothing."]
  expect game.view("sal", :look)[1..].join("\n") == news
  for other in ["ann", "bob", "rex"] { expect game.events(other) == [] }
  expect game.request("ann", "riders") == parley_overdue
}

test "a homeward rider never delivers again, and even the recipient's patrol can capture it" {
  for is_on_patrol in [false, true] {
    var game = Game(["ann blue", "rex red"], """
      road A B 6
      road A C 6
      road B C 1
      road C D 1
      company blue A
      company red B
      """)

    // The rider leaves Rex at 12:00, hears at A that Ann has gone to D, and finds him again at C.
    game.order("ann", ["ask rex Parley?", "march D"])
    game.play_until("12:00")
    game.order("rex", ["march C"])
    game.play_until("13:00")
    if is_on_patrol { game.order("rex", ["patrol"]) }
    for player in ["ann", "rex"] { _ = game.events(player) }
    game.play_until("20:00")
    expect (game.post("ann"), game.post("rex"))
      == if is_on_patrol {
        ([], ["15:40  rex's patrol captures ann's rider, who carries nothing."])
      } else {
        (["16:00  ann's rider, sent on Day 1 06:00, is back from rex with no answer."], [])
      }
  }
}

// ## Answers

const agreed = "from rex, who was at Eastgate on Day 1 10:40, halted: Agreed"

// Rex answers at 10:40, and nobody has any unread event.
fn Game.agree(edit self) {
  @play_until("10:40")
  for player in @state.players() { _ = @events(player) }
  @order("rex", ["answer ann Agreed"])
  expect @events("rex") == ["10:40  rex answers ann: Agreed"]
}

test "the rider brings an answer back to the asker alone" {
  var game = parley()
  game.play_until("09:40")
  expect game.request("rex", "answer ann Early") == "no_rider"
  game.play_until("10:00")
  for (player, asker) in [("sal", "ann"), ("sal", "bob"), ("rex", "bob"), ("ann", "rex")] {
    expect game.request(player, "answer {asker} Hello") == "no_rider"
  }

  game.agree()
  game.play_until("14:20")
  expect game.request("ann", "riders") == parley_due
  game.play_until("14:40")
  expect game.events("ann")
    == ["14:40  ann's rider, sent on Day 1 06:00, is back with an answer {agreed}"]
  for other in ["bob", "rex", "sal"] { expect game.events(other) == [] }
  expect game.request("ann", "look").contains("sal (red) was at Eastgate on Day 1 11:00, halted.")
  expect game.request("ann", "riders") == "{parley_delivered}; rider back on Day 1 14:40"
  expect game.request("rex", "riders") == ""
}

test "an answer is taken until the clock shows the deadline" {
  var game = parley()
  game.play_until("13:40")
  var late = copy game
  late.play_until("14:00")
  expect late.request("rex", "answer ann Late") == "no_rider"

  game.order("rex", ["answer ann Just"])
  game.play_until("20:00")
  expect game.events("rex").last() == "13:40  rex answers ann: Just"
  expect game.events("ann") == [
    "17:40  ann's rider, sent on Day 1 06:00, is back with an answer from rex, who was at Eastgate on Day 1 13:40, halted: Just",
  ]
}

test "a rider rests after delivering, and sets out from where the marching column then is" {
  for (answered, back, heading) in [
    ("09:00", "10:20", "Ashford on Day 1 09:00, marching for Kingsbridge"),
    ("09:20", "10:20", "Ashford on Day 1 09:20, marching for Kingsbridge"),
    (
      "10:00",
      "11:20",
      "milestone 1 from Ashford to Kingsbridge on Day 1 10:00, marching for Kingsbridge",
    ),
    ("12:00", "14:00", "Kingsbridge on Day 1 12:00, halted"),
  ] {
    var game = new_game()
    game.order("bob", ["march Kingsbridge"])
    game.play_until("08:20")
    game.order("ann", ["ask bob Where to?"])
    game.play_until(answered)
    game.order("bob", ["answer ann East"])
    game.play_until("20:00")
    expect game.events("ann").last()
      == "{back}  ann's rider, sent on Day 1 08:20, is back with an answer from bob, who was at {heading}: East"
    expect game.events("bob").has("12:00  bob reaches Kingsbridge.")
  }
}

test "a captor reads the answer and its heading, but not the question" {
  var game = parley_with_patrol()
  game.agree()
  game.play_until("20:00")
  expect game.events("sal") == ["11:40  sal's patrol captures an answer to ann {agreed}"]
  for other in ["ann", "bob", "rex"] { expect game.events(other) == [] }
  expect game.view("sal", :look)[2..] == [
    "ann (blue) was at Westmark on Day 1 06:00, halted.",
    "bob (blue) was at Westmark on Day 1 06:00, halted.",
    "rex (red) was at Eastgate on Day 1 10:40, halted.",
  ]
  expect game.request("ann", "riders") == parley_overdue

  game.order("referee", ["end"])
  expect game.request("ann", "replay ann").lines().last_items(3).join("\n") == """
    ann's dispatches: 1 delivered, 0 captured, 0 returned, 0 still on the road
        {parley_delivered}; rider captured by sal at Thornbury on Day 1 11:40
            by way of Westmark, Ashford, Kingsbridge, Thornbury, Eastgate, Thornbury
    """
}

test "a homeward rider follows the asker's word at the inn, or else waits for good" {
  for order in ["march", "sneak"] {
    var game = parley()
    game.order("ann", ["{order} Marlow"])
    game.agree()
    game.play_until("20:00")
    if order == "march" {
      expect game.events("ann")
        == ["16:00  ann's rider, sent on Day 1 06:00, is back with an answer {agreed}"]
      continue
    }

    line = "{parley_delivered}; rider still out, at Westmark"
    expect game.events("ann") == [] and game.request("referee", "riders") == line
    game.order("referee", ["end"])
    expect game.request("ann", "replay").contains("\n    {line}\n")
  }
}

test "an asker who comes back to where the trail ended gets the answer in the next turn" {
  var game = Game(["ann blue", "rex red"], playing.borderlands)
  game.order("ann", ["ask rex Parley?", "sneak Marlow"])
  game.agree()
  game.play_until("16:00")
  game.order("ann", ["march Westmark"])
  game.play_until("21:00")
  expect game.events("ann").last_items(2) == [
    "20:00  ann reaches Westmark.",
    "20:20  ann's rider, sent on Day 1 06:00, is back with an answer {agreed}",
  ]
}

test "of two ways that tie, a rider takes the road that the map lists first, out and home" {
  var game = Game(["ann blue", "rex red"], """
    road A C 2
    road A B 2
    road B D 2
    road C D 2
    company blue A
    company red D
    """)
  game.order("ann", ["ask rex Well?"])
  game.play_until("07:20")
  game.order("rex", ["answer ann Yes"])
  game.play_until("10:00")
  game.order("referee", ["end"])
  expect game.request("ann", "replay ann").lines().last_items(2) == [
    "    ann to rex, sent on Day 1 06:00: delivered at D on Day 1 07:20; rider back on Day 1 09:00",
    "        by way of A, C, D, B, A",
  ]
}

test "each answer takes one rider, in turn" {
  var game = new_game()
  game.order("ann", ["ask bob One?"])
  game.play_until("06:20")
  game.order("ann", ["ask bob Two?"])
  game.play_until("07:00")
  expect game.view("ann", :riders) == [
    "ann to bob, sent on Day 1 06:00: no word; due on Day 1 06:20, and back by Day 1 10:20",
    "ann to bob, sent on Day 1 06:20: no word; due on Day 1 06:40, and back by Day 1 10:40",
  ]
  _ = game.events("ann")
  game.order("bob", ["answer ann Yes", "answer ann No"])
  expect game.request("bob", "answer ann More") == "no_rider"
  game.play_until("07:20")
  from_bob = "is back with an answer from bob, who was at Westmark on Day 1 07:00, halted"
  expect game.events("ann") == [
    "07:20  ann's rider, sent on Day 1 06:00, {from_bob}: Yes",
    "07:20  ann's rider, sent on Day 1 06:20, {from_bob}: No",
  ]
}

test "an answer takes the rider who has waited longest, and then the first sent" {
  var game = Game(["ann blue", "bob red"])
  game.order("bob", ["march Down"])
  game.play_until("09:00")

  // The first rider goes round by Cove, while Bob's dispatch tells Ann where to send two more.
  game.order("ann", ["ask bob One?"])
  game.order("bob", ["send ann I'm at Down"])
  game.play_until("10:00")
  game.order("ann", ["ask bob Two?", "ask bob Three?"])
  game.play_until("11:20")
  game.order("bob", ["answer ann A", "answer ann B", "answer ann C"])
  expect [1, 2, 3].map(number => game.dispatch("ann", number).errand?.answer?.words else "")
    == ["C", "A", "B"]
}

test "asks and answers are moves in the replay, whose way includes the column's" {
  var game = Game(["ann blue", "bob red"])
  game.order("ann", ["ask bob Where to?"])
  game.order("bob", ["march Edge"])
  game.play_until("09:00")
  game.order("bob", ["answer ann Here"])
  game.play_until("12:00")
  game.order("referee", ["end"])
  replay = game.request("ann", "replay")
  for part in [
    "06:00  ann sends a rider to bob, to wait for an answer: Where to?\n    believed bob was at Cove",
    "09:00  bob answers ann: Here\n    believed ann was at Alby on Day 1 06:00, halted [still there]",
    "; rider back on Day 1 11:20\n        by way of Alby, Bury, Cove, Edge, Cove, Bury, Alby\n",
    "bob's dispatches: 0 delivered, 0 captured, 0 returned, 0 still on the road",
  ] {
    expect replay.contains(part)
  }
}
