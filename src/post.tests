import ./orders
import ./playing { Game }

// Ann is at Alby. Bob is at Cove, four leagues away, and she knows it.
fn apart() -> Game { Game(["ann blue", "bob red"]) }

// Plays turns until the player witnesses something with this word in it, and returns that.
fn next_event(edit game: Game, player: Str, word: Str) -> Text? {
  for _ in 0..200 {
    game.wait(1)
    if game.events(player).first_where(line => line.contains(word)) is some(line) { return line }
  }

  none
}

test "a rider covers a league a turn, and only the recipient learns of the delivery" {
  var game = apart()
  game.order("ann", ["send bob Shall we talk?"])
  expect game.events("ann") == ["06:00  ann sends a rider to bob: Shall we talk?"]
  expect next_event(edit game, "bob", "rider")
    == "07:20  A rider brings bob a dispatch from ann, who was at Alby on Day 1 06:00, halted: Shall we talk?"
  expect next_event(edit game, "ann", "") is none
  expect game.events("bob") == []
}

test "a dispatch to someone close by still takes a turn, even if they leave just then" {
  var game = Game(["ann blue", "bob blue"])
  game.order("bob", ["sneak Down"])
  game.wait(2)
  game.order("ann", ["send bob take care"])
  expect not game.events("bob").any(line => line.contains("take care"))
  expect next_event(edit game, "bob", "take care")?.starts_with("07:00") == true
}

test "a rider goes to the last known position, and follows the word at its inn" {
  var game = apart()
  game.order("bob", ["march Down"])
  game.wait(9)
  game.order("ann", ["send bob hello"])

  // Down is three leagues from Alby, but the rider goes seven, by way of Cove.
  expect next_event(edit game, "bob", "hello")?.starts_with("11:20") == true
  expect game.towns_passed("ann", 1) == ["Alby", "Bury", "Cove", "Down"]
}

test "a rider overtakes a column on the road, or meets it head on" {
  for (goal, time) in [("Edge", "07:40"), ("Alby", "07:20")] {
    var game = apart()
    game.order("bob", ["march {goal}"])
    game.order("ann", ["send bob hello"])
    expect next_event(edit game, "bob", "hello")?.starts_with(time) == true
  }
}

test "a dispatch can be sent from the road, and its heading guides the reply" {
  var game = apart()
  game.order("ann", ["sneak Down"])
  game.wait(6)
  game.order("ann", ["halt", "send bob here I am"])
  _ = next_event(edit game, "bob", "here I am")
  game.order("bob", ["send ann so I see"])
  expect next_event(edit game, "ann", "so I see") is not none
  expect game.towns_passed("bob", 1) == ["Cove", "Down"]
}

test "a refused dispatch is told why" {
  var game = apart()
  expect game.request("ann", "send cy hello") == "no_such_player"
  expect game.request("ann", "send ann hello") == "to_yourself"
  expect game.request("ann", "send bob") == "bad_words"
  for _ in 0..orders.max_dispatches { game.order("ann", ["send bob hello"]) }
  expect game.request("ann", "send bob hello") == "quota"
}

test "a rider who loses the trail waits two hours, and comes back with news from the road" {
  var game = Game(["ann blue", "bob red", "rex red"])
  game.order("bob", ["sneak Edge"])
  game.order("rex", ["march Bury"])
  game.wait(9)
  game.order("ann", ["send bob hello"])
  _ = game.events("ann")
  expect next_event(edit game, "ann", "hello")
    == "13:40  A rider who couldn't find bob brings back ann's dispatch: hello"
  expect game.request("ann", "look").ends_with("rex (red) was at Bury on Day 1 13:20, halted.")
  expect game.request("ann", "riders")
    == "ann to bob, sent on Day 1 09:00: returned at Alby on Day 1 13:40"
}

test "a returning rider chases the sender, and waits for good if that trail is cold too" {
  for (order, is_returned) in [("march Down", true), ("sneak Down", false)] {
    var game = apart()
    game.order("bob", ["sneak Edge"])
    game.wait(9)
    game.order("ann", ["send bob hello", "halt", order])
    _ = game.events("ann")
    expect (next_event(edit game, "ann", "hello") is not none) == is_returned
    if is_returned { continue }

    expect game.request("referee", "riders").ends_with("still on the road, at Alby")
    game.order("ann", ["march Alby"])
    expect next_event(edit game, "ann", "brings back") is not none
  }
}

test "a rider who has given up still delivers on meeting the recipient" {
  var game = apart()
  game.order("bob", ["sneak Edge"])
  game.wait(9)
  game.order("ann", ["send bob hello", "sneak Down"])
  game.wait(30)
  game.order("bob", ["sneak Alby"])
  expect next_event(edit game, "bob", "hello") is not none
}

test "a sender can't tell a delivered dispatch from one that's on the road" {
  var game = apart()
  game.order("ann", ["send bob hello"])
  before = game.request("ann", "riders")
  game.wait(10)
  expect game.dispatch("ann", 1).stage == :delivered
  expect game.request("ann", "riders") == before and before.ends_with("no word; due on Day 1 07:20")
}

// Ann is at Alby and Bob is at Cove. A third column has marched to Bury, between them, and is on
// patrol there, which Ann doesn't know.
fn with_patrol_at_bury(patroller: Str) -> Game {
  var game = Game(["ann blue", "bob blue", patroller])
  (name, _) = patroller.cut(' ')
  game.order("bob", ["march Cove"])
  game.order(name, ["sneak Bury"])
  game.wait(12)
  game.order(name, ["patrol"])
  for player in game.state.players() { _ = game.events(player) }
  game
}

test "a rival's patrol captures a dispatch, and neither sender nor recipient is told" {
  var game = with_patrol_at_bury("rex red")
  game.order("ann", ["send bob attack at dawn"])
  _ = game.events("ann")
  expect next_event(edit game, "rex", "dawn")
    == "10:40  rex's patrol captures a dispatch to bob from ann, who was at Alby on Day 1 10:00, halted: attack at dawn"
  expect game.request("rex", "look").contains("ann (blue) was at Alby on Day 1 10:00")
  expect next_event(edit game, "bob", "") is none and game.events("ann") == []
  expect game.request("ann", "riders").ends_with("no word; due on Day 1 10:20")
}

test "a friend's patrol lets a rider by, and so does a rival who isn't patrolling" {
  for (patroller, order) in [("cy blue", "patrol"), ("cy red", "halt")] {
    var game = with_patrol_at_bury(patroller)
    game.order("cy", [order])
    game.order("ann", ["send bob hello"])
    expect next_event(edit game, "bob", "hello") is not none and game.events("cy").size == 1
  }
}

test "a rider goes around a patrol once the sender has seen it" {
  var game = with_patrol_at_bury("rex red")
  game.order("ann", ["march Bury"])
  game.wait(6)

  // In the patrol's own town, a rider can still set out.
  game.order("ann", ["send bob first", "march Alby"])
  expect next_event(edit game, "bob", "first") is not none
  game.wait(6)
  game.order("ann", ["send bob second"])
  expect next_event(edit game, "bob", "second") is not none
  expect game.towns_passed("ann", 2) == ["Alby", "Down", "Cove"]
}

test "a rider who has no way around a known patrol tries it anyway" {
  var game = Game(["ann blue", "bob green", "rex red"], """
    road A B 2
    road B C 2
    company blue A
    company red B
    company green C
    """)
  game.order("rex", ["patrol", "send ann none shall pass"])
  game.wait(2)
  game.order("ann", ["send bob hello", "send rex we shall see"])
  game.wait(2)
  expect game.dispatch("ann", 1).stage == :captured("rex")
  expect game.dispatch("ann", 2).stage == :delivered
}

test "of two patrols in one town, the first by name captures, whichever came first" {
  var game = Game(["ann blue", "cy green", "sal red", "rex red"], """
    road A B 2
    road B C 2
    company blue A
    company red B
    company green C
    """)
  for player in ["sal", "rex"] { game.order(player, ["patrol"]) }
  game.order("ann", ["send cy Hello"])
  for player in game.state.players() { _ = game.events(player) }
  game.play_until("08:00")
  expect game.events("rex") == [
    "06:40  rex's patrol captures a dispatch to cy from ann, who was at A on Day 1 06:00, halted: Hello",
  ]
  for other in ["ann", "cy", "sal"] { expect game.events(other) == [] }
}

test "a rider who gets ahead of a column by going around a patrol waits until it's due" {
  var game = Game(["ann blue", "bob blue", "rex red"], """
    road A B 1
    road B C 8
    road A C 10
    company blue A
    company red B
    """)
  game.order("rex", ["patrol", "send ann none shall pass"])
  game.order("bob", ["march C"])
  game.wait(3)
  game.order("ann", ["send bob hello"])
  expect next_event(edit game, "bob", "hello")?.starts_with("15:20") == true
  expect game.towns_passed("ann", 1) == ["A", "C"]
}

test "a rider who gives up just as the sender marches by doesn't ride off with the dispatch" {
  var game = apart()
  game.order("bob", ["sneak Down"])
  game.wait(6)
  game.order("ann", ["march Edge"])
  game.wait(3)
  game.order("ann", ["send bob hello"])

  // Ann is at Cove from 12:00 until 13:00, and the rider who is waiting there gives up at 12:20.
  game.wait(30)
  expect game.request("ann", "riders").ends_with("returned at Cove on Day 1 12:20")
}
