import ./playing { Game }

test "a player sees who is here, and only old news of the rest" {
  var game = Game(["ann blue", "bob blue", "cy blue", "rex red"])
  game.order("bob", ["march Cove"])
  game.order("rex", ["march Edge"])
  game.wait(20)
  game.order("cy", ["sneak Down"])
  game.order("ann", ["march Bury"])
  expect game.ask("ann", "look") == """
    Day 1 12:40. The clock is stopped.
    You are at Alby, marching for Bury, with 2 leagues to go.
    cy (blue) is here, on the move.
    bob (blue) was at Alby on Day 1 07:00, marching for Cove.
    rex (red) was at Cove on Day 1 06:00, halted.
    """
  expect game.ask("referee", "look").contains("rex (red) is at Edge, halted.")
}

test "a column that marches leaves word at each inn, and one that sneaks leaves none" {
  var game = Game(["ann blue", "bob blue", "rex red"])
  game.order("ann", ["march Bury"])
  game.order("bob", ["sneak Bury"])
  game.wait(6)
  game.order("rex", ["march Down"])
  game.wait(9)
  game.order("rex", ["march Alby"])
  game.wait(9)
  expect game.events("rex").last_items(2) == [
    "14:00  rex reaches Alby.",
    "14:00  rex hears at the inn that ann was at Alby on Day 1 07:00, marching for Bury.",
  ]
  expect game.ask("rex", "look").ends_with("bob (blue) was at Alby on Day 1 06:00, halted.")
}

test "columns that pass on the road meet once, and those that travel together aren't told again" {
  var game = Game(["ann blue", "bob blue", "rex red"], "road A B 5\ncompany blue A\ncompany red B")
  for player in ["ann", "bob"] { game.order(player, ["sneak B"]) }
  game.order("rex", ["sneak A"])
  game.wait(15)
  expect game.events("rex").filter(line => line.contains("milestone")) == [
    "09:00  ann reaches milestone 3 from A to B, and finds rex.",
    "09:00  bob reaches milestone 3 from A to B, and finds ann, rex.",
  ]
  expect game.events("bob").count(line => line.contains("milestone")) == 1
}
