import ./playing { borderlands, Game }

test "a player sees who is here, and only old news of the rest" {
  var game = Game(["ann blue", "bob blue", "cy blue", "rex red"])
  game.order("bob", ["march Cove"])
  game.order("rex", ["march Edge"])
  game.wait(20)
  game.order("cy", ["sneak Down"])
  game.order("ann", ["march Bury"])
  expect game.request("ann", "look") == """
    Day 1 12:40. The clock is stopped.
    You are at Alby, marching for Bury, with 2 leagues to go.
    cy (blue) is here, on the move.
    bob (blue) was at Alby on Day 1 07:00, marching for Cove.
    rex (red) was at Cove on Day 1 06:00, halted.
    """
  expect game.request("referee", "look").contains("rex (red) is at Edge, halted.")
}

test "a column that marches leaves word at each inn, and one that sneaks leaves none" {
  var game = Game(["ann blue", "bob blue", "rex red"])
  game.order("ann", ["march Bury"])
  game.order("bob", ["sneak Bury"])
  game.wait(6)
  game.order("rex", ["march Down"])
  game.wait(9)
  game.order("rex", ["march Alby"])
  game.wait(9)
  expect game.events("rex").last_items(2) == [
    "14:00  rex reaches Alby.",
    "14:00  rex hears at the inn that ann was at Alby on Day 1 07:00, marching for Bury.",
  ]
  expect game.request("rex", "look").ends_with("bob (blue) was at Alby on Day 1 06:00, halted.")
}

test "a column that sneaks out is seen to go, but not where" {
  var game = Game(["ann blue", "bob blue"], borderlands)
  game.order("bob", ["sneak Ashford"])
  game.play_until("09:00")
  expect game.events("ann") == ["07:00  bob slips out of Westmark."]
  expect game.view("ann", :look).last() == "bob (blue) was at Westmark on Day 1 06:40, on the move."
}

test "columns that pass on the road meet once, and those that travel together aren't told again" {
  var game = Game(["ann blue", "bob blue", "rex red"], "road A B 5\ncompany blue A\ncompany red B")
  for player in ["ann", "bob"] { game.order(player, ["sneak B"]) }
  game.order("rex", ["sneak A"])
  game.wait(15)
  expect game.events("rex").filter(line => line.contains("milestone")) == [
    "09:00  ann reaches milestone 3 from A to B, and finds rex.",
    "09:00  bob reaches milestone 3 from A to B, and finds ann, rex.",
  ]
  expect game.events("bob").count(line => line.contains("milestone")) == 1
}

test "a meeting on the road is told of whether or not a dispatch got there first" {
  for order in ["note I'll wait", "send bob I'll wait"] {
    var game = Game(["ann blue", "bob blue"], "road A B 5\ncompany blue A")
    game.order("ann", ["sneak B"])
    game.wait(6)
    game.order("ann", ["halt"])
    game.order("bob", ["sneak B"])
    game.wait(4)
    game.order("ann", [order])
    game.wait(2)
    for player in ["ann", "bob"] {
      expect game.events(player).last()
        == "10:00  bob reaches milestone 2 from A to B, and finds ann."
    }
  }
}

test "columns that only just missed each other in town are told when they do meet" {
  var game = Game(["ann blue", "bob red"], "road A B 1\nroad B C 5\ncompany red A\ncompany blue B")
  for player in ["ann", "bob"] { game.order(player, ["march C"]) }
  game.wait(3)
  game.order("ann", ["patrol"])
  game.wait(3)
  for player in ["ann", "bob"] {
    expect game.events(player).last()
      == "08:00  bob reaches milestone 1 from B to C, and finds ann."
  }
}

test "columns up to an hour apart are together, whichever is ahead" {
  for (ahead, behind) in [("ann", "bob"), ("bob", "ann")] {
    for lead in 0..=3 {
      var game = Game(["ann blue", "bob blue"], "road A B 5\ncompany blue A")
      game.order(ahead, ["sneak B"])
      game.wait(lead)
      game.order(behind, ["sneak B"])
      game.wait(15)
      expect not game.events(ahead).any(line => line.contains("milestone"))
    }
  }
}
