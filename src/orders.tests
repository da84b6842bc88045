import ./playing { Game }

test "a column marches a league an hour by the shortest way, seen only by those it passes" {
  var game = Game(["ann blue", "bob blue", "rex red"])
  game.order("ann", ["march edge"])
  game.wait(2)
  expect game.place_of("ann") == "Alby"
  game.wait(1)
  expect game.place_of("ann") == "milestone 1 from Alby to Bury"
  game.wait(30)
  expect game.events("ann") == [
    "06:00  ann, at Alby, is now marching for Edge.",
    "07:00  ann leaves Alby.",
    "08:00  ann reaches Bury.",
    "09:00  ann leaves Bury.",
    "10:00  ann reaches Cove, and finds rex.",
    "11:00  ann leaves Cove.",
    "13:00  ann reaches Edge.",
  ]
  expect game.events("bob") == ["07:00  ann leaves Alby."]
  expect game.events("rex").size == 2
}

test "a column can halt or turn back on the road, and new orders never gain it time" {
  var game = Game(["ann blue"])
  game.order("ann", ["march Down"])
  game.wait(8)
  game.order("ann", ["halt"])
  game.wait(9)
  expect game.place_of("ann") == "milestone 2 from Alby to Down"
  game.order("ann", ["march Alby"])
  game.wait(5)
  expect game.place_of("ann") == "milestone 1 from Alby to Down"
  game.wait(1)
  expect game.place_of("ann") == "Alby"
}

test "a refused order is told why" {
  var game = Game.mustering(["ann blue"])
  expect game.ask("ann", "march Bury") == "not_begun"
  game.order("referee", ["start"])
  expect game.ask("ann", "march Nowhere") == "no_such_town"
  expect game.ask("ann", "march Alby") == "already_there"
  for _ in 0..max_orders { game.order("ann", ["halt"]) }
  expect game.ask("ann", "march Bury") == "quota"
  game.order("referee", ["end"])
  expect game.ask("ann", "halt") == "over"
}

test "everyone can see who is in each company" {
  var game = Game(["bob blue", "ann blue"])
  expect game.ask("ann", "who") == "blue: ann, bob\nred: nobody"
}
