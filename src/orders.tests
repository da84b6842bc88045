import ./playing { Game }

test "a column marches a league an hour by the shortest way, seen only by those it passes" {
  var game = Game(["ann blue", "bob blue", "rex red"])
  game.order("ann", ["march edge"])
  game.wait(2)
  expect game.place_name("ann") == "Alby"
  game.wait(1)
  expect game.place_name("ann") == "milestone 1 from Alby to Bury"
  game.wait(30)
  expect game.events("ann") == [
    "06:00  ann, at Alby, is now marching for Edge.",
    "07:00  ann leaves Alby for Edge.",
    "08:00  ann reaches Bury.",
    "09:00  ann leaves Bury for Edge.",
    "10:00  ann reaches Cove, and finds rex.",
    "11:00  ann leaves Cove for Edge.",
    "13:00  ann reaches Edge.",
  ]
  expect game.events("bob") == ["07:00  ann leaves Alby for Edge."]
  expect game.events("rex").size == 2
}

test "a column can halt or turn back on the road, and new orders never gain it time" {
  var game = Game(["ann blue"])
  game.order("ann", ["march Down"])
  game.wait(8)
  game.order("ann", ["halt"])
  game.wait(9)
  expect game.place_name("ann") == "milestone 2 from Alby to Down"
  game.order("ann", ["march Alby"])
  game.wait(5)
  expect game.place_name("ann") == "milestone 1 from Alby to Down"
  game.wait(1)
  expect game.place_name("ann") == "Alby"
}

test "a refused order is told why" {
  var game = Game.mustering(["ann blue"])
  expect game.request("ann", "march Bury") == "not_begun"
  game.order("referee", ["start"])
  expect game.request("ann", "march Nowhere") == "no_such_town"
  expect game.request("ann", "march Alby") == "already_there"
  for _ in 0..max_orders { game.order("ann", ["halt"]) }
  expect game.request("ann", "march Bury") == "quota"
  game.order("referee", ["end"])
  expect game.request("ann", "halt") == "over"
}

test "everyone can see who is in each company" {
  var game = Game(["bob blue", "ann blue"])
  expect game.request("ann", "who") == "blue: ann, bob\nred: nobody"
}

test "talk is heard by everyone in the town, rivals too, and by nobody else" {
  var game = Game(["ann blue", "bob blue", "rex red"])
  game.order("ann", ["say off to Cove", "march Cove"])
  expect game.events("bob") == ["06:00  ann says, in Alby: off to Cove"]
  expect game.events("rex") == []

  game.wait(12)
  for player in ["bob", "rex"] { _ = game.events(player) }
  game.order("ann", ["say  good   day "])
  expect game.events("rex") == ["10:00  ann says, in Cove: good   day"]
  expect game.events("bob") == []
}

test "columns can't talk on the road, even side by side" {
  var game = Game(["ann blue", "bob blue"])
  for player in ["ann", "bob"] { game.order(player, ["march Bury"]) }
  game.wait(3)
  expect game.request("ann", "say psst") == "not_in_town"
}

test "words can't forge a line or move the cursor, and have a size and a quota" {
  var game = Game.mustering(["ann blue"])
  for words in ["", "a\rOK", "\u{1b}[2J", "a\u{202e}b", "x".repeat(501)] {
    expect game.request("ann", "say {words}") == "bad_words"
  }

  for _ in 0..max_remarks { game.order("ann", ["say {"é".repeat(250)}"]) }
  expect game.request("ann", "say more") == "quota"
}

test "talk and notes share a quota, which orders to the column don't use" {
  var game = Game(["ann blue"])
  for _ in 0..1_999 { game.order("ann", ["say Hello"]) }
  game.order("ann", ["note Hm"])
  for line in ["note Hm", "say Hello"] { expect game.request("ann", line) == "quota" }
  game.order("ann", ["halt"])
}
