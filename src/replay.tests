import ./playing { Game }

fn finished_game() -> Game {
  var game = Game(["ann blue", "bob red", "cy blue"])
  game.order("bob", ["march Edge"])
  game.wait(9)
  game.order("ann", ["send bob stay there", "note bob is surely at Cove"])
  game.wait(9)
  game.order("bob", ["send ann too late"])
  game.wait(7)
  game.order("ann", ["march Bury"])
  game.order("referee", ["end"])
  game
}

test "the replay shows what a player believed at each move, and not what they learned later" {
  var game = finished_game()
  expect game.ask("bob", "replay ann").lines()[4..].join("\n") == """
    Day 1 06:00  The clock is stopped.
    Day 1 09:00  ann sends a rider to bob: stay there
        was with cy
        believed bob was at Cove on Day 1 06:00, halted [in truth, now at Edge]
    Day 1 09:00  ann notes: bob is surely at Cove
        was with cy
        believed bob was at Cove on Day 1 06:00, halted [in truth, now at Edge]
    Day 1 14:20  A rider brings ann a dispatch from bob, who was at Edge on Day 1 12:00, halted: too late
    Day 1 14:20  ann, at Alby, is now marching for Bury.
        was with cy
        believed bob was at Edge on Day 1 12:00, halted [still there]
    Day 1 14:20  The game is over.
    ann's dispatches: 1 delivered, 0 captured, 0 returned, 0 still on the road
        ann to bob, sent on Day 1 09:00: delivered at Edge on Day 1 11:20
            by way of Alby, Bury, Cove, Edge
    """
}

test "the whole replay has everyone's moves and dispatches" {
  var game = finished_game()
  replay = game.ask("cy", "replay")
  for part in ["bob, at Cove, is now marching", "ann notes", "bob's dispatches: 1 delivered"] {
    expect replay.contains(part)
  }

  expect game.ask("cy", "replay zed") == "no_such_player"
}

test "nobody gets the replay until the game is over, or sees what was true in the meantime" {
  var game = Game(["ann blue", "bob red", "cy blue"])
  game.order("bob", ["sneak Edge"])
  game.wait(9)
  game.order("ann", ["note hm"])
  expect game.events("ann") == ["09:00  ann notes: hm"] and game.events("cy") == []
  for who in ["ann", "referee"] { expect game.ask(who, "replay") == "not_over" }
}
