// The times in a player's `riders`. Ann and Bob are at Westmark, and Rex and Sal at Eastgate.
import random
import ./asking { parley_delivered, parley_due, parley_overdue }
import ./dispatch { Dispatch, Letter }
import ./drawn { pick, players, random_game }
import ./game_time
import ./playing { Game, new_game }

// Ann's `riders` is just these lines from now until the clock shows that time, which is included.
fn Game.expect_until(edit self, time: Str, lines: [Str]) {
  loop {
    expect @request("ann", "riders") == lines.join("\n")
    if game_time.show(@state.now) == "Day 1 {time}" { return }
    @wait(1)
  }
}

test "a dispatch is due one ride after it's sent, and is never overdue" {
  var game = new_game()
  game.order("ann", ["send rex Hello"])
  game.expect_until("20:00", ["ann to rex, sent on Day 1 06:00: no word; due on Day 1 10:00"])
}

test "an unanswered rider who is back on time is never overdue" {
  var game = new_game()
  game.order("ann", ["ask rex Parley?"])
  game.expect_until("17:20", [parley_due])
  game.wait(1)
  game.expect_until("23:00", ["{parley_delivered}; rider back on Day 1 17:40"])
}

test "a captured rider becomes overdue, which is no event" {
  var game = new_game()
  game.order("ann", ["ask rex Parley?"])
  _ = game.events("ann")
  game.order("sal", ["march Thornbury"])
  game.expect_until("09:20", [parley_due])
  game.order("sal", ["patrol"])
  game.expect_until("10:40", [parley_due])
  game.order("rex", ["answer ann Agreed"])
  game.expect_until("17:20", [parley_due])
  expect game.events("sal").any(line => line.starts_with("11:40  sal's patrol captures"))
  game.wait(1)
  game.expect_until("23:00", [parley_overdue])
  expect game.events("ann") == []
}

test "a rider who has to chase the asker is overdue, and then back" {
  var game = new_game()
  game.order("ann", ["ask rex Parley?", "march Marlow"])
  game.expect_until("17:20", [parley_due])
  game.wait(1)
  game.expect_until("18:40", [parley_overdue])
  expect game.request("referee", "riders").starts_with("{parley_delivered}; rider still out, at ")
  game.wait(1)
  game.expect_until("23:00", ["{parley_delivered}; rider back on Day 1 19:00"])
}

test "a ride within one town is a turn" {
  var game = new_game()
  game.order("ann", ["ask bob Ready?"])
  expect game.request("ann", "riders")
    == "ann to bob, sent on Day 1 06:00: no word; due on Day 1 06:20, and back by Day 1 10:20"
}

test "a ride from the road starts at the sender's milestone, and stays the same as she goes on" {
  var game = new_game()
  game.order("ann", ["march Kingsbridge"])
  game.play_until("08:00")
  game.order("ann", ["send rex A", "send bob B"])
  game.expect_until("12:00", [
    "ann to rex, sent on Day 1 08:00: no word; due on Day 1 11:20",
    "ann to bob, sent on Day 1 08:00: no word; due on Day 1 08:40",
  ])
}

test "a ride goes to the town that the recipient has written from, and may end after midnight" {
  var game = new_game()
  game.order("bob", ["march Marlow"])
  game.play_until("10:00")
  game.order("bob", ["send ann Here"])
  game.play_until("20:00")
  game.order("ann", ["ask bob Still there?"])
  expect game.request("ann", "riders")
    == "ann to bob, sent on Day 1 20:00: no word; due on Day 1 21:20, and back by Day 2 02:20"
}

test "the times don't give away a column that has moved unseen" {
  var game = new_game()
  game.order("rex", [each("halt", "march Kingsbridge", "sneak Saltby")])
  game.play_until("12:00")
  game.order("ann", ["send rex A", "ask rex B"])

  // If Rex is at Kingsbridge, the ask's rider comes back with that news at 19:40.
  game.expect_until("19:20", [
    "ann to rex, sent on Day 1 12:00: no word; due on Day 1 16:00",
    "ann to rex, sent on Day 1 12:00: no word; due on Day 1 16:00, and back by Day 1 23:40",
  ])
}

test "a marching order makes no difference to a ride, even if the sender knows of it" {
  var game = new_game()
  game.order("bob", ["march Marlow"])
  game.play_until("12:00")
  expect game.request("ann", "look").contains("was at Westmark on Day 1 07:00, marching for Marlow")
  game.order("ann", ["send bob Hello"])
  expect game.request("ann", "riders")
    == "ann to bob, sent on Day 1 12:00: no word; due on Day 1 12:20"
}

test "nor does a patrol that the rider will go around" {
  var game = Game(["ann blue", "bob blue", "rex red"])
  game.order("bob", ["march Cove"])
  game.order("rex", ["march Bury"])
  game.play_until("10:00")
  game.order("bob", ["send ann I'm at Cove"])
  game.play_until("11:00")
  game.order("rex", ["patrol", "send ann I hold Bury"])
  game.play_until("12:00")
  game.order("ann", ["send bob Hello"])
  game.expect_until("14:00", ["ann to bob, sent on Day 1 12:00: no word; due on Day 1 13:20"])
  expect game.towns_passed("ann", 1) == ["Alby", "Down", "Cove"]
}

test "a dispatch that was saved with no times is listed without them" {
  var game = new_game()
  ann = game.state.column("ann")
  letter = Letter { from: "ann", to: "rex", heading: ann.sighting(0), words: "Parley?" }
  game.state.dispatches.insert(("ann", 1), Dispatch(letter, ann.news, is_ask: true))
  game.order("rex", ["sneak Saltby"])
  game.order("ann", ["sneak Marlow"])
  game.expect_until("23:00", ["ann to rex, sent on Day 1 06:00: no word"])
}

// This checks the sum against real riders, and not against the rule.
test "if no column moves, an ask is delivered when it's due, and is back on the dot" (seed: u32) {
  var rng = random.new(seed), game = random_game(edit rng)
  game.wait(rng.below(5))
  asker = pick(edit rng, players)
  game.order(asker, ["ask {pick(edit rng, players.filter(it => it != asker))} Well?"])
  line = game.request(asker, "riders")
  while game.dispatch(asker, 1).stage is not :back {
    expect game.request(asker, "riders") == line
    game.wait(1)
  }

  errand = game.dispatch(asker, 1).errand else panic("the ask was delivered")
  (due, back) = (game_time.show(errand.since), game_time.show(game.state.now))
  expect line.ends_with("no word; due on {due}, and back by {back}")
}
