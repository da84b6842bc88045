import random
import ./drawn { players, random_game, random_move }
import ./playing { Game }

fn finished_game() -> Game {
  var game = Game(["ann blue", "bob red", "cy blue"])
  game.order("bob", ["march Edge"])
  game.wait(9)
  game.order("ann", ["send bob stay there", "note bob is surely at Cove"])
  game.wait(9)
  game.order("bob", ["send ann too late"])
  game.wait(7)
  game.order("ann", ["march Bury"])
  game.order("referee", ["end"])
  game
}

test "the replay shows what a player believed at each move, and not what they learned later" {
  var game = finished_game()
  expect game.request("bob", "replay ann").lines()[4..].join("\n") == """
    Day 1 06:00  The clock is stopped.
    Day 1 09:00  ann sends a rider to bob: stay there
        was with cy
        believed bob was at Cove on Day 1 06:00, halted [in truth, now at Edge]
    Day 1 09:00  ann notes: bob is surely at Cove
        was with cy
        believed bob was at Cove on Day 1 06:00, halted [in truth, now at Edge]
    Day 1 14:20  A rider brings ann a dispatch from bob, who was at Edge on Day 1 12:00, halted: too late
    Day 1 14:20  ann, at Alby, is now marching for Bury.
        was with cy
        believed bob was at Edge on Day 1 12:00, halted [still there]
    Day 1 14:20  The game is over.
    ann's dispatches: 1 delivered, 0 captured, 0 returned, 0 still on the road
        ann to bob, sent on Day 1 09:00: delivered at Edge on Day 1 11:20
            by way of Alby, Bury, Cove, Edge
    """
}

test "the whole replay has everyone's moves and dispatches" {
  var game = finished_game()
  replay = game.request("cy", "replay")
  for part in ["bob, at Cove, is now marching", "ann notes", "bob's dispatches: 1 delivered"] {
    expect replay.contains(part)
  }

  expect game.request("cy", "replay zed") == "no_such_player"
}

test "nobody gets the replay until the game is over, or sees what was true in the meantime" {
  var game = Game(["ann blue", "bob red", "cy blue"])
  game.order("bob", ["sneak Edge"])
  game.wait(9)
  game.order("ann", ["note hm"])
  expect game.events("ann") == ["09:00  ann notes: hm"] and game.events("cy") == []
  for who in ["ann", "referee"] { expect game.request(who, "replay") == "not_over" }
}

// What the replay should say under a move that this player makes now, going by what `look` shows
// them, and by where the columns really are.
fn beliefs_now(game: Game, player: Str) -> List<Text> {
  var company = List<Text>(), beliefs = List<Text>()
  for line in game.view(player, :look)[2..] {
    [other, _, verb, ..] = line.words().list() else panic("not a line about a column")
    if verb == "is" {
      company.push(other)
      continue
    }

    sighting = (line.cut_text(") was ").1 else panic("no sighting")).trim_suffix(".")
    place = game.place_name(other)
    is_right = sighting.starts_with("at {place} on Day")
    truth = if is_right { "still there" } else { "in truth, now at {place}" }
    beliefs.push("    believed {other} was {sighting} [{truth}]")
  }

  if not company.is_empty() { beliefs.insert(0, "    was with {company.join(", ")}") }
  beliefs
}

// The replay from the start of play, as it's split by the first line of the dispatches.
fn replay_parts(edit game: Game, who: Str) -> (List<Text>, List<Text>) {
  replay = game.request("referee", if who == "referee" { "replay" } else { "replay {who}" })
  lines = replay.lines().map(line => copy line.trim_prefix("Day 1 "))
  start = lines.find_where(line => line.ends_with("The clock is stopped.")) else panic("no start")
  end = lines.find_where(line => line.contains("'s dispatches: ")) else panic("no dispatches")
  (copy lines[start + 1..end], copy lines[end..])
}

test "the replay has each event that was shown, and under each move what `look` showed then" (
  seed: u32,
) {
  var rng = random.new(seed), game = random_game(edit rng), expected = Map<Text, List<Text>>()
  viewers = players + ["referee"]
  _ = game.events("referee")
  var senders = Map<Text, Text>()  // By each dispatch's tag.

  // This is long enough for the whole replay to have several pages.
  for step in 0..100 {
    tag = "#{step}"
    (player, drawn) = random_move(edit rng, game, players, tag)
    order = if rng.below(10) == 0 { "note {tag}" } else { drawn }
    beliefs = beliefs_now(game, player)
    is_move = game.request(player, order) == "OK" and not order.starts_with("say")
    if is_move and order.cut(' ').0 is "send" | "ask" { senders[tag] = player }
    for who in viewers {
      edit lines = expected.get_or_insert(who, [])
      lines.append(game.events(who))
      if is_move and (who == player or who == "referee") { lines.extend(beliefs) }
    }

    game.wait(rng.below(3))
  }

  game.order("referee", ["end"])
  for who in viewers { expected[who].append(game.events(who)) }
  for who in viewers { expect replay_parts(edit game, who).0 == expected[who] }

  // Each sender's tally agrees with what was read, and the rest are still on the road.
  for sender in players {
    tags = senders.keys().filter(tag => senders[tag] == sender)
    read = players
      .flat_map(player => expected[player])
      .filter(line => tags.any(tag => line.ends_with(tag)))
    [delivered, captured, returned] = ["A rider brings", "captures", "brings back"].map(words => {
      read.count(line => line.contains(words))
    }) else panic("three fates")

    riding = tags.size - delivered - captured - returned
    expect replay_parts(edit game, sender).1[0]
      == "{sender}'s dispatches: {delivered} delivered, {captured} captured, {returned} returned, {riding} still on the road"
  }
}
