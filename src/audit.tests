// These tests break each rule on purpose, which the commands never do. Each names the rule that it
// expects to break, so that one rule can't cover for another. Only state.tests can rewrite the
// chronicle, so the rules against that are broken there.
import ./chronicle { Event, Move }
import ./dispatch { Letter, Patrol, Scene, Times }
import ./map_file
import ./news { News }
import ./playing { Game, name_of }
import ./state { DispatchId }
import ./turn

const riding: DispatchId = ("ann", 2)
const delivered: DispatchId = ("ann", 1)

const clock_rule = "the clock moves one turn at a time"
const phase_rule = "a game begins once, and nothing happens after its end"
const fate_rule = "no dispatch vanishes, is rewritten or ends twice"
const ride_rule = "a rider sets out from the sender, and rides a league a turn"
const hand_over_rule = "a dispatch changes hands only where its rider is"
const capture_rule = "a dispatch is captured only by riding into a rival's patrol"
const roster_rule = "columns join at home and leave only while the game musters"
const march_rule = "a column moves only by marching, a league of road an hour"
const wait_rule = "a rider who waits for an answer stays with the recipient"
const reading_rule = "a dispatch is read as it ends, once, by its holder alone"
const witness_rule = "an event is seen only by those who are there"

// Ann, at Alby, has had one dispatch delivered to Bob at Cove, and has just sent another.
fn broken_by(make_edit: fn(edit State)) -> Text? {
  var game = Game(["ann blue", "bob red"])
  game.order("ann", ["send bob one"])
  game.wait(4)
  game.order("ann", ["send bob two"])
  game.rule_broken_by(make_edit)
}

fn State.dispatch(self, id: DispatchId) -> Dispatch {
  @dispatches.get(id) else panic("no dispatch")
}

test "a turn is allowed, but not two at once, or going back" {
  expect broken_by(state => turn.play(edit state)) is none
  expect broken_by(state => { state.now += 2 }) == clock_rule
  expect broken_by(state => { state.now -= 1 }) == clock_rule
}

test "a game can't muster again, or go on once it's over" {
  expect broken_by(state => state.enter_phase(:mustering)) == phase_rule

  var game = Game(["ann blue"])
  game.order("referee", ["end"])
  expect game.rule_broken_by(state => state.enter_phase(:running)) == phase_rule
  expect game.rule_broken_by(state => turn.play(edit state)) == phase_rule
  expect game.rule_broken_by(state => state.record(["ann"], :dismissed("ann"))) == phase_rule
  expect game.rule_broken_by(state => state.replace_key("ann", [1; 32]) catch _ {}) is none
}

test "a dispatch can't be removed or swapped for another" {
  for id in [riding, delivered] {
    expect broken_by(state => state.dispatches.remove(id)) == fate_rule
    expect fate_rule == broken_by(state => {
      letter = Letter { ..state.dispatch(id).letter, words: "forged" }
      times = state.dispatch(id).times
      state.dispatches.put(id, Dispatch(letter, state.column("ann").news, times: times))
    })
  }
}

test "a dispatch that has been delivered can't be put back on the road" {
  expect fate_rule == broken_by(state => {
    was = state.dispatch(delivered)
    state.dispatches.put(delivered, Dispatch(was.letter, News.new(), times: was.times))
  })
}

test "a dispatch's times can't be changed or dropped" {
  cases: List<(Times?, Bool)> = [
    (Times { due: 8, back_by: none }, true),
    (Times { due: 9, back_by: none }, false),
    (Times { due: 8, back_by: 23 }, false),
    (none, false),
  ]
  for (times, is_fair) in cases {
    broken = broken_by(state => {
      was = state.dispatch(riding)
      state.dispatches.put(riding, Dispatch(was.letter, was.rider.news, times: times))
    })

    expect broken == if is_fair { none } else { some(fate_rule) }
  }
}

test "a rider can't move between turns, or go two leagues in one" {
  for (turns, leagues, is_fair) in [(1, 1, true), (0, 1, false), (1, 2, false)] {
    broken = broken_by(state => {
      var dispatch = state.dispatch(riding)
      for league in 1..=leagues { _ = dispatch.ride(state.atlas, state.now + league) }
      state.now += turns
      state.dispatches.put(riding, dispatch)
    })

    expect broken == if is_fair { none } else { some(ride_rule) }
  }
}

test "a dispatch can't be backdated, or set out from somewhere else" {
  for (who, age, is_fair) in [("ann", 0, true), ("ann", 1, false), ("bob", 0, false)] {
    broken = broken_by(state => {
      column = state.column(name_of(who))
      letter = Letter {
        from: "ann",
        to: "bob",
        heading: column.sighting(state.now - age),
        words: "x",
      }

      state.dispatches.insert(("ann", 3), Dispatch(letter, column.news))
    })

    expect broken == if is_fair { none } else { some(ride_rule) }
  }
}

test "a rider can't set out with someone else's news" {
  expect ride_rule == broken_by(state => {
    state.dispatches.insert(
      ("ann", 3),
      Dispatch(state.dispatch(riding).letter, state.column("bob").news),
    )
  })
}

test "a dispatch can't be handed to someone who is somewhere else" {
  expect hand_over_rule == broken_by(state => {
    var dispatch = state.dispatch(riding)
    scene = Scene { place: dispatch.place(), present: ["bob"], patrols: [], news: News.new() }
    dispatch.look_around(scene, state.now)
    state.dispatches.put(riding, dispatch)
  })
}

test "only a rival who is on patrol can capture, and only a rider who rides in" {
  for (captor, is_riding_in, is_fair) in [
    ("rex", true, true),
    ("sal", true, false),   // a rival who has halted
    ("cy", true, false),    // a friend on patrol
    ("tom", false, false),  // a rival on patrol where the rider sets out
  ] {
    var game = Game(
      ["ann blue", "bob green", "cy blue", "rex red", "sal red", "tom red"],
      "road A B 1\nroad B C 1\ncompany blue A\ncompany red B\ncompany green C",
    )
    game.order("cy", ["march B"])
    game.order("tom", ["march A"])
    game.wait(3)
    for player in ["cy", "rex", "tom"] { game.order(player, ["patrol"]) }
    game.order("ann", ["send bob hello"])

    broken = game.rule_broken_by(state => {
      var dispatch = state.dispatch(("ann", 1))
      if is_riding_in {
        state.now += 1
        _ = dispatch.ride(state.atlas, state.now)
      }

      patrols: List<Patrol> = [Patrol { leader: name_of(captor), company: "red" }]
      scene = Scene { place: dispatch.place(), present: [], patrols, news: News.new() }
      dispatch.arrive(scene, state.now)
      state.dispatches.put(("ann", 1), dispatch)
      state.record([name_of(captor)], :captured(dispatch.letter, name_of(captor)))
    })

    expect broken == if is_fair { none } else { some(capture_rule) }
  }
}

test "a column can't appear, vanish or change sides once the game has begun" {
  expect roster_rule == broken_by(state => state.columns.remove("bob"))
  expect roster_rule == broken_by(state => state.columns.put("cy", state.column("ann")))
  expect roster_rule
    == broken_by(state => state.columns.put("ann", Column("red", state.column("ann").place)))
}

test "a column can't start away from its company's home" {
  for (company, is_fair) in [("blue", true), ("red", false)] {
    broken = Game.mustering(["ann blue"]).rule_broken_by(state => {
      state.columns.put("cy", Column(name_of(company), state.column("ann").place))
    })

    expect broken == if is_fair { none } else { some(roster_rule) }
  }
}

// Ann gave this order at Alby, and some turns have passed. Then one change moves her column, by
// this map, and maybe the clock.
fn broken_by_march(order: Str, waited: Int, turns: Size, map: Str = playing.small_map) -> Text? {
  atlas = map_file.parse(map) catch _ { panic("a bad map") }
  var game = Game(["ann blue"])
  game.wait(3)
  game.order("ann", [order])
  game.wait(waited)
  game.rule_broken_by(state => {
    state.now += turns
    var column = state.column("ann")
    column.obey(:marching(state.atlas.town("Bury") else panic("no town"), false), state.now - 3)
    column.march(atlas, state.now)
    state.columns.put("ann", column)
  })
}

test "a column can't move early, between turns, unordered, or off the roads" {
  expect broken_by_march("march Bury", waited: 2, turns: 1) is none
  expect broken_by_march("march Bury", waited: 1, turns: 1) == march_rule
  expect broken_by_march("march Bury", waited: 2, turns: 0) == march_rule
  expect broken_by_march("halt", waited: 2, turns: 1) == march_rule

  short_cut = "road Alby Bury 1\ncompany blue Alby"
  expect broken_by_march("march Bury", waited: 2, turns: 1, map: short_cut) == march_rule
}

test "an order can't be backdated, which would shorten the next league" {
  expect march_rule == broken_by(state => {
    var column = state.column("ann")
    column.obey(:marching(state.column("bob").place, false), state.now - 1)
    state.columns.put("ann", column)
  })
}

test "nobody reads a dispatch that is still on the road, or reads one again" {
  for id in [riding, delivered] {
    expect reading_rule
      == broken_by(state => state.record(["bob"], :delivered(state.dispatch(id).letter)))
    expect reading_rule
      == broken_by(state => state.record(["bob"], :captured(state.dispatch(id).letter, "bob")))
    expect reading_rule
      == broken_by(state => state.record(["ann"], :returned(state.dispatch(id).letter)))
  }
}

// One change delivers two dispatches from Ann to Bob that are just alike, and records these events.
fn broken_by_telling(events: fn(Letter) -> List<(List<Name>, Event)>) -> Text? {
  var game = Game(["ann blue", "bob blue", "cy blue"])
  game.order("ann", ["send bob hello", "send bob hello"])
  game.rule_broken_by(state => {
    for number in 1..=2 {
      var dispatch = state.dispatch(("ann", number))
      scene = Scene { place: dispatch.place(), present: ["bob"], patrols: [], news: News.new() }
      dispatch.look_around(scene, state.now)
      state.dispatches.put(("ann", number), dispatch)
    }

    for (witnesses, event) in events(state.dispatch(("ann", 1)).letter) {
      state.record(witnesses, event)
    }
  })
}

test "each dispatch that ends has one event" {
  for times in 0..=3 {
    broken = broken_by_telling(letter => List.filled(times, (["bob"], :delivered(letter))))
    expect broken == if times == 2 { none } else { some(reading_rule) }
  }
}

test "a dispatch's event has its own words and fate, and its holder as the only witness" {
  audiences: List<List<Name>> = [[], ["cy"], ["bob", "ann"]]
  for witnesses in audiences {
    expect reading_rule
      == broken_by_telling(letter => List.filled(2, (witnesses, :delivered(letter))))
  }

  expect reading_rule
    == broken_by_telling(letter => List.filled(2, (["bob"], :captured(letter, "bob"))))
  expect reading_rule == broken_by_telling(
    letter => List.filled(2, (["bob"], :delivered(Letter { ..letter, words: "no" })))
  )
}

test "nobody sees what happens somewhere else, or another player's move" {
  game = Game(["ann blue", "bob blue", "rex red"])
  sighting = game.state.column("ann").sighting(0)
  alby = sighting.place

  // Each event, and whether Bob may see it, who is with Ann.
  events: List<(Event, Bool)> = [
    (:said("ann", alby, "hello"), true),
    (:left("ann", sighting), true),
    (:arrived("ann", alby, ["bob"]), true),
    (:heard_at_inn("ann", "bob", sighting), false),
    (:moved(Move { player: "ann", place: alby, deed: :noted("hm"), beliefs: [] }), false),
  ]
  for (event, is_public) in events {
    expect game.rule_broken_by(state => state.record(["ann"], event)) is none
    expect game.rule_broken_by(state => state.record(["ann", "rex"], event)) == witness_rule
    expect game.rule_broken_by(state => state.record(["rex"], event)) == witness_rule
    expect game.rule_broken_by(state => state.record(["ann", "bob"], event))
      == if is_public { none } else { some(witness_rule) }
  }

  expect game.rule_broken_by(state => state.record(["ann"], :said("rex", alby, "hello")))
    == witness_rule
}

// ## Asks

const asked: DispatchId = ("ann", 1)

// Ann, at Alby, has asked Bob, at Cove, and this many turns have passed. He has it after four.
fn game_with_ask(turns: Int) -> Game {
  var game = Game(["ann blue", "bob red"])
  game.order("ann", ["ask bob well?"])
  game.wait(turns)
  game
}

test "a waiting rider can't wander off, or be left behind" {
  var game = game_with_ask(4)
  expect wait_rule == game.rule_broken_by(state => {
    var dispatch = state.dispatch(asked)
    state.now += 1
    dispatch.follow(state.atlas, dispatch.trail[3], state.now)
    state.dispatches.put(asked, dispatch)
  })

  game.order("bob", ["march Edge"])
  game.wait(2)
  expect wait_rule == game.rule_broken_by(state => {
    var column = state.column("bob")
    state.now += 1
    column.march(state.atlas, state.now)
    state.columns.put("bob", column)
  })
}

test "a waiting rider can't go two leagues in a turn" {
  expect ride_rule == game_with_ask(4).rule_broken_by(state => {
    var dispatch = state.dispatch(asked)
    state.now += 1
    for i in [3, 4] { dispatch.follow(state.atlas, dispatch.trail[i], state.now) }
    state.dispatches.put(asked, dispatch)
  })
}

test "an ask can't be handed to someone who is somewhere else, or become a plain dispatch" {
  game = game_with_ask(0)
  expect hand_over_rule == game.rule_broken_by(state => {
    var dispatch = state.dispatch(asked)
    scene = Scene { place: dispatch.place(), present: ["bob"], patrols: [], news: News.new() }
    dispatch.look_around(scene, state.now)
    state.dispatches.put(asked, dispatch)
  })

  expect fate_rule == game.rule_broken_by(state => {
    was = state.dispatch(asked)
    state.dispatches.put(asked, Dispatch(was.letter, state.column("ann").news, times: was.times))
  })
}

test "a rider who is back can't be sent out again, or come back twice" {
  (waiting, homeward) = (game_with_ask(4).dispatch("ann", 1), game_with_ask(17).dispatch("ann", 1))
  game = game_with_ask(19)
  expect game.dispatch("ann", 1).stage is :back and game.dispatch("ann", 1).was_delivered()
  for earlier in [waiting, homeward] {
    expect game.rule_broken_by(state => state.dispatches.put(asked, earlier)) == fate_rule
  }

  expect game_with_ask(17).rule_broken_by(state => state.dispatches.put(asked, waiting))
    == fate_rule
  expect reading_rule
    == game.rule_broken_by(state => state.record(["ann"], :rider_back("ann", "bob", 0, none)))
}

test "a homeward rider can't report from afar, or be captured by a patrol that isn't there" {
  for is_captured in [false, true] {
    expect hand_over_rule == game_with_ask(16).rule_broken_by(state => {
      var dispatch = state.dispatch(asked)
      scene = Scene {
        place: dispatch.place(),
        present: if is_captured { [] } else { ["ann"] },
        patrols: [Patrol { leader: "bob", company: "red" }],
        news: News.new(),
      }

      dispatch.arrive(scene, state.now)
      state.dispatches.put(asked, dispatch)
    })
  }
}

test "nobody is told of an ask's rider unless that has just happened" {
  events: List<Event> = [
    :rider_waits("ann", 16),
    :rider_left_unanswered("ann"),
    :rider_back("ann", "bob", 0, none),
    :rider_captured("ann", "bob", none),
  ]
  for event in events {
    expect game_with_ask(5).rule_broken_by(state => state.record(["bob"], event)) == reading_rule
  }
}

fn game_with_answer(words: Str) -> Game {
  var game = game_with_ask(4)
  game.order("bob", ["answer ann {words}"])
  game
}

test "an answer can't be dropped or rewritten" {
  for other in [game_with_ask(4), game_with_answer("no")] {
    expect fate_rule == game_with_answer("yes")
      .rule_broken_by(state => { state.dispatches.put(asked, other.dispatch("ann", 1)) })
  }
}

test "an answer is read as it was written, by the asker alone" {
  var game = game_with_answer("yes")
  game.wait(4)
  answer = game.dispatch("ann", 1).errand?.answer else panic("no answer")
  cases: List<(List<Name>, Letter?, Bool)> = [
    (["ann"], answer, true),
    (["ann"], none, false),
    (["ann"], Letter { ..answer, words: "no" }, false),
    (["bob"], answer, false),
    (["ann", "bob"], answer, false),
  ]
  for (witnesses, read, is_fair) in cases {
    broken = game.rule_broken_by(state => {
      var dispatch = state.dispatch(asked)
      state.now += 1
      _ = dispatch.ride(state.atlas, state.now)
      scene = Scene { place: dispatch.place(), present: ["ann"], patrols: [], news: News.new() }
      dispatch.arrive(scene, state.now)
      state.dispatches.put(asked, dispatch)
      state.record(witnesses, :rider_back("ann", "bob", 0, read))
    })

    expect broken == if is_fair { none } else { some(reading_rule) }
  }
}
