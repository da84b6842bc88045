// These tests break each rule on purpose, which the commands never do.
import ./dispatch { Letter, Scene }
import ./news { News }
import ./playing { Game }
import ./state { DispatchId }
import ./turn

const riding: DispatchId = ("ann", 2)
const delivered: DispatchId = ("ann", 1)

fn is_allowed(make_edit: fn(edit State)) -> Bool {
  var game = Game(["ann blue", "bob red"])
  game.order("ann", ["send bob one"])
  game.wait(4)
  game.order("ann", ["send bob two"])

  var after = copy game.state
  make_edit(edit after)
  playing.keeps_rules(game.state, after)
}

test "a turn is allowed, but not two at once, or going back" {
  expect is_allowed(state => turn.play(edit state))
  expect not is_allowed(state => { state.now += 2 })
  expect not is_allowed(state => { state.now -= 1 })
}

test "a dispatch can't be removed or swapped for another" {
  for id in [riding, delivered] {
    expect not is_allowed(state => state.dispatches.remove(id))
    expect not is_allowed(state => {
      var letter = copy (state.dispatches.get(id) else panic("no dispatch")).letter
      letter.words = "forged"
      state.dispatches.put(id, Dispatch(letter, state.column("ann").news))
    })
  }
}

test "a rider can't move between turns, or go two leagues in one" {
  for (turns, leagues, expected) in [(1, 1, true), (0, 1, false), (1, 2, false)] {
    expect expected == is_allowed(state => {
      var dispatch = state.dispatches.get(riding) else panic("no dispatch")
      for league in 1..=leagues { _ = dispatch.ride(state.atlas, state.now + league) }
      state.now += turns
      state.dispatches.put(riding, dispatch)
    })
  }
}

test "a dispatch can't be backdated, or set out from somewhere else" {
  for (who, age, expected) in [("ann", 0, true), ("ann", 1, false), ("bob", 0, false)] {
    expect expected == is_allowed(state => {
      column = state.column(playing.name_of(who))
      letter = Letter {
        from: "ann",
        to: "bob",
        heading: column.sighting(state.now - age),
        words: "x",
      }

      state.dispatches.insert(("ann", 3), Dispatch(letter, column.news))
    })
  }
}

test "a dispatch can't be handed to someone who is somewhere else" {
  expect not is_allowed(state => {
    var dispatch = state.dispatches.get(riding) else panic("no dispatch")
    scene = Scene { place: dispatch.place(), present: ["bob"], patrols: [], news: News.new() }
    dispatch.look_around(scene, state.now)
    state.dispatches.put(riding, dispatch)
  })
}
