// These tests break the audit's rules about the chronicle, which only this module can rewrite.
import ./playing { Game }

const history_rule = "an event is never changed or removed"
const order_rule = "an event goes at the end, with the present time"

test "an event can't be removed, reworded or shown to someone else" {
  var game = Game(["ann blue", "rex red"])
  game.order("ann", ["say hello"])
  id = game.state.chronicle.size()
  entry = game.state.chronicle.get(id) else panic("no entry")
  expect game.rule_broken_by(state => state.chronicle.remove(id)) == history_rule
  for forged in [
    Entry { ..entry, event: :dismissed("ann") },
    Entry { ..entry, witnesses: ["rex"] },
  ] {
    expect game.rule_broken_by(state => state.chronicle.put(id, forged)) == history_rule
  }
}

test "an event can't be put out of order, or be given another time" {
  var game = Game(["ann blue"])
  game.wait(1)
  next = game.state.chronicle.size() + 1
  for (id, at, is_fair) in [
    (next, 1, true),
    (0, 1, false),
    (next + 1, 1, false),
    (next, 0, false),
  ] {
    entry = Entry { at, witnesses: ["ann"], event: :phase_changed(:paused) }
    expect game.rule_broken_by(state => state.chronicle.insert(id, entry))
      == if is_fair { none } else { some(order_rule) }
  }
}
