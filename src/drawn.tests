// Random maps and orders, for the tests that play whole games.
import random
import ./playing { Game }

pub const players: List<Text> = ["ann", "bob", "cy", "rex", "sal"]
const towns: List<Text> = ["Alby", "Bury", "Cove", "Down", "Edge"]

pub fn pick(edit rng: random.Rng, choices: [Text]) -> Text { choices[rng.below(choices.size)] }

// Any message in the order ends with the tag.
pub fn random_order(edit rng: random.Rng, tag: Str) -> Text {
  match rng.below(14) {
    0..=1 => "march {pick(edit rng, towns)}"
    2..=3 => "sneak {pick(edit rng, towns)}"
    4 => "halt"
    5 => "patrol"
    6 => "say {tag}"
    7..=9 => "send {pick(edit rng, players)} {tag}"
    10..=12 => "ask {pick(edit rng, players)} {tag}"
    else => "answer {pick(edit rng, players)} {tag}"
  }
}

// A player and an order. An answer drawn blindly seldom finds a rider, so some are aimed at one.
pub fn random_move(edit rng: random.Rng, game: Game, among: [Text], tag: Str) -> (Text, Text) {
  waiting =
    game.state.dispatches.all().values().filter(it => it.is_waiting() and among.has(it.letter.to))
  if rng.below(3) == 0 and rng.choice(waiting) is some(ask) {
    return (ask.letter.to, "answer {ask.letter.from} {tag}")
  }

  (pick(edit rng, among), random_order(edit rng, tag))
}

// A small map, so that paths often cross, and up to three companies.
pub fn random_game(edit rng: random.Rng) -> Game {
  var map = ""
  for i in 1..towns.size {
    parent = rng.below(i)
    for j in 0..i {
      if j == parent or rng.below(4) == 0 {
        map.add("road {towns[j]} {towns[i]} {1 + rng.below(4)}\n")
      }
    }
  }

  companies: List<Text> = ["blue", "red", "green"]
  for company in companies { map.add("company {company} {pick(edit rng, towns)}\n") }
  roster = players.map(player => "{player} {pick(edit rng, companies)}")
  Game(roster.map(it => it[..]), map)
}
