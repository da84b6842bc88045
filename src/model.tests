// A slow, plain model of the rules in README.md and NOTES.md, and a test that every player's screen
// agrees with it. It shares only the map, the parser and the wording with the relay, and has to
// stay that way.
import random
import ./atlas { Atlas, Place }
import ./chronicle { Deed, Entry, Event, Move }
import ./column { Stance }
import ./dispatch { Letter }
import ./drawn { players, random_game, random_move }
import ./game_time
import ./narration
import ./news { Activity, Sighting }
import ./playing { Game, name_of }
import ./protocol { Order }
import ./words { Name, Words }

const hour = 3

// Sightings are numbered as they're made, so the model needs no revisions.
data Seen { number: Int, sighting: Sighting }

type Knowledge = Map<Name, Seen>

data Party {
  company: Name,
  place: Place,
  stance: Stance = :halted,
  turns_marched: Int = 0,
  knows: Knowledge = Map(),
  gone_ahead: Map<Name, Int> = Map(),  // When each of those who were here with it moved on.
  unread: List<Entry> = [],
}

// What became of the dispatch, and then of an ask's rider.
type Fate = on_the_road | delivered | captured(by: Name) | returned
type Stage = waiting | homeward | back | captured(by: Name)

data Courier {
  letter: Letter,
  heading: Seen,
  knows: Knowledge,
  trail: List<Place>,
  seeks: Name,
  has_asked: Bool = false,  // Whether the rider has been to where the quarry was last seen.
  waits_until: Int? = none,
  fate: Fate = :on_the_road,
  is_ask: Bool,
  ride: Size,            // The turns that the sender expects the way out to take.
  stage: Stage? = none,  // This and the rest are for an ask that has been delivered.
  turns_waited: Int = 0,
  answer: (Letter, Seen)? = none,
}

data Model {
  atlas: Atlas,
  now: Size = 0,
  sightings_made: Int = 0,
  parties: Map<Name, Party> = Map(),
  inns: Map<Place, Knowledge> = Map(),
  couriers: List<Courier> = [],
}

fn Model.of(game: Game) -> Model {
  var model = Model { atlas: game.state.atlas.value }
  for player in players.map(it => name_of(it)) {
    company = game.state.column(player).company
    model.parties[player] = Party { company, place: model.atlas.homes[company] }
  }

  for player in model.parties.keys() {
    seen = model.see(player)
    for other in model.parties.keys() { model.parties[other].knows[player] = seen }
  }

  model
}

// ## News

fn Model.see(edit self, player: Name) -> Seen {
  @sightings_made += 1
  party = @parties[player]
  activity: Activity = match party.stance {
    :halted => :halted
    :patrolling => :patrolling
    :marching(goal, is_secret) => if is_secret { :sneaking } else { :marching(goal) }
  }

  sighting = Sighting {
    at: @now,
    revision: 0,
    company: party.company,
    place: party.place,
    activity,
  }

  Seen { number: @sightings_made, sighting }
}

fn is_news(knows: Knowledge, about: Name, seen: Seen) -> Bool {
  seen.number > knows[about].number and seen.sighting != knows[about].sighting
}

fn learn(edit knows: Knowledge, heard: Knowledge) {
  for about, seen in heard {
    if is_news(knows, about, seen) { knows[about] = seen }
  }
}

fn Model.those_at(self, place: Place) -> List<Name> {
  @parties.keys().filter(player => @parties[player].place == place).sorted()
}

fn Model.news_at(edit self, place: Place) -> Knowledge {
  var news = copy @inns.get(place) else Map()
  for player in @those_at(place) { news[player] = @see(player) }
  news
}

fn Model.share_news(edit self, place: Place) {
  news = @news_at(place)
  for player in @those_at(place) { learn(edit @parties[player].knows, news) }
}

fn Model.show(edit self, witnesses: [Name], event: Event) {
  for player in witnesses {
    @parties[player].unread.push(Entry { at: @now, witnesses: [], event })
  }
}

// ## Orders

// Returns the reply.
fn Model.obey(edit self, player: Name, order: Order) -> Text {
  place = @parties[player].place
  deed: Deed = match order {
    :march(town, is_secret) => {
      goal = @atlas.town(town) else return "no_such_town"
      if goal == place { return "already_there" }
      :ordered(:marching(goal, is_secret))
    }
    :halt => :ordered(:halted)
    :patrol => :ordered(:patrolling)
    :note(words) => :noted(words)
    :send(to, words) => if to == player { return "to_yourself" } else { :sent(to, words) }
    :ask(to, words) => if to == player { return "to_yourself" } else { :asked(to, words) }
    :answer(to, words) => {
      if to == player { return "to_yourself" }
      if not @give_answer(player, to, words) { return "no_rider" }
      :answered(to, words)
    }
    :say(words) => {
      if not @atlas.is_town(place) { return "not_in_town" }
      @show(@those_at(place), :said(player, place, words))
      return "OK"
    }
  }

  @show([player], :moved(Move { player, place, deed, beliefs: [] }))
  match deed {
    :ordered(stance) => {
      @parties[player].stance = stance
      @parties[player].turns_marched = 0
      @share_news(place)
    }
    :sent(to, words) | :asked(to, words) => {
      heading = @see(player)
      letter = Letter { from: player, to, heading: heading.sighting, words }
      knows = @parties[player].knows
      is_ask = order is :ask(_, _)
      leagues = @atlas.leagues_between(place, knows[to].sighting.place)
      ride = if leagues == 0 { 1 } else { leagues }
      @couriers.push(Courier { letter, heading, knows, trail: [place], seeks: to, is_ask, ride })
    }
    :answered(_, _) | :noted(_) => {}
  }

  "OK"
}

// An asker's couriers are listed in the order that they were sent.
fn Model.give_answer(edit self, player: Name, asker: Name, words: Words) -> Bool {
  var chosen: Int? = none
  for i, it in @couriers {
    if (it.letter.from, it.letter.to) != (asker, player) { continue }
    if it.stage != Stage.waiting or it.answer is not none { continue }
    if chosen is not some(best) or it.turns_waited > @couriers[best].turns_waited { chosen = i }
  }

  at = chosen else return false
  heading = @see(player)
  @couriers[at].answer =
    (Letter { from: player, to: asker, heading: heading.sighting, words }, heading)
  true
}

// ## A turn

fn Model.play_turn(edit self) {
  @now += 1
  @couriers = @couriers.sorted_by(it => (it.letter.heading.at, it.letter.from[..]))
  for i in 0..@couriers.size {
    var courier = copy @couriers[i]
    if courier.stage == Stage.waiting { @wait_for_answer(edit courier) }
    if courier.stage == Stage.homeward {
      @ride(edit courier)
      @end_errand(courier)
    } else if courier.fate is :on_the_road {
      @ride(edit courier)
      @hand_over(courier)
    }

    @couriers[i] = courier
  }

  for player in @parties.keys().sorted() { @march(player) }
  for player in @parties.keys() { @share_news(@parties[player].place) }
}

fn Courier.place(self) -> Place { @trail[@trail.size - 1] }

fn Courier.seek(edit self, quarry: Name) {
  (@seeks, @has_asked, @waits_until) = (quarry, false, none)
}

fn Courier.is_seeking(self) -> Bool { @fate is :on_the_road or @stage == Stage.homeward }

fn Model.wait_for_answer(edit self, edit courier: Courier) {
  courier.turns_waited += 1
  learn(edit courier.knows, @news_at(courier.place()))
  if courier.turns_waited == 1 { return }
  if courier.answer is none {
    if courier.turns_waited < 4 * hour { return }
    @show([courier.letter.to], :rider_left_unanswered(courier.letter.from))
  }

  courier.stage = :homeward
  courier.seek(courier.letter.from)
}

fn Model.ride(edit self, edit courier: Courier) {
  @ask_around(edit courier)
  if not courier.is_seeking() { return }

  (here, company) = (courier.place(), courier.letter.heading.company)
  patrolled = courier.knows.values()
    .filter(it => it.sighting.activity is :patrolling and it.sighting.company != company)
    .map(it => it.sighting.place)
  lead = courier.knows[courier.seeks].sighting
  if here == lead.place or patrolled.has(lead.place) { courier.has_asked = true }
  goal = if courier.has_asked and lead.activity is :marching(bound) { bound } else { lead.place }
  if here == goal {
    due = lead.at + hour * @atlas.leagues_between(lead.place, goal)
    courier.waits_until = courier.waits_until else (max(@now, due) + 2 * hour)
    return
  }

  courier.trail.push(@atlas.step_toward(here, goal, patrolled))
  @ask_around(edit courier)
  for player in @those_at(courier.place()) {
    is_rival_patrol = @parties[player].stance is :patrolling and @parties[player].company != company
    if is_rival_patrol and courier.fate is :on_the_road { courier.fate = :captured(player) }
    if is_rival_patrol and courier.stage == Stage.homeward { courier.stage = :captured(player) }
  }
}

fn Model.ask_around(edit self, edit courier: Courier) {
  (from, to, present) = (courier.letter.from, courier.letter.to, @those_at(courier.place()))
  lead = copy courier.knows[courier.seeks]
  learn(edit courier.knows, @news_at(courier.place()))
  if courier.knows[courier.seeks] != lead { courier.seek(courier.seeks) }
  if courier.stage == Stage.homeward {
    if present.has(from) { courier.stage = :back }
    return
  }

  if courier.seeks == to and courier.waits_until == @now { courier.seek(from) }
  if courier.seeks == from and present.has(from) { courier.fate = :returned }
  if present.has(to) { courier.fate = :delivered }
  if present.has(to) and courier.is_ask { courier.stage = :waiting }
}

fn Model.hand_over(edit self, courier: Courier) {
  letter = courier.letter
  heading = Map.of_pairs([(letter.from, courier.heading)])
  (holder, news, event) = match courier.fate {
    :on_the_road => return
    :delivered => (letter.to, heading, Event.delivered(letter))
    :captured(captor) => (captor, heading, Event.captured(letter, captor))
    :returned => (letter.from, courier.knows, Event.returned(letter))
  }

  learn(edit @parties[holder].knows, news)
  @show([holder], event)
  if courier.stage == Stage.waiting { @show([holder], :rider_waits(letter.from, @now + 4 * hour)) }
}

fn Model.end_errand(edit self, courier: Courier) {
  (ask, answer) = (courier.letter, courier.answer.map(it => it.0))
  var news: Knowledge = Map()
  if courier.answer is some((_, heading)) { news[ask.to] = heading }
  if courier.stage is some(:captured(captor)) {
    learn(edit @parties[captor].knows, news)
    @show([captor], :rider_captured(ask.from, captor, answer))
  } else if courier.stage == Stage.back {
    learn(edit @parties[ask.from].knows, news)
    learn(edit @parties[ask.from].knows, courier.knows)
    @show([ask.from], :rider_back(ask.from, ask.to, ask.heading.at, answer))
  }
}

fn Model.march(edit self, player: Name) {
  :marching(goal, is_secret) = @parties[player].stance else return
  @parties[player].turns_marched += 1
  if @parties[player].turns_marched % hour != 0 { return }

  from = @parties[player].place
  for other in @those_at(from) { @parties[other].gone_ahead[player] = @now }
  if @atlas.is_town(from) {
    seen = @see(player)
    if not is_secret { @inns.get_or_insert(from, Map())[player] = seen }
    @show(@those_at(from), :left(player, seen.sighting))
  }

  place = @atlas.step_toward(from, goal)
  found = @those_at(place)

  // A turn that's just an hour ago counts only for those who move after this player.
  are_together = found.all(other => {
    @parties[player].gone_ahead.get(other) is some(left)
      and (@now - left < hour or (@now - left == hour and other > player))
  })

  @parties[player].gone_ahead.clear()
  @parties[player].place = place
  for edit courier in @couriers {
    if courier.stage == Stage.waiting and courier.letter.to == player { courier.trail.push(place) }
  }

  if place == goal { @parties[player].stance = :halted }
  if @atlas.is_town(place) or not are_together {
    @show(found + [player], :arrived(player, place, found))
  }

  for about, seen in copy @inns.get(place) else Map() {
    if @parties[about].place != place and is_news(@parties[player].knows, about, seen) {
      @show([player], :heard_at_inn(player, about, seen.sighting))
    }
  }

  @share_news(place)
}

// ## The comparison

// What `look` says of the other columns.
fn Model.others(self, player: Name) -> List<Text> {
  me = @parties[player]
  @parties.keys().filter(other => other != player).map(other => {
    (party, sighting) = (@parties[other], me.knows[other].sighting)
    if party.place == me.place {
      "{other} ({party.company}) is here, {narration.activity_text(@atlas, sighting.activity)}."
    } else {
      "{other} ({party.company}) was {narration.sighting_text(@atlas, sighting)}."
    }
  })
}

// What `riders` says after "no word", or none if the rider has come back.
fn Model.forecast(self, courier: Courier) -> Text? {
  if courier.fate is :returned or courier.stage == Stage.back { return none }
  due = courier.letter.heading.at + courier.ride
  back = due + courier.ride + 3 * hour + 2
  if not courier.is_ask { return "; due on {game_time.show(due)}" }
  if @now < back {
    return "; due on {game_time.show(due)}, and back by {game_time.show(back)}"
  }

  "; overdue since {game_time.show(back)}"
}

// How the relay should put the courier's progress.
fn Courier.relays_stage(self) -> dispatch.Stage {
  match (@fate, @stage) {
    (:on_the_road, _) => if @seeks == @letter.to { :outbound } else { :given_up }
    (:captured(captor), _) | (_, some(:captured(captor))) => :captured(captor)
    (:returned, _) | (_, some(:back)) => :back
    (:delivered, none) => :delivered
    (:delivered, some(:waiting)) => :waiting
    (:delivered, some(:homeward)) => :homeward
  }
}

fn expect_same(edit game: Game, edit model: Model) {
  for player in model.parties.keys() {
    events = model.parties[player].unread.map(entry => narration.entry_line(model.atlas, entry))
    model.parties[player].unread.clear()
    expect game.events(player) == events.map(line => copy line.trim_prefix("Day 1 "))

    lines = game.view(player, :look)
    expect lines[1].starts_with("You are at {model.atlas.name_of(model.parties[player].place)},")
    expect lines[2..].sorted() == model.others(player).sorted()

    sent = game.state.dispatches.all().under(player).values()
    couriers = model.couriers.filter(it => it.letter.from == player)
    expect sent.map(it => (it.trail, it.stage, it.was_delivered()))
      == couriers.map(it => (it.trail, it.relays_stage(), it.fate is :delivered))
    expect game.view(player, :riders).map(line => line.cut_text(": no word").1.map(it => copy it))
      == couriers.map(it => model.forecast(it))
  }
}

test "every screen and every rider's trail agree with a plain model" (seed: u32) {
  var rng = random.new(seed), game = random_game(edit rng), model = Model.of(game)

  // In a quiet game, marches end and riders give up.
  rest = 2 + rng.below(6)
  for step in 0..60 {
    (player, line) = random_move(edit rng, game, players, "#{step}")
    :order(order) = protocol.parse(line) else panic("not an order")
    expect game.request(player, line) == model.obey(name_of(player), order)
    expect_same(edit game, edit model)
    for _ in 0..rng.below(rest) {
      game.wait(1)
      model.play_turn()
      expect_same(edit game, edit model)
    }
  }
}
