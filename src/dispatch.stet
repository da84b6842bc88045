// A message and its rider's journey. Other modules can't write a dispatch's fields.
part dispatch_v1

import server/store
import ./atlas { Atlas, Place }
import ./game_time { Turns, turns_per_hour }
import ./news { News, Sighting }
import ./rider { Rider }
import ./words { Name, Words }

const answer_wait = 4 * turns_per_hour

// The heading says where and when the letter was written.
pub data Letter { from: Name, to: Name, heading: Sighting, words: Words }

// When the sender expects a dispatch to arrive, and an ask's rider to be home.
pub data Times { due: Turns, back_by: Turns? }

// This goes by the sender's news. The recipient's true place would give away a column that has
// moved unseen.
pub fn reckon_times(atlas: Atlas, letter: Letter, senders_news: News, is_ask: Bool) -> Times {
  // A ride is a turn for each league, and at least one. Three hours forty minutes is 11 turns.
  spec turns = result.due - letter.heading.at

  claim senders_news.about(letter.to) is some(seen)
    and turns == max(1, atlas.leagues_between(letter.heading.place, seen.place))
  claim result.back_by == if is_ask { some(result.due + turns + 11) } else { none }

  // Nothing is due as it's sent, and no rider is overdue before the dispatch is due.
  claim letter.heading.at < result.due
  claim if result.back_by is some(back) { result.due < back }

  recipient = senders_news.about(letter.to)
    else panic("everyone has news of everyone once the game has begun")
  ride = max(atlas.leagues_between(letter.heading.place, recipient.place), 1)
  due = letter.heading.at + ride

  // An unanswered rider rides the first league home in the last turn of the wait.
  Times { due, back_by: if is_ask { some(due + answer_wait - 1 + ride) } else { none } }
}

// Where a rider has got to. A journey takes one of these ways:
//
//     outbound -> delivered                        a `send` that finds its recipient
//     outbound -> waiting -> homeward -> back      an `ask` that does
//     outbound -> given_up -> back                 either, if the trail goes cold
//
// A rider who has given up still delivers on meeting the recipient. One who has lost the sender
// too has nowhere better to go, and stays at that stage. Any rider who is riding can be captured.
pub type Stage =
  | outbound   // Riding to the recipient.
  | given_up   // Riding back to the sender, with the dispatch.
  | waiting    // With the recipient's column, for an answer.
  | homeward   // Riding back to the asker, with an answer or without.
  | delivered  // This and the rest are ends.
  | back       // With the sender.
  | captured(by: Name)

// Where and when an ask was delivered, and the answer that its rider was then given.
pub data Errand { place: Place, since: Turns, answer: Letter? = none }

pub fn Errand.deadline(self) -> Turns { @since + answer_wait }

// The turn after delivery is always spent resting.
fn Errand.is_time_to_leave(self, now: Turns) -> Bool {
  now >= @deadline() or (@answer is not none and now > @since + 1)
}

// All that a rider finds at one place.
pub data Scene { place: Place, present: List<Name>, patrols: List<Patrol>, news: News }

pub data Patrol { leader: Name, company: Name }

pub type Dispatch {
  pub readonly letter: Letter,
  pub readonly rider: Rider,
  pub readonly trail: List<Place>,  // Each place that the rider has been, in order.
  pub readonly as_of: Turns,        // The turn of the last league, or of the journey's end.
  pub readonly stage: Stage = :outbound,
  pub readonly is_ask: Bool = false,
  pub readonly errand: Errand? = none,
  pub readonly times: Times? = none,  // A dispatch that an earlier build saved has none.
}
  // The trail starts where the letter was written, and each league of it has taken a turn or more.
  claim @trail.size >= 1 and @trail[0] == @letter.heading.place
  claim @letter.heading.at <= @as_of and @trail.size - 1 <= @as_of - @letter.heading.at
  claim every method {
    @letter == old @letter and @is_ask == old @is_ask and @times == old @times
  }

  // An ask's rider has an errand from the delivery on, and no other rider has one.
  claim @is_ask or @errand is none
  claim match @stage {
    :outbound | :given_up => @errand is none
    :waiting | :homeward => @errand is not none
    :delivered => not @is_ask
    :back | :captured(_) => true
  }

pub Dispatch is store.Row {
  version = 2
  fn upgrade(take old: DispatchV1) -> Dispatch { old.upgraded() }
}

pub fn Dispatch.new(
  letter: Letter,
  senders_news: News,
  is_ask: Bool = false,
  times: Times? = none,
) -> Dispatch {
  claim result.letter == letter and result.is_ask == is_ask and result.stage is :outbound
  claim result.trail == [letter.heading.place] and result.times == times
  claim identical(result.rider.news, senders_news)

  Dispatch {
    letter,
    rider: Rider(letter.heading.company, letter.to, senders_news),
    trail: [letter.heading.place],
    as_of: letter.heading.at,
    is_ask,
    times,
  }
}

pub fn Dispatch.place(self) -> Place {
  claim @trail.last() == result

  @trail[@trail.size - 1]
}

pub fn Dispatch.is_riding(self) -> Bool { @stage is :outbound | :given_up | :homeward }

pub fn Dispatch.is_waiting(self) -> Bool { @stage is :waiting }

pub fn Dispatch.is_out(self) -> Bool { @is_riding() or @is_waiting() }

pub fn Dispatch.wants_answer(self) -> Bool { @is_waiting() and @errand?.answer is none }

// The recipient has had the letter, whatever has become of an ask's rider since.
pub fn Dispatch.was_delivered(self) -> Bool { @stage is :delivered or @errand is not none }

// An ask is delivered once, and its rider then keeps any answer. The rider waits for four hours, or
// if answered, until the turn after delivery is past.
pub spec fn Dispatch.carries_on(self, earlier: Dispatch, now: Turns) -> Bool {
  errand = earlier.errand else return false
  turns = now - errand.since
  @errand == errand
    and (@stage is :waiting)
      == (earlier.stage is :waiting and turns < 12 and (errand.answer is none or turns < 2))
}

// The ask was delivered at this place and time, and its rider is waiting there for an answer.
pub spec fn Dispatch.has_begun_errand(self, place: Place, now: Turns) -> Bool {
  @stage is :waiting and @errand == Errand { place, since: now }
}

// The rider has stopped if whoever is being sought is here, and has handed nothing to anyone else.
spec fn Dispatch.has_met_those_at(self, earlier: Dispatch, scene: Scene, now: Turns) -> Bool {
  if earlier.errand is none {
    (@stage is :delivered | :waiting) == scene.present.has(@letter.to)
      and (@stage is not :back or scene.present.has(@letter.from))
      and (@errand is none or @has_begun_errand(scene.place, now))
  } else {
    @carries_on(earlier, now)
      and (@stage is :back) == (@stage is not :waiting and scene.present.has(@letter.from))
  }
}

// The rider takes in the news at this place, and does whatever can be done here.
pub fn Dispatch.look_around(edit self, scene: Scene, now: Turns) {
  require @is_out(), scene.place == @place(), now >= @as_of

  claim @trail == old @trail
  claim @rider.news.comes_from(old @rider.news, scene.news)
  claim @rider.news.covers(old @rider.news) and @rider.news.covers(scene.news)
  claim @has_met_those_at(old self, scene, now)
  claim @stage is not :captured(_)
  claim @as_of == if @is_out() and @errand == old @errand { old @as_of } else { now }

  // Nobody gets a letter, or their rider back, sooner than a rider could have come this way.
  claim (@is_out() and @errand == old @errand) or now - @letter.heading.at >= @trail.size - 1

  @rider.hear(scene.news)
  @turn_back_if_time(now)
  @hand_over(scene, now)
}

fn Dispatch.turn_back_if_time(edit self, now: Turns) {
  @stage = match (@stage, @errand) {
    (:outbound, _) if @rider.is_out_of_patience(now) => :given_up
    (:waiting, some(errand)) if errand.is_time_to_leave(now) => :homeward
    else => return
  }

  @rider.seek(@letter.from)
}

fn Dispatch.hand_over(edit self, scene: Scene, now: Turns) {
  require now >= @as_of

  if @stage is :outbound | :given_up and scene.present.has(@letter.to) {
    @stage = if @is_ask { :waiting } else { :delivered }
    if @is_ask { @errand = Errand { place: scene.place, since: now } }
  } else if @stage is :given_up | :homeward and scene.present.has(@letter.from) {
    @stage = :back
  } else {
    return
  }

  @as_of = now
}

// The rider has just ridden in. A letter that can be handed over here gets past any patrol.
pub fn Dispatch.arrive(edit self, scene: Scene, now: Turns) {
  require @is_riding(), scene.place == @place(), now == @as_of

  claim @trail == old @trail and @as_of == now
  claim @rider.news.comes_from(old @rider.news, scene.news)
  claim @rider.news.covers(old @rider.news) and @rider.news.covers(scene.news)
  claim @has_met_those_at(old self, scene, now)
  claim now - @letter.heading.at >= @trail.size - 1

  // No rider slips past a rival's patrol, and nobody else captures one.
  spec company = (old @letter).heading.company

  claim if @is_riding() { scene.patrols.all(it => it.company == company) }
  claim if @stage is :captured(captor) {
    scene.patrols.any(it => it.leader == captor and it.company != company)
  }

  @look_around(scene, now)
  rival = scene.patrols.first_where(it => it.company != @letter.heading.company) else return
  if @is_riding() { @stage = :captured(rival.leader) }
}

// Rides one league, unless the rider chooses to stay. Returns whether the rider moved.
pub fn Dispatch.ride(edit self, atlas: Atlas, now: Turns) -> Bool {
  require @is_riding(), now > @as_of

  claim @stage == old @stage and @errand == old @errand and identical(@rider.news, old @rider.news)
  claim @trail == if result { old @trail + [@place()] } else { old @trail }
  claim if result { atlas.are_neighbors(old @place(), @place()) }
  claim @as_of == if result { now } else { old @as_of }

  next = @rider.choose_step(atlas, @place(), now) else return false
  @trail.push(next)
  @as_of = now
  true
}

// A waiting rider goes a league with the recipient's column. That may be in the turn in which the
// rider rode in, and then the league is counted against the next turn, in which the rider rests.
pub fn Dispatch.follow(edit self, atlas: Atlas, next: Place, now: Turns) {
  require @is_waiting(), atlas.are_neighbors(@place(), next)

  claim @trail == old @trail + [next] and @stage == old @stage and @errand == old @errand
  claim identical(@rider, old @rider)

  @trail.push(next)
  @as_of = max(now, @as_of + 1)
}

pub fn Dispatch.take_answer(edit self, answer: Letter) {
  require @wants_answer()

  claim old @errand is some(errand) and @errand == Errand { ..errand, answer }
  claim @stage == old @stage and @trail == old @trail and identical(@rider, old @rider)

  edit errand = @errand else panic("a waiting rider has delivered an ask")
  errand.answer = answer
}
