// A message, its rider's journey and its fate. Other modules can't write a dispatch's fields.
import server/store
import ./atlas { Atlas, Place }
import ./game_time { Turns, turns_per_hour }
import ./news { News, Sighting }
import ./rider { Rider }
import ./words { Name, Words }

const answer_wait = 4 * turns_per_hour

// The heading says where and when the letter was written.
pub data Letter { from: Name, to: Name, heading: Sighting, words: Words }

// When the sender expects a dispatch to arrive, and an ask's rider to be home.
pub data Times { due: Turns, back_by: Turns? }

// This goes by the sender's news. The recipient's true place would give away a column that has
// moved unseen.
pub fn reckon_times(atlas: Atlas, letter: Letter, senders_news: News, is_ask: Bool) -> Times {
  // A ride is a turn for each league, and at least one. Three hours forty minutes is 11 turns.
  spec turns = result.due - letter.heading.at

  claim senders_news.about(letter.to) is some(seen)
    and turns == max(1, atlas.leagues_between(letter.heading.place, seen.place))
  claim result.back_by == if is_ask { some(result.due + turns + 11) } else { none }

  // Nothing is due as it's sent, and no rider is overdue before the dispatch is due.
  claim letter.heading.at < result.due
  claim if result.back_by is some(back) { result.due < back }

  recipient = senders_news.about(letter.to)
    else panic("everyone has news of everyone once the game has begun")
  ride = max(atlas.leagues_between(letter.heading.place, recipient.place), 1)
  due = letter.heading.at + ride

  // An unanswered rider rides the first league home in the last turn of the wait.
  Times { due, back_by: if is_ask { some(due + answer_wait - 1 + ride) } else { none } }
}

pub type Fate = on_the_road | delivered | captured(by: Name) | returned

// What an ask's rider does once it has been delivered, which was at this place and time.
pub data Errand { place: Place, since: Turns, stage: Stage = :waiting, answer: Letter? = none }

pub type Stage = waiting | homeward | back | captured(by: Name)

pub fn Errand.deadline(self) -> Turns { @since + answer_wait }

// The turn after delivery is always spent resting.
fn Errand.is_time_to_leave(self, now: Turns) -> Bool {
  now >= @deadline() or (@answer is not none and now > @since + 1)
}

// All that a rider finds at one place.
pub data Scene { place: Place, present: List<Name>, patrols: List<Patrol>, news: News }

pub data Patrol { leader: Name, company: Name }

pub type Dispatch {
  pub readonly letter: Letter,
  pub readonly rider: Rider,
  pub readonly trail: List<Place>,  // Each place that the rider has been, in order.
  pub readonly as_of: Turns,        // The turn of the last league, or of the journey's end.
  pub readonly fate: Fate = :on_the_road,
  pub readonly is_ask: Bool = false,
  pub readonly errand: Errand? = none,
  pub readonly times: Times? = none,  // A dispatch that an earlier build saved has none.
}
  // The trail starts where the letter was written, and each league of it has taken a turn or more.
  claim @trail.size >= 1 and @trail[0] == @letter.heading.place
  claim @letter.heading.at <= @as_of and @trail.size - 1 <= @as_of - @letter.heading.at
  claim every method {
    @letter == old @letter and @is_ask == old @is_ask and @times == old @times
  }
  claim (@errand is not none) == (@is_ask and @fate is :delivered)

pub Dispatch is store.Row

pub fn Dispatch.new(
  letter: Letter,
  senders_news: News,
  is_ask: Bool = false,
  times: Times? = none,
) -> Dispatch {
  claim result.letter == letter and result.is_ask == is_ask and result.fate is :on_the_road
  claim result.trail == [letter.heading.place] and result.times == times
  claim identical(result.rider.news, senders_news)

  Dispatch {
    letter,
    rider: Rider(letter.from, letter.heading.company, letter.to, senders_news),
    trail: [letter.heading.place],
    as_of: letter.heading.at,
    is_ask,
    times,
  }
}

pub fn Dispatch.place(self) -> Place {
  claim @trail.last() == result

  @trail[@trail.size - 1]
}

pub fn Dispatch.is_waiting(self) -> Bool { @errand?.stage is some(:waiting) }

pub fn Dispatch.wants_answer(self) -> Bool { @is_waiting() and @errand?.answer is none }

pub fn Dispatch.is_back(self) -> Bool { @errand?.stage is some(:back) }

// The rider is looking for the recipient or the sender.
pub fn Dispatch.is_riding(self) -> Bool {
  @fate is :on_the_road or @errand?.stage is some(:homeward)
}

pub fn Dispatch.is_out(self) -> Bool { @is_riding() or @is_waiting() }

pub spec fn Dispatch.captor(self) -> Name? {
  match (@fate, @errand?.stage) {
    (:captured(name), _) | (_, some(:captured(name))) => name
    else => none
  }
}

// An ask is delivered once, and its rider then keeps any answer. The rider waits for four hours, or
// if answered, until the turn after delivery is past.
pub spec fn Dispatch.carries_on(self, earlier: Errand, now: Turns) -> Bool {
  turns = now - earlier.since
  @errand is some(errand)
    and errand == Errand { ..earlier, stage: errand.stage }
    and (errand.stage is :waiting)
      == (earlier.stage is :waiting and turns < 12 and (earlier.answer is none or turns < 2))
}

// The rider has stopped if whoever is being sought is here, and has handed nothing to anyone else.
spec fn Dispatch.has_met_those_at(self, earlier: Dispatch, scene: Scene, now: Turns) -> Bool {
  match earlier.errand {
    none => (@fate is :delivered) == scene.present.has(@letter.to)
      and (@fate is not :returned or scene.present.has(@letter.from))
      and (@errand is none or @errand == Errand { place: scene.place, since: now })
    some(errand) => @carries_on(errand, now)
      and @is_back() == (not @is_waiting() and scene.present.has(@letter.from))
  }
}

// The rider takes in the news at this place, and does whatever can be done here.
pub fn Dispatch.look_around(edit self, scene: Scene, now: Turns) {
  require @is_out(), scene.place == @place(), now >= @as_of

  claim @trail == old @trail
  claim @rider.news.comes_from(old @rider.news, scene.news)
  claim @rider.news.covers(old @rider.news) and @rider.news.covers(scene.news)
  claim @has_met_those_at(old self, scene, now)
  claim @captor() is none
  claim @as_of == if @is_out() and @fate == old @fate { old @as_of } else { now }

  // Nobody gets a letter, or their rider back, sooner than a rider could have come this way.
  claim (@is_out() and @fate == old @fate) or now - @letter.heading.at >= @trail.size - 1

  @rider.hear(scene.news)
  if @errand is none { @try_to_deliver(scene, now) } else { @see_to_errand(scene, now) }
}

fn Dispatch.try_to_deliver(edit self, scene: Scene, now: Turns) {
  require @fate is :on_the_road, now >= @as_of

  @rider.give_up_if_overdue(now)
  if scene.present.has(@letter.to) {
    @fate = :delivered
    if @is_ask { @errand = Errand { place: scene.place, since: now } }
  } else if @rider.has_given_up() and scene.present.has(@letter.from) {
    @fate = :returned
  }

  if @fate is not :on_the_road { @as_of = now }
}

fn Dispatch.see_to_errand(edit self, scene: Scene, now: Turns) {
  require now >= @as_of

  edit errand = @errand else panic("the ask has been delivered")
  if errand.stage is :waiting and errand.is_time_to_leave(now) {
    errand.stage = :homeward
    @rider.turn_back()
  }

  if errand.stage is :homeward and scene.present.has(@letter.from) {
    errand.stage = :back
    @as_of = now
  }
}

// The rider has just ridden in. A letter that can be handed over here gets past any patrol.
pub fn Dispatch.arrive(edit self, scene: Scene, now: Turns) {
  require @is_riding(), scene.place == @place(), now == @as_of

  claim @trail == old @trail and @as_of == now
  claim @rider.news.comes_from(old @rider.news, scene.news)
  claim @rider.news.covers(old @rider.news) and @rider.news.covers(scene.news)
  claim @has_met_those_at(old self, scene, now)
  claim now - @letter.heading.at >= @trail.size - 1

  // No rider slips past a rival's patrol, and nobody else captures one.
  spec company = (old @letter).heading.company

  claim if @is_riding() { scene.patrols.all(it => it.company == company) }
  claim if @captor() is some(captor) {
    scene.patrols.any(it => it.leader == captor and it.company != company)
  }

  @look_around(scene, now)
  rival = scene.patrols.first_where(it => it.company != @letter.heading.company) else return
  if not @is_riding() { return }
  if edit @errand is some(errand) {
    errand.stage = :captured(rival.leader)
  } else {
    @fate = :captured(rival.leader)
  }
}

// Rides one league, unless the rider chooses to stay. Returns whether the rider moved.
pub fn Dispatch.ride(edit self, atlas: Atlas, now: Turns) -> Bool {
  require @is_riding(), now > @as_of

  claim @fate == old @fate and @errand == old @errand and identical(@rider.news, old @rider.news)
  claim @trail == if result { old @trail + [@place()] } else { old @trail }
  claim if result { atlas.are_neighbors(old @place(), @place()) }
  claim @as_of == if result { now } else { old @as_of }

  next = @rider.choose_step(atlas, @place(), now) else return false
  @trail.push(next)
  @as_of = now
  true
}

// A waiting rider goes a league with the recipient's column. That may be in the turn in which the
// rider rode in, and then the league is counted against the next turn, in which the rider rests.
pub fn Dispatch.follow(edit self, atlas: Atlas, next: Place, now: Turns) {
  require @is_waiting(), atlas.are_neighbors(@place(), next)

  claim @trail == old @trail + [next] and @errand == old @errand
  claim identical(@rider, old @rider)

  @trail.push(next)
  @as_of = max(now, @as_of + 1)
}

pub fn Dispatch.take_answer(edit self, answer: Letter) {
  require @wants_answer()

  claim old @errand is some(errand) and @errand == Errand { ..errand, answer }
  claim @trail == old @trail and identical(@rider, old @rider)

  edit errand = @errand else panic("a waiting rider has delivered an ask")
  errand.answer = answer
}
