// How a rider chooses the way. Nothing here can reach the game's state, so all that a rider has to
// go on is the map, the sender's news, and what `hear` is given along the road.
import server/store
import ./atlas { Atlas, Place }
import ./column { turns_per_league }
import ./game_time { Turns, turns_per_hour }
import ./news { News, Sighting }
import ./words { Name }

// How long a rider waits for a recipient who is overdue.
const patience = 2 * turns_per_hour

// A rider goes to where the quarry was last seen, then on to where it was bound, and waits there.
type Leg = to_sighting | onward | waiting(until: Turns)

pub type Rider {
  pub readonly news: News,
  company: Name,
  pub readonly quarry: Name,  // Whoever the rider is looking for.
  leg: Leg = :to_sighting,
}

pub Rider is store.Row { removed = ["sender"] }

pub fn Rider.new(company: Name, quarry: Name, senders_news: News) -> Rider {
  Rider { news: senders_news, company, quarry }
}

// Later word of the quarry starts the search afresh.
pub fn Rider.hear(edit self, news: News) {
  lead = @lead()
  @news.absorb(news)
  if @lead() != lead { @leg = :to_sighting }
}

// The rider has waited long enough at the end of the trail.
pub fn Rider.is_out_of_patience(self, now: Turns) -> Bool {
  @leg is :waiting(until) and now >= until
}

pub fn Rider.seek(edit self, quarry: Name) {
  @quarry = quarry
  @leg = :to_sighting
}

// Returns the next place to ride to, or none to stay.
pub fn Rider.choose_step(edit self, atlas: Atlas, here: Place, now: Turns) -> Place? uses nothing {
  claim if result is some(next) { atlas.are_neighbors(here, next) }

  @review_search(atlas, here, now)
  goal = match @leg {
    :to_sighting => @lead().place
    :onward => @lead().destination()
    :waiting(_) => here
  }

  if here == goal { return none }
  atlas.step_toward(here, goal, shunned: @news.rival_patrols(@company))
}

fn Rider.review_search(edit self, atlas: Atlas, here: Place, now: Turns) {
  // It's not worth riding into a patrol to ask after a column that has moved on.
  lead = @lead()
  is_guarded = @news.rival_patrols(@company).has(lead.place)
  if @leg is :to_sighting and (here == lead.place or is_guarded) { @leg = :onward }
  if @leg is :onward and here == lead.destination() {
    due = lead.at + turns_per_league * atlas.leagues_between(lead.place, here)
    @leg = :waiting(max(now, due) + patience)
  }
}

fn Rider.lead(self) -> Sighting {
  @news.about(@quarry) else panic("everyone has news of everyone once the game has begun")
}
