// How a rider chooses the way. Nothing here can reach the game's state, so all that a rider has to
// go on is the map, the sender's news, and what `hear` is given along the road.
import server/store
import ./atlas { Atlas, Place }
import ./news { News, Sighting }
import ./words { Name }

// A rider goes to where the quarry was last seen, and then on to where it was bound.
type Leg = to_sighting | onward

pub type Rider { pub readonly news: News, quarry: Name, leg: Leg = :to_sighting }

pub Rider is store.Row

pub fn Rider.new(recipient: Name, senders_news: News) -> Rider {
  Rider { news: senders_news, quarry: recipient }
}

// Later word of the quarry starts the search afresh.
pub fn Rider.hear(edit self, news: News) {
  lead = @lead()
  @news.absorb(news)
  if @lead() != lead { @leg = :to_sighting }
}

// Returns the next place to ride to, or none to stay.
pub fn Rider.choose_step(edit self, atlas: Atlas, here: Place) -> Place? {
  claim if result is some(next) { atlas.are_neighbors(here, next) }

  lead = @lead()
  if here == lead.place { @leg = :onward }
  goal = match @leg {
    :to_sighting => lead.place
    :onward => lead.destination()
  }

  if here == goal { none } else { atlas.step_toward(here, goal) }
}

fn Rider.lead(self) -> Sighting {
  @news.about(@quarry) else panic("everyone has news of everyone once the game has begun")
}
