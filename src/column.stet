// One player's column.
import server/store
import ./atlas { Atlas, Place }
import ./game_time { Turns }
import ./news { News, Sighting }
import ./words { Name }

pub const turns_per_league = 3

pub type Stance = halted | patrolling | marching(goal: Place, is_secret: Bool)

// One league of a march: the place that the column left, and when.
pub data Step { from: Place, at: Turns }

pub type Column {
  pub readonly company: Name,
  pub readonly place: Place,
  pub readonly stance: Stance = :halted,
  pub readonly orders_given: Size = 0,
  pub remarks_made: Size = 0,
  pub news: News = News.new(),
  revision: Size = 0,
  pub readonly since: Turns = 0,  // When it last moved or was given an order.
  pub readonly last_step: Step? = none,
} where stance is not :marching(goal, _) or goal != place

pub Column is store.Row

pub fn Column.new(company: Name, home: Place) -> Column { Column { company, place: home } }

// The two differ at most in what they know, and how much of their quotas they've used.
pub spec fn Column.stands_as(self, other: Column) -> Bool {
  @company == other.company
    and @place == other.place
    and @stance == other.stance
    and @revision == other.revision
    and @since == other.since
    and @last_step == other.last_step
}

// The column as others see it.
pub fn Column.sighting(self, now: Turns) -> Sighting {
  claim result.at == now and result.place == @place
  claim result.revision == @revision and result.company == @company
  claim if result.activity is :marching(goal) { @stance == :marching(goal, false) }
  claim if @stance is :marching(goal, false) { result.activity == :marching(goal) }
  claim (result.activity is :patrolling) == (@stance is :patrolling)

  Sighting {
    at: now,
    revision: @revision,
    company: @company,
    place: @place,
    activity: match @stance {
      :halted => :halted
      :patrolling => :patrolling
      :marching(goal, false) => :marching(goal)
      :marching(_, true) => :sneaking
    },
  }
}

// A new order starts the current league afresh, so changing orders can never gain time.
pub fn Column.obey(edit self, stance: Stance, now: Turns) {
  require stance is not :marching(goal, _) or goal != @place

  claim @stance == stance and @place == old @place
  claim @since == now and @revision > old @revision

  @stance = stance
  @since = now
  @revision += 1
  @orders_given += 1
}

pub fn Column.is_due_to_move(self, now: Turns) -> Bool {
  @stance is :marching(_, _) and now - @since >= turns_per_league
}

// Moves one league, and halts if that's the end of the march.
pub fn Column.march(edit self, atlas: Atlas, now: Turns) {
  require @is_due_to_move(now)

  claim atlas.are_neighbors(old @place, @place) and @company == old @company
  claim @since == now and @revision > old @revision

  :marching(goal, _) = @stance else panic("only a marching column is due to move")
  next = atlas.step_toward(@place, goal)
  if next == goal { @stance = :halted }
  @last_step = Step { from: @place, at: now }
  @place = next
  @since = now
  @revision += 1
}
