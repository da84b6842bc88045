// The saved game.
import server/saved_state
import server/store
import ./atlas { Atlas, Place }
import ./audit
import ./chronicle { Chronicle, Entry, EntryId, Event }
import ./column { Column }
import ./dispatch { Dispatch }
import ./game_time { Phase, Turns }
import ./news { News, Sighting }
import ./refusal { Refusal }
import ./words { Name }

// The spec's twenty, and a few to spare.
pub const max_players = 24

// The SHA-256 hash of the key with which a player signs in.
pub type KeyHash = [u8; 32]

// A dismissed player's name can be used again, so a player is only told of events after `joined`.
pub data Account { key: KeyHash, joined: EntryId }

// A dispatch is known by its sender, and its number among theirs, which counts from 1.
pub type DispatchId = (Name, Size)

// The dispatches that are on the road, by when they were sent.
pub data DispatchIndexes { on_the_road: store.Index<Turns> }

pub DispatchIndexes is store.Indexes<DispatchId, Dispatch> {
  fn add_keys(edit self, _id: DispatchId, dispatch: Dispatch) {
    if dispatch.fate is :on_the_road { @on_the_road.add(dispatch.letter.heading.at) }
  }
}

pub type State {
  pub atlas: Frozen<Atlas> = Frozen.of(Atlas.new()),  // This is set once, as the game is created.
  pub now: Turns = 0,
  pub readonly phase: Phase = :mustering,
  pub readonly chronicle: Chronicle = store.Table(),
  pub readonly accounts: store.Table<Name, Account> = store.Table(),
  pub columns: store.Table<Name, Column> = store.Table(),
  pub readonly inns: store.Table<Place, News> = store.Table(),  // The word left in each town.
  pub dispatches: store.Table<DispatchId, Dispatch, store.InMemory, DispatchIndexes> =
    store.Table(),
}

pub State is store.Tables

pub const database = saved_state.Database<State>.new()

pub fn State.new() -> State { State {} }

pub State is saved_state.Stored {
  fn rules(before: State, after: State, edit tx: saved_state.Tx) {
    audit.check_change(before, after, edit tx)
  }
}

pub fn State.join(edit self, name: Name, company: Name, key: KeyHash) {
  if @phase is not :mustering { fail Refusal.begun }
  if @accounts.has(name) { fail Refusal.taken }
  if @accounts.size() >= max_players { fail Refusal.full }
  home = @atlas.homes.get(company) else fail Refusal.no_such_company
  @accounts.insert(name, Account { key, joined: @chronicle.size() })
  @columns.insert(name, Column(company, home))
  @announce(:joined(name, company))
}

pub fn State.dismiss(edit self, name: Name) {
  if @phase is not :mustering { fail Refusal.begun }
  if not @accounts.has(name) { fail Refusal.no_such_player }
  @accounts.remove(name)
  @columns.remove(name)
  @announce(:dismissed(name))
}

pub fn State.replace_key(edit self, name: Name, key: KeyHash) {
  if not @accounts.update(name, account => { account.key = key }) { fail Refusal.no_such_player }
}

pub fn State.players(self) -> List<Name> { @columns.all().keys() }

pub fn State.column(self, player: Name) -> Column {
  @columns.get(player) else panic("every player has a column")
}

pub fn State.players_at(self, place: Place) -> List<Name> {
  claim every player in result { @columns.row(player)?.place == place }

  var found = List<Name>()
  for row in @columns.all() {
    if row.read(column => column.place == place) { found.push(row.key()) }
  }

  found
}

// All that can be learned at a place: the word at its inn, and the columns that are there.
pub fn State.news_at(self, place: Place) -> News {
  claim every player, sighting in result.sightings {
    @inns.row(place)?.about(player) == sighting
      or (@columns.row(player) is some(column)
        and column.place == place
        and sighting == column.sighting(@now))
  }

  var news = @inns.get(place) else News.new()
  for player in @players_at(place) { news.learn(player, @column(player).sighting(@now)) }
  news
}

pub fn State.share_news_at(edit self, place: Place) { @tell(@players_at(place), @news_at(place)) }

pub fn State.tell(edit self, players: [Name], news: News) {
  for player in players {
    var column = @column(player)
    column.news.absorb(news)
    @columns.put(player, column)
  }
}

pub fn State.leave_word(edit self, player: Name, sighting: Sighting) {
  var inn = @inns.get(sighting.place) else News.new()
  inn.learn(player, sighting)
  @inns.put(sighting.place, inn)
}

pub fn State.enter_phase(edit self, phase: Phase) {
  // Everyone knows where each company starts.
  if @phase is :mustering {
    for home in @atlas.homes.values() { @tell(@players(), @news_at(home)) }
  }

  @phase = phase
  @announce(:phase_changed(phase))
}

pub fn State.record(edit self, take witnesses: List<Name>, take event: Event) {
  @chronicle.insert(@chronicle.size() + 1, Entry { at: @now, witnesses, event })
}

// Tells every player, so it's only for events that are outside the story.
fn State.announce(edit self, take event: Event) { @record(@players(), event) }
