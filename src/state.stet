// The saved game.
import server/saved_state
import server/store
import ./atlas { Atlas, Place }
import ./audit
import ./chronicle { Chronicle, Entry, EntryId, Event }
import ./column { Column }
import ./dispatch { Dispatch }
import ./game_time { Phase, Turns }
import ./news { News, Sighting }
import ./refusal { Refusal }
import ./words { Name }

// The spec's twenty, and a few to spare.
pub const max_players = 24

// `who` calls an empty company "nobody". These are still Names, since an older save may have them.
const reserved_names: List<Text> = ["nobody", "referee"]

// The SHA-256 hash of the key with which a player signs in.
pub type KeyHash = [u8; 32]

// A dismissed player's name can be used again, so a player is only told of events after `joined`.
pub data Account { key: KeyHash, joined: EntryId }

// A dispatch is known by its sender, and its number among theirs, which counts from 1.
pub type DispatchId = (Name, Size)

pub data DispatchIndexes {
  still_out: store.Index<Turns>,          // By when they were sent.
  waiting: store.Index<Name>,             // By whose column the rider is with.
  unanswered: store.Index<(Name, Name)>,  // By the recipient and the asker.
}

pub DispatchIndexes is store.Indexes<DispatchId, Dispatch> {
  fn add_keys(edit self, _id: DispatchId, dispatch: Dispatch) {
    if dispatch.is_out() { @still_out.add(dispatch.letter.heading.at) }
    if dispatch.is_waiting() { @waiting.add(dispatch.letter.to) }
    if dispatch.wants_answer() { @unanswered.add((dispatch.letter.to, dispatch.letter.from)) }
  }
}

pub type State {
  pub readonly atlas: Frozen<Atlas> = Frozen.of(Atlas.new()),
  pub now: Turns = 0,
  pub readonly phase: Phase = :mustering,
  pub readonly starts: Size = 0,  // This changes each time that the clock is started.
  pub readonly chronicle: Chronicle = store.Table(),
  pub readonly accounts: store.Table<Name, Account> = store.Table(),
  pub columns: store.Table<Name, Column> = store.Table(),
  pub readonly inns: store.Table<Place, News> = store.Table(),  // The word left in each town.
  pub dispatches: store.Table<DispatchId, Dispatch, store.InMemory, DispatchIndexes> =
    store.Table(),
}

pub State is store.Tables

pub const database = saved_state.Database<State>.new()

pub fn State.new() -> State { State {} }

pub State is saved_state.Stored {
  fn rules(before: State, after: State, edit tx: saved_state.Tx) {
    clock = tx.keeps_rule("the clock moves one turn at a time", 0 <= after.now - before.now <= 1)
    proved require clock

    is_phase_fair = audit.is_phase_fair(before, after)
    phases = tx.keeps_rule("a game begins once, and nothing happens after its end", is_phase_fair)
    proved require phases

    // Only if this fails is it worth finding out which of the four rules was broken.
    are_all_fair = audit.are_dispatches_fair(before, after)

    are_fates_final = are_all_fair or audit.are_fates_final(before, after)
    fates = tx.keeps_rule("no dispatch vanishes, is rewritten or ends twice", are_fates_final)
    proved require fates

    are_rides_fair = are_all_fair or audit.are_rides_fair(before, after)
    rides =
      tx.keeps_rule("a rider sets out from the sender, and rides a league a turn", are_rides_fair)
    proved require rides

    are_hand_overs_fair = are_all_fair or audit.are_hand_overs_fair(before, after)
    hand_overs =
      tx.keeps_rule("a dispatch changes hands only where its rider is", are_hand_overs_fair)
    proved require hand_overs

    are_captures_fair = are_all_fair or audit.are_captures_fair(before, after)
    captures = tx.keeps_rule(
      "a dispatch is captured only by riding into a rival's patrol",
      are_captures_fair,
    )
    proved require captures

    is_roster_fair = audit.is_roster_fair(before, after)
    roster =
      tx.keeps_rule("columns join at home and leave only while the game musters", is_roster_fair)
    proved require roster

    are_marches_fair = audit.are_marches_fair(before, after)
    marches =
      tx.keeps_rule("a column moves only by marching, a league of road an hour", are_marches_fair)
    proved require marches

    is_history_kept = audit.is_history_kept(before, after)
    history = tx.keeps_rule("an event is never changed or removed", is_history_kept)
    proved require history

    are_entries_in_order = audit.are_entries_in_order(before, after)
    order = tx.keeps_rule("an event goes at the end, with the present time", are_entries_in_order)
    proved require order

    are_waits_fair = audit.are_waits_fair(before, after)
    tx.guard_rule("a rider who waits for an answer stays with the recipient", are_waits_fair)

    are_fates_told = audit.are_fates_told(before, after)
    tx.guard_rule("a dispatch is read as it ends, once, by its holder alone", are_fates_told)

    are_witnesses_fair = audit.are_witnesses_fair(before, after)
    tx.guard_rule("an event is seen only by those who are there", are_witnesses_fair)
  }
}

// This is the same game, that many turns on, whose chronicle has only had present events added.
pub spec fn State.continues(self, earlier: State, turns: Int) -> Bool {
  identical(@atlas, earlier.atlas)
    and @now == earlier.now + turns
    and @phase == earlier.phase
    and @columns.has_same_origin(earlier.columns)
    and @dispatches.has_same_origin(earlier.dispatches)
    and @chronicle.has_same_origin(earlier.chronicle)
    and @chronicle.size() >= earlier.chronicle.size()
    and every id: EntryId {
      identical(@chronicle.row(id), earlier.chronicle.row(id))
        or (earlier.chronicle.row(id) is none
          and earlier.chronicle.size() < id <= @chronicle.size()
          and @chronicle.row(id)?.at == @now)
    }
}

// The map is set once, as the game is created.
pub fn State.set_map(edit self, atlas: Atlas) {
  require @atlas.place_count() == 0

  @atlas = Frozen.of(atlas)
}

pub fn State.join(edit self, name: Name, company: Name, key: KeyHash) {
  if @phase is not :mustering { fail Refusal.begun }
  if reserved_names.has(name) { fail Refusal.reserved }
  if @accounts.has(name) { fail Refusal.taken }
  if @accounts.size() >= max_players { fail Refusal.full }
  home = @atlas.homes.get(company) else fail Refusal.no_such_company
  @accounts.insert(name, Account { key, joined: @chronicle.size() })
  @columns.insert(name, Column(company, home))
  @announce(:joined(name, company))
}

pub fn State.dismiss(edit self, name: Name) {
  if @phase is not :mustering { fail Refusal.begun }
  if not @accounts.has(name) { fail Refusal.no_such_player }
  @accounts.remove(name)
  @columns.remove(name)
  @announce(:dismissed(name))
}

pub fn State.replace_key(edit self, name: Name, key: KeyHash) {
  if not @accounts.update(name, account => { account.key = key }) { fail Refusal.no_such_player }
}

pub fn State.players(self) -> List<Name> { @columns.all().keys() }

pub fn State.column(self, player: Name) -> Column {
  @columns.get(player) else panic("every player has a column")
}

// These are all of the players who are there, and nobody else.
pub spec fn State.are_those_at(self, players: [Name], place: Place) -> Bool {
  every player: Name {
    players.has(player) == (@columns.row(player)?.place == place)
  }
}

pub fn State.players_at(self, place: Place) -> List<Name> {
  claim @are_those_at(result, place)

  var found = List<Name>()
  for row in @columns.all() {
    if row.read(column => column.place == place) { found.push(row.key()) }
  }

  found
}

// The news has nothing but the word at that inn, and true sightings of the columns that are there.
pub spec fn State.is_only_from(self, news: News, place: Place) -> Bool {
  every player, sighting in news.sightings {
    @inns.row(place)?.about(player) == sighting
      or (@columns.row(player) is some(column)
        and column.place == place
        and sighting == column.sighting(@now))
  }
}

// The news misses no word at that inn, and no column that is there.
pub spec fn State.is_all_from(self, news: News, place: Place) -> Bool {
  (@inns.row(place) is not some(inn) or news.covers(inn)) and every player: Name {
    if @columns.row(player) is some(column) and column.place == place {
      news.is_up_to(player, column.sighting(@now))
    }
  }
}

// All that can be learned at a place: the word at its inn, and the columns that are there.
pub fn State.news_at(self, place: Place) -> News {
  claim @is_only_from(result, place) and @is_all_from(result, place)

  var news = @inns.get(place) else News.new()
  present = @players_at(place)
  for done, player in present {
    invariant @inns.row(place) is not some(inn) or news.covers(inn)
    invariant every seen in present[..done] {
      @columns.row(seen) is some(column) and news.is_up_to(seen, column.sighting(@now))
    }

    news.learn(player, @column(player).sighting(@now))
  }

  news
}

pub fn State.share_news_at(edit self, place: Place) { @tell(@players_at(place), @news_at(place)) }

// Every column stands as it did, though some may know more.
pub spec fn State.has_columns_as(self, other: State) -> Bool {
  @columns.has_same_origin(other.columns) and every player: Name {
    match (@columns.row(player), other.columns.row(player)) {
      (some(mine), some(theirs)) => mine.stands_as(theirs)
      (mine, theirs) => mine is none and theirs is none
    }
  }
}

pub fn State.tell(edit self, players: [Name], news: News) {
  claim identical(self, State { ..old self, columns: @columns }) and @has_columns_as(old self)
  claim every player: Name {
    if (old self).columns.row(player) is some(was) {
      @columns.row(player) is some(column) and column.news.covers(was.news)
    }
  }

  for player in players {
    var column = @column(player)
    column.news.absorb(news)
    @columns.put(player, column)
  }
}

pub fn State.leave_word(edit self, player: Name, sighting: Sighting) {
  var inn = @inns.get(sighting.place) else News.new()
  inn.learn(player, sighting)
  @inns.put(sighting.place, inn)
}

pub fn State.enter_phase(edit self, phase: Phase) {
  claim @has_columns_as(old self)

  // Everyone knows where each company starts.
  if @phase is :mustering {
    for home in @atlas.homes.values() { @tell(@players(), @news_at(home)) }
  }

  if phase is :running { @starts += 1 }
  @phase = phase
  @announce(:phase_changed(phase))
}

pub fn State.record(edit self, take witnesses: List<Name>, take event: Event) {
  @chronicle.insert(@chronicle.size() + 1, Entry { at: @now, witnesses, event })
}

// Tells every player, so it's only for events that are outside the story.
fn State.announce(edit self, take event: Event) { @record(@players(), event) }
