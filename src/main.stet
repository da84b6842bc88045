// REFEREE_KEY=… horseback --listen HOST:PORT [--data DIR] [--map FILE] [--pace 5s]
//
// The relay for a convention game in which messages travel by rider. README.md has the commands.
import cli
import io
import net
import settings
import system
import tasks
import server/config
import server/listener
import server/rules
import server/saved_state
import ./atlas { Atlas }
import ./column
import ./compaction { Compactor, Save }
import ./dispatch
import ./lines
import ./map_file
import ./orders
import ./post
import ./referee
import ./requests
import ./rider
import ./seats
import ./secrecy
import ./state { database }
import ./talk
import ./ticker
import ./turn

// A rider gets news only from its sender and from the scenes on its way, and claims on these
// functions say which news that is.
claim never uses dispatch.Dispatch.new except [orders.send]
claim never uses dispatch.Dispatch.look_around except [post.move_riders]
claim never uses rider.Rider.hear except [dispatch.Dispatch.look_around]

// Only an order gives a rider an answer.
claim never uses dispatch.Dispatch.take_answer except [orders.answer]

// There's no other way to give an order or a ruling than the one that checks who is asking.
claim never uses column.Column.obey except [orders.give]
claim never uses orders.give except [requests.carry_out]
claim never uses referee.rule except [requests.carry_out]
claim never uses seats.replace_key except [requests.carry_out]
claim never uses requests.carry_out except [talk.Session.respond]

// Nor can what those do be done behind their backs.
claim never uses state.State.enter_phase except [referee.rule]
claim never uses state.State.dismiss except [referee.rule]
claim never uses state.State.replace_key except [seats.replace_key]
claim never uses turn.play except [referee.rule, ticker.run]

const max_key_size = 1_000

// The longest key fits on the line that signs the referee in.
claim "referee ".size + max_key_size <= lines.max_size

data Options is cli.Cli {
  listen: net.Address,  // where players connect
  data: cli.File?,      // the folder that holds the game (data by default)
  map: cli.File?,       // the map for a new game (there's one built in)
  pace: Duration = 5s,  // the real time that a turn takes
}

// The exit code is 2 for a bad setting, 3 if the data is in use, 4 if it's damaged, and 1 for any
// other failure.
fn main() {
  system.private_file_modes()  // so that this machine's other users can't read the dispatches
  options = cli.read<Options>("horseback")
  if options.pace < 10ms { fail config.exit_error(2, "--pace has to be at least 10ms") }
  referee_key = read_referee_key()
  data: Path = options.data?.path() else "data"
  given_map = if options.map is some(file) { some(read_map(file.path())) } else { none }

  // A turn is one change, which writes every moving rider's trail. If that were ever refused as too
  // large, the clock would stop for good. The players' quotas limit it instead.
  store_options = saved_state.Options { max_change_bytes: system.no_limit }
  with saved_state.Store = database.open_in(data, store_options),
      Compactor = Save(data),
      compaction.Lock = compaction.new_lock() {
    set_up_map(given_map)
    database.upkeep().run(() => serve(options.listen, options.pace, referee_key))
  }
}

// The library refuses the other keys that couldn't be typed, such as one that ends with a space.
fn read_referee_key() -> config.Tokens {
  tokens = config.token_from_env("REFEREE_KEY", "referee")
  key = settings.secret("REFEREE_KEY") else panic("the key has just been read")
  if key.expose().size > max_key_size {
    fail config.exit_error(2, "REFEREE_KEY can't be longer than {max_key_size} bytes")
  }

  tokens
}

fn read_map(file: Path) -> Atlas {
  text = io.read_text(file, map_file.max_file_size) catch e {
    fail config.exit_error(2, "can't read the map: {e}")
  }

  map_file.parse(text) catch e { fail config.exit_error(2, "can't use the map: {e}") }
}

// A game keeps the map that it was created with, since its columns and riders are somewhere on it.
fn set_up_map(given: Atlas?) {
  saved = database.state().atlas
  if saved.place_count() == 0 {
    atlas = given else map_file.built_in()
    database.change(rules.no_caller(), (state, _) => state.set_map(atlas))
  } else if given is some(atlas) and atlas != saved.value {
    fail config.exit_error(2, "the saved game has another map, so use a new --data folder")
  }
}

fn serve(address: net.Address, pace: Duration, referee_key: config.Tokens) {
  has_listened = listener.serve(
    address.host,
    address.port,
    talk.options,
    port => Console.line("listening on {address.line_with_port(port)}"),
    connection => talk.handle_connection(edit connection, referee_key),
    talk.send_goodbye,
    background: () => { _ = tasks.all(() => ticker.run(pace), compaction.run) },
  )
  if not has_listened { tasks.quit(1) }
}
