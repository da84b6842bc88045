// Handles one connection, and sends its replies and events. A client hears of a change only once
// it's on disk.
import error
import net
import tasks
import server/config
import server/listener
import ./chronicle { EntryId }
import ./feed
import ./lines
import ./refusal { Refusal }
import ./requests
import ./seats { Seat }
import ./state { database }

const greeting =
  "* Orders Sent on Horseback. Try `map`, `who` and `help`, and then `join NAME COMPANY`.\n"

pub const options: listener.Options = listener.Options {
  idle_timeout: lines.max_silence,
  shutdown_timeout: 4s,
  files_per_connection: 0,
  memory_per_connection: 512 << 10,  // A page of the replay.
}

type Session {
  referee_key: config.Tokens,
  reader: lines.Reader = lines.Reader(),
  seat: Seat = :visitor,
  told: EntryId = 0,  // The last event that was sent.
  is_over: Bool = false,
}

pub fn handle_connection(edit connection: listener.Connection, referee_key: config.Tokens) {
  var session = Session { referee_key }
  connection.send(greeting)
  while not session.is_over {
    line = session.next_line(edit connection)
    status = session.respond(edit connection, line) catch e {
      match e {
        Refusal(refusal) => session.refuse(refusal)
        error.Error(failure) => describe_failure(failure)
        listener.EndReason(reason) => fail reason
        tasks.CancelReason(_) => fail listener.EndReason.aborted
      }
    }

    session.send_events(edit connection)  // So a client sees what its request did before the OK.
    connection.send("{status}\n")
  }
}

// Waits for a request, and meanwhile sends events as they happen.
fn Session.next_line(edit self, edit connection: listener.Connection) -> List<u8> {
  loop {
    @send_events(edit connection)
    news = database.watch(state => feed.page_after(state, @seat, @told) is not none) catch _ {
      fail listener.EndReason.aborted
    }

    line = @reader.read(edit connection, @seat is not :visitor, news.key, () => news.is_due())
    return line else continue
  }
}

fn Session.send_events(edit self, edit connection: listener.Connection) {
  claim before feed.page_after(_, seat, _) { seat == old @seat }

  loop {
    page = feed.page_after(database.state(), @seat, @told) else return
    connection.send(page.lines.map(line => "* {line}\n").join(""))
    @told = page.last
  }
}

// Sends the reply to a request, and returns the line that is to end it.
fn Session.respond(edit self, edit connection: listener.Connection, line: [u8]) -> Text {
  // A request is made as whoever is signed in here.
  claim before requests.carry_out(seat, _, _, _) { seat == old @seat }

  match requests.carry_out(@seat, line, connection.socket, @referee_key) {
    :done => "OK"
    :shown(reply) => {
      send_lines(edit connection, reply)
      "OK"
    }
    :replay(replay) => {
      var pages = copy replay
      while pages.next_page(database.state()) is some(page) { send_lines(edit connection, page) }
      "OK"
    }
    :signed_in(seat, welcome) => {
      @seat = seat
      "OK {welcome}"
    }
    :new_key(player, key) => "OK {player} can come back with: resume {player} {key}"
    :quit => {
      @is_over = true
      "OK farewell"
    }
  }
}

fn Session.refuse(edit self, refusal: Refusal) -> Text {
  // A visitor may be guessing keys or speaking another protocol, so their later lines mustn't run.
  if @seat is :visitor and refusal is :unknown | :wrong_key | :try_later { @is_over = true }
  if refusal is :signed_out { @is_over = true }
  "ERR {refusal.code()}: {refusal.message}"
}

// The lines of a reply are indented, so that none can pass for its end or for news.
fn send_lines(edit connection: listener.Connection, reply: [Text]) {
  connection.send(reply.map(line => "  {line}\n").join(""))
}

fn describe_failure(failure: error.Error) -> Text {
  Log.line("can't save a change: {failure}")
  if failure.had_no_effect() {
    return "ERR not_saved: the relay couldn't save that, so try again"
  }

  "ERR unsure: the relay may or may not have saved that, so check before you try again"
}

pub fn send_goodbye(socket: net.Conn, reason: listener.EndReason) {
  match reason {
    :full => _ = Net.write(socket, "ERR busy: the relay has too many connections\n")
    :too_long => _ = Net.write(socket, "ERR too_long: that line is too long\n")
    :draining | :idle | :stopped(_) | :closed | :aborted => {}
  }
}
