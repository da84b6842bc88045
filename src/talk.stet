// Handles one connection. A client hears of a change only once it's on disk.
import error
import net
import tasks
import server/config
import server/listener
import server/rules
import ./chronicle { EntryId }
import ./compaction
import ./feed
import ./lines
import ./orders
import ./protocol
import ./referee
import ./refusal { Refusal }
import ./replay
import ./seats { Seat }
import ./state { database }
import ./ticker
import ./views

const greeting =
  "* Orders Sent on Horseback. Try `map`, `who` and `help`, and then `join NAME COMPANY`.\n"

pub const options: listener.Options = listener.Options {
  idle_timeout: lines.max_silence,
  shutdown_timeout: 4s,
  files_per_connection: 0,
  memory_per_connection: 512 << 10,  // A page of the replay.
}

type Session {
  referee_key: config.Tokens,
  reader: lines.Reader = lines.Reader(),
  seat: Seat = :visitor,
  told: EntryId = 0,  // The last event that was sent.
  is_over: Bool = false,
}

pub fn handle_connection(edit connection: listener.Connection, referee_key: config.Tokens) {
  var session = Session { referee_key }
  connection.send(greeting)
  while not session.is_over {
    line = session.next_line(edit connection)
    status = session.respond(edit connection, line) catch e {
      match e {
        Refusal(refusal) => session.refuse(refusal)
        error.Error(failure) => describe_failure(failure)
        listener.EndReason(reason) => fail reason
        tasks.CancelReason(_) => fail listener.EndReason.aborted
      }
    }

    session.send_events(edit connection)  // So a client sees what its request did before the OK.
    connection.send("{status}\n")
  }
}

// Waits for a request, and meanwhile sends events as they happen.
fn Session.next_line(edit self, edit connection: listener.Connection) -> List<u8> {
  loop {
    @send_events(edit connection)
    news = database.watch(state => feed.page_after(state, @seat, @told) is not none) catch _ {
      fail listener.EndReason.aborted
    }

    line = @reader.read(edit connection, @seat is not :visitor, news.key, () => news.is_due())
    return line else continue
  }
}

fn Session.send_events(edit self, edit connection: listener.Connection) {
  claim before feed.page_after(_, seat, _) { seat == old @seat }

  loop {
    page = feed.page_after(database.state(), @seat, @told) else return
    connection.send(page.lines.map(line => "* {line}\n").join(""))
    @told = page.last
  }
}

// Carries out a request, and returns the line that ends its reply.
fn Session.respond(edit self, edit connection: listener.Connection, line: [u8]) -> Text {
  // An order goes to the column of whoever is signed in here, if their key is still the right one.
  claim before orders.give(state, player, _) {
    old @seat is :player(name, key) and player == name and state.accounts.row(name)?.key == key
  }

  claim before referee.rule(_, _) { old @seat is :referee }
  claim before seats.replace_key(_) { old @seat is :referee }
  claim before views.show(_, seat, _) { seat == old @seat }
  claim before replay.open(_, seat, _) { seat == old @seat }

  @seat.check_held(database.state())
  match protocol.parse(line) {
    :sign_in(request) => {
      if @seat is not :visitor { fail Refusal.signed_in }
      (seat, welcome) = seats.sign_in(connection.socket, request, @referee_key)
      @seat = seat
      "OK {welcome}"
    }
    :ruling(ruling) => {
      if @seat is not :referee { fail Refusal.not_referee }
      if ruling is :step {
        compaction.then_play(() => {
          database.change(rules.no_caller(), (state, _) => referee.rule(edit state, :step))
        })
      } else {
        database.change(rules.no_caller(), (state, _) => referee.rule(edit state, ruling))
        ticker.ruled.wake_all()
      }

      "OK"
    }
    :order(order) => {
      :player(name, _) = @seat else fail Refusal.not_player
      database.change(rules.no_caller(), (state, _) => {
        @seat.check_held(state)  // The referee's change may have come first.
        orders.give(edit state, name, order)
      })

      "OK"
    }
    :query(query) => {
      send_lines(edit connection, views.show(database.state(), @seat, query))
      "OK"
    }
    :replay(player) => {
      var pages = replay.open(database.state(), @seat, player)
      while pages.next_page(database.state()) is some(page) { send_lines(edit connection, page) }
      "OK"
    }
    :rekey(player) => {
      if @seat is not :referee { fail Refusal.not_referee }
      "OK {player} can come back with: resume {player} {seats.replace_key(player)}"
    }
    :quit => {
      @is_over = true
      "OK farewell"
    }
  }
}

fn Session.refuse(edit self, refusal: Refusal) -> Text {
  // A visitor may be guessing keys or speaking another protocol, so their later lines mustn't run.
  if @seat is :visitor and refusal is :unknown | :wrong_key | :try_later { @is_over = true }
  if refusal is :signed_out { @is_over = true }
  "ERR {refusal.code()}: {refusal.message}"
}

// The lines of a reply are indented, so that none can pass for its end or for news.
fn send_lines(edit connection: listener.Connection, reply: [Text]) {
  connection.send(reply.map(line => "  {line}\n").join(""))
}

fn describe_failure(failure: error.Error) -> Text {
  Log.line("can't save a change: {failure}")
  if failure.had_no_effect() {
    return "ERR not_saved: the relay couldn't save that, so try again"
  }

  "ERR unsure: the relay may or may not have saved that, so check before you try again"
}

pub fn send_goodbye(socket: net.Conn, reason: listener.EndReason) {
  match reason {
    :full => _ = Net.write(socket, "ERR busy: the relay has too many connections\n")
    :too_long => _ = Net.write(socket, "ERR too_long: that line is too long\n")
    :draining | :idle | :stopped(_) | :closed | :aborted => {}
  }
}
