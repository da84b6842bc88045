// Carries out a request, if whoever made it may. Any change is on disk before this returns.
import net
import server/config
import server/rules
import ./compaction
import ./orders
import ./protocol { Order, Ruling }
import ./referee
import ./refusal { Refusal }
import ./replay { Replay }
import ./seats { Seat }
import ./state { database }
import ./ticker
import ./views
import ./words { Name }

pub type Outcome =
  | done
  | shown(lines: List<Text>)
  | replay(Replay)
  | signed_in(seat: Seat, welcome: Text)
  | new_key(player: Name, key: Text)
  | quit

pub fn carry_out(seat: Seat, line: [u8], socket: net.Conn, referee_key: config.Tokens) -> Outcome {
  // An order goes to the column of whoever has this seat, if their key is still the right one.
  claim before orders.give(state, player, _) {
    seat is :player(name, key) and player == name and state.accounts.row(name)?.key == key
  }

  claim before referee.rule(_, _) { seat is :referee }
  claim before seats.replace_key(_) { seat is :referee }
  claim before views.show(_, viewer, _) { viewer == seat }
  claim before replay.open(_, viewer, _) { viewer == seat }

  seat.check_held(database.state())
  match protocol.parse(line) {
    :sign_in(request) => {
      if seat is not :visitor { fail Refusal.signed_in }
      (new_seat, welcome) = seats.sign_in(socket, request, referee_key)
      :signed_in(new_seat, welcome)
    }
    :ruling(ruling) => {
      if seat is not :referee { fail Refusal.not_referee }
      make_ruling(ruling)
      :done
    }
    :order(order) => {
      give_order(seat, order)
      :done
    }
    :query(query) => :shown(views.show(database.state(), seat, query))
    :replay(player) => :replay(replay.open(database.state(), seat, player))
    :rekey(player) => {
      if seat is not :referee { fail Refusal.not_referee }
      :new_key(player, seats.replace_key(player))
    }
    :quit => :quit
  }
}

fn give_order(seat: Seat, order: Order) {
  :player(name, _) = seat else fail Refusal.not_player
  database.change(rules.no_caller(), (state, _) => {
    seat.check_held(state)  // The referee's change may have come first.
    orders.give(edit state, name, order)
  })
}

fn make_ruling(ruling: Ruling) {
  if ruling is :step {
    compaction.then_play(() => save_ruling(ruling))
  } else {
    save_ruling(ruling)
    ticker.ruled.wake_all()
  }
}

fn save_ruling(ruling: Ruling) {
  database.change(rules.no_caller(), (state, _) => referee.rule(edit state, ruling))
}
