// Who is on a connection, and how they prove it.
import codec
import net
import sha256
import server/auth_throttle
import server/config
import server/rules
import ./protocol { SignIn }
import ./refusal { Refusal }
import ./state { database, KeyHash, State }
import ./words { Name }

pub type Seat = visitor | player(name: Name, key: KeyHash) | referee

// The referee can take a player's seat away while their connection is open.
pub fn Seat.is_held(self, state: State) -> Bool {
  :player(name, key) = self else return true
  state.accounts.get(name)?.key == key
}

pub fn Seat.check_held(self, state: State) {
  if not @is_held(state) { fail Refusal.signed_out }
}

// Returns the seat, and what to tell the client.
pub fn sign_in(socket: net.Conn, request: SignIn, referee_key: config.Tokens) -> (Seat, Text) {
  match request {
    :join(name, company) => {
      key = new_key()
      hash = sha256.sha256(key)
      database.change(rules.no_caller(), (state, _) => state.join(name, company, hash))
      (:player(name, hash), "welcome. If you're cut off, come back with: resume {name} {key}")
    }
    :resume(name, key) => {
      hash = sha256.sha256(key)
      origin = auth_throttle.from_conn(socket).unless_long_token_text(key)
      check_outcome(auth_throttle.attempt(origin, () => {
        if Seat.player(name, hash).is_held(database.state()) { some(name) } else { none }
      }))

      (:player(name, hash), "welcome back")
    }
    :referee(key) => {
      text = key.utf8() else fail Refusal.wrong_key
      check_outcome(auth_throttle.verify_token_text(socket, text, referee_key))
      (:referee, "you are the referee")
    }
  }
}

// Gives a player a new key in place of one that's lost or stolen, and returns it.
pub fn replace_key(player: Name) -> Text {
  key = new_key()
  hash = sha256.sha256(key)
  database.change(rules.no_caller(), (state, _) => state.replace_key(player, hash))
  key
}

fn new_key() -> Text { codec.hex(Random.bytes(16)) }

fn check_outcome<T: Owned>(outcome: auth_throttle.Outcome<T>) {
  match outcome {
    :valid(_) => {}
    :invalid => fail Refusal.wrong_key
    :try_later => fail Refusal.try_later
  }
}
