// What a player can do. A refusal depends only on what that player knows, so it gives nothing away.
import ./column { Stance }
import ./protocol { Order }
import ./refusal { Refusal }
import ./state { State }
import ./words { Name }

// This quota, for each player's whole game, keeps one of them from filling the relay.
pub const max_orders = 2_000

pub fn give(edit state: State, player: Name, order: Order) {
  match order {
    :march(town) => {
      goal = state.atlas.town(town) else fail Refusal.no_such_town
      if goal == state.column(player).place { fail Refusal.already_there }
      take_stance(edit state, player, :marching(goal))
    }
    :halt => take_stance(edit state, player, :halted)
  }
}

fn check_in_play(state: State) {
  match state.phase {
    :mustering => fail Refusal.not_begun
    :over => fail Refusal.over
    :running | :paused => {}
  }
}

fn take_stance(edit state: State, player: Name, stance: Stance) {
  check_in_play(state)
  var column = state.column(player)
  if column.orders_given >= max_orders { fail Refusal.quota }
  column.obey(stance, state.now)
  state.record([player], :ordered(player, column.place, stance))
  state.columns.put(player, column)
}
