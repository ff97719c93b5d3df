// Which scores each player has seen, by opening their feed.

import ./state { State }

// Whether no player has seen a score that's still to come. `State.rules` has every change keep this
// so.
pub spec fn are_right(state: State) -> Bool {
  every player: Text {
    if state.visits.row(player) is some(number) { number <= state.next_number }
  }
}

pub proof fn are_right_at_first() { claim are_right(State {}) }

// Returns the number of the first score that arrived after the player's last visit.
pub fn first_unseen(state: State, player: Str) -> Int { state.visits.get(player) else 0 }

// `next_number` is that of the State from which the player's feed was made. Visits that overlap may
// be recorded in either order.
pub fn record(edit state: State, player: Str, next_number: Int) {
  require next_number <= state.next_number
  claim first_unseen(state, player) == max(first_unseen(old state, player), next_number)

  if next_number > first_unseen(state, player) { state.visits.put(player, next_number) }
}
