// The changes that can leave a story waiting for an alert, or take one away. Each keeps the inboxes
// in step. The routes, the tests and the proofs all call these, and package.stet lets no other
// module call their halves.

import ./bests
import ./inboxes
import ./state { Score, ScoreKey, State, Strike }
import ./strikes
import ./visits

pub fn add_score(edit state: State, player: Str, level: Str, score: Score) {
  require score.strike is none

  inboxes.note_score(edit state, player, level, score.points)
  bests.add_score(edit state, player, level, score)
}

// Returns false if the strike needs more than one more batch (see `strikes.try_strike`).
pub fn try_strike(edit state: State, key: ScoreKey, strike: Strike) -> Bool {
  was_best = bests.is_best(state, key)
  if not strikes.try_strike(edit state, key, strike) { return false }
  if was_best { inboxes.note_strike(edit state, key.0, key.1) }
  true
}

// `next_number` is that of the State from which the player's feed was made.
pub fn record_visit(edit state: State, player: Str, next_number: Int) {
  require next_number <= state.next_number

  visits.record(edit state, player, next_number)
  inboxes.note_visit(edit state, player)
}
