// Keeps each player's personal bests in step with their scores. Feeds and rankings compare only the
// bests, since no other score moves anyone, and most attempts at a level aren't one.

part bests_spec, bests_reading

import server/store
import ./bounds
import ./paging { Paging }
import ./state { Best, Points, Preparation, Score, ScoreKey, State }

pub fn add_score(edit state: State, player: Str, level: Str, score: Score) {
  require score.strike is none
  claim if are_right(old state) { are_right(state) }
  claim standing(state, (player, level, old state.next_number)) == score

  key = (player, level, state.next_number)
  if beats(score.points, best_points(state, player, level)) {
    state.bests.insert(key, Best { number: state.next_number, points: score.points, at: score.at })
  }

  state.scores.insert(key, score)
  state.next_number += 1
}

// A first score is a best, whatever its points.
pub fn beats(points: Points, best: Points?) -> Bool { points > (best else return true) }

// Returns the number of the player's last score on the level that stands, even if it isn't a best.
pub fn latest_number(state: State, player: Str, level: Str) -> Int? {
  claim is_latest_score(result, state, player, level)

  own = state.scores.all_by(it => it.standing).under((player, level))
  key = try own.reversed().limit(1).keys().first()
  prove key == (player, level, key.2)
  key.2
}
