// Keeps each player's personal bests in step with their scores. Feeds and rankings compare only the
// bests, since no other score moves anyone, and most attempts at a level aren't one.

part bests_spec

import ./state { Best, Points, Preparation, Score, ScoreKey, State }

pub fn add_score(edit state: State, player: Str, level: Str, score: Score) {
  require score.strike is none
  claim if are_right(old state) { are_right(state) }
  claim standing(state, (player, level, old state.next_number)) == score

  key = (player, level, state.next_number)
  if beats(score.points, best_points(state, player, level)) {
    state.bests.insert(key, Best { number: state.next_number, points: score.points, at: score.at })
  }

  state.scores.insert(key, score)
  state.next_number += 1
}

// A first score is a best, whatever its points.
pub fn beats(points: Points, best: Points?) -> Bool { points > (best else return true) }

// Returns none if the player has no score on the level.
pub fn best_points(state: State, player: Str, level: Str) -> Points? {
  claim if result is some(points) {
    any number: Int { best_at(state, (player, level, number))?.points == points }
  }

  claim if are_right(state) {
    every number: Int {
      if best_at(state, (player, level, number)) is some(best) {
        result is some(points) and best.points <= points
      }
    }
  }

  latest = state.bests.all().under((player, level)).reversed().limit(1).keys()
  key = try latest.first()
  if preparation(state, player, level) is some(it) and it.holds(key.2) {
    false_best = state.bests.get((player, level, it.number)) else panic("only a best hides others")
    return false_best.points
  }

  best = state.bests.get(key) else panic("the key is the table's own")
  prove key == (player, level, key.2)
  prove state.bests.row((player, level, key.2))?.points == best.points
  prove every number: Int {
    if state.bests.row((player, level, number)) is not none { number <= key.2 }
  }

  best.points
}

// Returns the number of the player's last score on the level that stands, even if it isn't a best.
pub fn latest_number(state: State, player: Str, level: Str) -> Int? {
  claim is_latest(result, state, player, level)

  own = state.scores.all_by(it => it.standing).under((player, level))
  key = try own.reversed().limit(1).keys().first()
  prove key == (player, level, key.2)
  key.2
}

pub fn is_best(state: State, key: ScoreKey) -> Bool {
  claim result == (best_at(state, key) is not none)

  state.bests.has(key) and not is_held(state, key)
}

// Whether a row of `bests` with this key is held back for a strike, and so isn't a best yet.
pub fn is_held(state: State, key: ScoreKey) -> Bool {
  preparation(state, key.0, key.1) is some(it) and it.holds(key.2)
}

pub fn preparation(state: State, player: Str, level: Str) -> Preparation? {
  claim result == state.preparations.row((player, level))

  // A feed asks this very often, and there's seldom any.
  if state.preparations.size() == 0 { return none }
  state.preparations.get((player, level))
}
