// Keeps each player's personal bests in step with their scores. Feeds and rankings read only the
// bests, since no other score moves anyone, and most attempts at a level aren't one.

import ./state { Best, Score, ScoreKey, State, Strike }

pub fn add_score(edit state: State, player: Str, level: Str, score: Score) {
  key = (player, level, state.next_number)
  latest = state.bests.all().under((player, level)).reversed().limit(1).values()
  if latest.all(best => score.points > best.points) {
    state.bests.insert(key, Best { number: state.next_number, points: score.points, at: score.at })
  }

  state.scores.insert(key, score)
  state.next_number += 1
}

// A score that's already struck keeps its first strike.
pub fn strike_score(edit state: State, key: ScoreKey, strike: Strike) {
  score = state.scores.get(key) else panic("only a stored score is struck")
  if score.strike is not none { return }

  state.scores.put(key, Score { ..score, strike })
  if state.bests.has(key) {
    state.bests.remove(key)
    restore_bests(edit state, key.0, key.1)
  }
}

// Adds the scores that would have been bests but for one that has now been struck.
fn restore_bests(edit state: State, player: Str, level: Str) {
  var to_beat = -1
  for (key, score) in state.scores.all().under((player, level)).to_list() {
    if score.strike is not none or score.points <= to_beat { continue }

    to_beat = score.points
    if not state.bests.has(key) {
      state.bests.insert(key, Best { number: key.2, points: score.points, at: score.at })
    }
  }
}
