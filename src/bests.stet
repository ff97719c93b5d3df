// Keeps each player's personal bests in step with their scores. Feeds and rankings compare only the
// bests, since no other score moves anyone, and most attempts at a level aren't one.

part bests_spec

import ./state { Best, Score, ScoreKey, State, Strike }

pub fn add_score(edit state: State, player: Str, level: Str, score: Score) {
  require score.strike is none
  claim if are_right(old state) { are_right(state) }
  claim standing(state, (player, level, old state.next_number)) == score

  key = (player, level, state.next_number)
  if score.points > best_points(state, player, level) {
    state.bests.insert(key, Best { number: state.next_number, points: score.points, at: score.at })
  }

  state.scores.insert(key, score)
  state.next_number += 1
}

// Returns -1 if the player has no score on the level.
pub fn best_points(state: State, player: Str, level: Str) -> Int {
  claim result == -1
    or any number: Int { state.bests.row((player, level, number))?.points == result }
  claim if are_right(state) {
    every number: Int {
      if state.bests.row((player, level, number)) is some(best) { best.points <= result }
    }
  }

  latest = state.bests.all().under((player, level)).reversed().limit(1).keys()
  key = latest.first() else return -1
  best = state.bests.get(key) else panic("the key is the table's own")
  prove key == (player, level, key.2)
  prove state.bests.row((player, level, key.2))?.points == best.points
  prove every number: Int {
    if state.bests.row((player, level, number)) is not none { number <= key.2 }
  }

  best.points
}

// Returns the number of the player's last score on the level that stands, even if it isn't a best.
pub fn latest_number(state: State, player: Str, level: Str) -> Int? {
  claim is_latest(result, state, player, level)

  own = state.scores.all_with_key(it => it.standing, (player, level))
  key = try own.reversed().limit(1).keys().first()
  prove key == (player, level, key.2)
  key.2
}

// A score that's already struck keeps its first strike.
pub fn strike_score(edit state: State, key: ScoreKey, strike: Strike) {
  claim if are_right(old state) { are_right(state) }
  claim standing(state, key) is none
  claim state.scores.differs_only_at(old state.scores, key)

  score = state.scores.get(key) else panic("only a stored score is struck")
  if score.strike is not none { return }

  state.scores.put(key, Score { ..score, strike })
  if state.bests.has(key) {
    state.bests.remove(key)
    restore_bests(edit state, key, score.points)
  }
}

// Adds the scores that would have been bests but for this one, which has now been struck. They all
// came after it, and no later than the first score that's as high.
fn restore_bests(edit state: State, struck: ScoreKey, points: Int) {
  claim identical(state, State { ..old state, bests: state.bests })

  (player, level, _) = struck
  later = state.scores.all_with_key(it => it.standing, (player, level)).after(struck)
  first = later.limit(1).keys().first() else return
  last = (player, level, latest_number(state, player, level) else return)
  earlier = state.bests.all().under((player, level)).before(struck).reversed().limit(1).values()
  var to_beat: Int = earlier.first()?.points else -1, found = List<Best>()

  // Walking through the table is several times quicker than through its index.
  for row in state.scores.all().from(first).through(last) {
    score = row.value()
    if score.strike is not none { continue }
    if score.points > points { break }
    if score.points <= to_beat { continue }

    to_beat = score.points
    found.push(Best { number: row.key().2, points: score.points, at: score.at })
    if to_beat == points { break }
  }

  for best in found { state.bests.insert((player, level, best.number), best) }
}
