// Keeps each player's personal bests in step with their scores. Feeds and rankings read only the
// bests, since no other score moves anyone, and most attempts at a level aren't one.

import ./state { Best, Score, State }

pub fn add_score(edit state: State, player: Str, level: Str, score: Score) {
  key = (player, level, state.next_number)
  latest = state.bests.all().under((player, level)).reversed().limit(1).values()
  if latest.all(best => score.points > best.points) {
    state.bests.insert(key, Best { number: state.next_number, points: score.points, at: score.at })
  }

  state.scores.insert(key, score)
  state.next_number += 1
}
