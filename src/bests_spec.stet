// What it means for the stored bests to be right. `State.rules` has every change keep them so.

part of bests

// The score at this key, unless it has been struck.
pub spec fn standing(state: State, key: ScoreKey) -> Score? {
  score = try state.scores.row(key)
  if score.strike is none { score } else { none }
}

// The best at this key, unless it's held back.
pub spec fn best_at(state: State, key: ScoreKey) -> Best? {
  if state.preparations.row((key.0, key.1)) is some(it) and it.number < key.2 < it.until {
    return none
  }

  state.bests.row(key)
}

pub spec fn has_improved(state: State, player: Text, level: Text, since: Moment) -> Bool {
  any number: Int {
    best_at(state, (player, level, number)) is some(best) and best.at >= since
  }
}

// Whether all the rows of this walk are the player's bests on the level.
spec fn are_bests(rows: Rows, state: State, player: Text, level: Text) -> Bool {
  every key: ScoreKey {
    if rows.rows_left().get(key) is some(row) {
      key == (player, level, key.2) and best_at(state, (player, level, key.2)) == row
    }
  }
}

// Whether `after` has the levels of `before`, and any others are ones where the player has
// improved.
spec fn adds_only_improved(
  before: Set<Text>,
  after: Set<Text>,
  state: State,
  player: Text,
  since: Moment,
) -> Bool {
  every level: Text {
    if after.has(level) {
      before.has(level) or has_improved(state, player, level, since)
    } else {
      not before.has(level)
    }
  }
}

// Whether `latest` is the number of the player's last score on the level that stands, or is none
// and they have no such score.
pub spec fn is_latest_score(latest: Int?, state: State, player: Text, level: Text) -> Bool {
  (if latest is some(last) { standing(state, (player, level, last)) is not none })
    and every number: Int {
      if standing(state, (player, level, number)) is not none {
        latest is some(last) and number <= last
      }
    }
}

// Whether the score at this key stands, and beats all of its player's earlier ones that do.
spec fn is_personal_best(state: State, key: ScoreKey) -> Bool {
  standing(state, key) is some(score) and every number: Int {
    if number < key.2 and standing(state, (key.0, key.1, number)) is some(earlier) {
      earlier.points < score.points
    }
  }
}

spec fn are_all_earned(state: State) -> Bool {
  every key: ScoreKey {
    if best_at(state, key) is some(best) {
      is_personal_best(state, key)
        and standing(state, key) is some(score)
        and best.number == key.2
        and best.points == score.points
        and best.at == score.at
    }
  }
}

// Whether a best, at this key or before it, is as high as any score that stands here.
spec fn is_matched(state: State, key: ScoreKey) -> Bool {
  if standing(state, key) is some(score) {
    any number: Int {
      number <= key.2
        and best_at(state, (key.0, key.1, number)) is some(best)
        and best.points >= score.points
    }
  }
}

// Whether each score has a number of its own, which is below those of all the scores to come.
pub spec fn are_numbered(state: State) -> Bool {
  state.next_number >= 0 and every key: ScoreKey {
    if state.scores.row(key) is not none {
      0 <= key.2 < state.next_number and every other: ScoreKey {
        if state.scores.row(other) is not none and other.2 == key.2 { other == key }
      }
    }
  }
}

// Like `is_matched`, but counts the bests that are held back, and not the one numbered `gone`.
pub spec fn is_matched_without(state: State, key: ScoreKey, gone: Int) -> Bool {
  if standing(state, key) is some(score) {
    any number: Int {
      number <= key.2
        and number != gone
        and state.bests.row((key.0, key.1, number)) is some(best)
        and best.points >= score.points
    }
  }
}

// Whether `best` is the score at this key, and would be a best but for the one numbered `gone`.
pub spec fn is_earned_without(state: State, key: ScoreKey, best: Best, gone: Int) -> Bool {
  standing(state, key) is some(score)
    and (best.number, best.points, best.at) == (key.2, score.points, score.at)
    and every number: Int {
      if number < key.2
          and number != gone
          and standing(state, (key.0, key.1, number)) is some(earlier) {
        earlier.points < score.points
      }
    }
}

// Whether each preparation is for a best, and holds just those that it hides, as far as it has got.
spec fn are_prepared_right(state: State) -> Bool {
  (every pair: (Text, Text) {
    if state.preparations.row(pair) is some(it) {
      it.number < it.until <= state.next_number
        and state.bests.row((pair.0, pair.1, it.number)) is not none
    }
  })
    and every key: ScoreKey {
      if state.preparations.row((key.0, key.1)) is some(it) and it.number < key.2 < it.until {
        is_matched_without(state, key, it.number)
          and if state.bests.row(key) is some(best) {
            is_earned_without(state, key, best, it.number)
              and state.bests.row((key.0, key.1, it.number)) is some(false_best)
              and best.points <= false_best.points
          }
      }
    }
}

pub spec fn are_right(state: State) -> Bool {
  are_numbered(state)
    and are_all_earned(state)
    and are_prepared_right(state)
    and every key: ScoreKey { is_matched(state, key) }
}

pub proof fn are_right_at_first() { claim are_right(State {}) }

pub proof fn are_just_the_personal_bests(state: State, key: ScoreKey) {
  require are_right(state)
  claim (best_at(state, key) is not none) == is_personal_best(state, key)
}
