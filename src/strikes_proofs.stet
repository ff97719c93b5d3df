// Why each batch of a strike leaves the bests right.

part of strikes

spec fn changes_only_bests(before: State, after: State) -> Bool {
  identical(after, State { ..before, bests: after.bests, preparations: after.preparations })
}

// Whether the bests would be right with this score struck, and none of its player's held back.
spec fn is_prepared(state: State, key: ScoreKey) -> Bool {
  match state.preparations.row((key.0, key.1)) {
    some(it) => it.number == key.2 and every number: Int {
      if number > key.2 { is_matched_without(state, (key.0, key.1, number), key.2) }
    }
    none => state.bests.row(key) is none
  }
}

// Whether this is the player's preparation, or they have none and it's an empty one for a best.
spec fn is_current(so_far: Preparation, state: State, player: Text, level: Text) -> Bool {
  are_right(state)
    and state.bests.row((player, level, so_far.number)) is not none
    and match state.preparations.row((player, level)) {
      some(stored) => stored == so_far
      none => so_far.until == so_far.number + 1
    }
}

// Up to where a preparation has got, the rows are the bests that there would be without its score.
proof fn rows_are_honest(so_far: Preparation, state: State, player: Text, level: Text) {
  require is_current(so_far, state, player, level)
  claim so_far.number < so_far.until <= state.next_number
  claim every number: Int {
    if number < so_far.until and number != so_far.number {
      is_matched_without(state, (player, level, number), so_far.number)
    }
  }

  claim every number: Int {
    if number < so_far.until and state.bests.row((player, level, number)) is some(best) {
      is_earned_without(state, (player, level, number), best, so_far.number)
        and state.bests.row((player, level, so_far.number)) is some(false_best)
        and best.points <= false_best.points
    }
  }
}

// Whether a row before `until` other than the false score's, or one that's been found, came no
// later than this key and has at least these points.
spec fn is_reached(
  points: Int,
  key: ScoreKey,
  found: [Best],
  state: State,
  so_far: Preparation,
) -> Bool {
  (any best in found { best.number <= key.2 and best.points >= points }) or any number: Int {
    number < so_far.until
      and number != so_far.number
      and state.bests.row((key.0, key.1, number)) is some(best)
      and best.points >= points
  }
}

// Whether these are just the bests that the false score hides from `so_far.until` to `until`.
spec fn are_hidden(
  found: [Best],
  until: Int,
  state: State,
  player: Text,
  level: Text,
  so_far: Preparation,
  false_points: Int,
) -> Bool {
  so_far.until <= until <= state.next_number
    and (every best in found {
      so_far.until <= best.number < until
        and best.points <= false_points
        and is_earned_without(state, (player, level, best.number), best, so_far.number)
    })
    and every number: Int {
      if so_far.until <= number < until
          and standing(state, (player, level, number)) is some(score) {
        is_reached(score.points, (player, level, number), found, state, so_far)
      }
    }
}

// Whether these are the most points of any score before this key but the false one, or are none and
// there's no such score.
spec fn is_highest(
  highest: Points?,
  found: [Best],
  key: ScoreKey,
  state: State,
  so_far: Preparation,
) -> Bool {
  (if highest is some(points) { is_reached(points, key, found, state, so_far) })
    and every number: Int {
      if number < key.2
          and number != so_far.number
          and standing(state, (key.0, key.1, number)) is some(earlier) {
        highest is some(points) and earlier.points <= points
      }
    }
}

proof fn one_more_score(
  found: [Best],
  to_beat: Points?,
  key: ScoreKey,
  score: Score,
  state: State,
  so_far: Preparation,
  false_points: Int,
) {
  spec is_best = score.strike is none and bests.beats(score.points, to_beat)

  require are_right(state), state.scores.row(key) == score
  require score.strike is not none or score.points <= false_points
  require are_hidden(found, key.2, state, key.0, key.1, so_far, false_points)
  require is_highest(to_beat, found, key, state, so_far)

  spec more = if is_best {
    found + [Best { number: key.2, points: score.points, at: score.at }]
  } else {
    found
  }

  claim are_hidden(more, key.2 + 1, state, key.0, key.1, so_far, false_points)
  claim is_highest(
    if is_best { some(score.points) } else { to_beat },
    more,
    (key.0, key.1, key.2 + 1),
    state,
    so_far,
  )
}

spec fn Batch.is_right(
  self,
  state: State,
  player: Text,
  level: Text,
  so_far: Preparation,
  false_points: Int,
) -> Bool {
  are_hidden(@bests, @until, state, player, level, so_far, false_points)
    and if @is_last {
      @until == state.next_number
        or is_reached(false_points, (player, level, @until), @bests, state, so_far)
        or (standing(state, (player, level, @until)) is some(next) and next.points > false_points)
    }
}

// Whether `after` has the rows of `before`, and these, and no others.
spec fn has_added(before: State, after: State, player: Text, level: Text, found: [Best]) -> Bool {
  (every best in found { after.bests.row((player, level, best.number)) == best })
    and every key: ScoreKey {
      after.bests.row(key) == before.bests.row(key)
        or (before.bests.row(key) is none
          and any best in found { key == (player, level, best.number) })
    }
}

proof fn a_batch_keeps_the_bests_right(
  before: State,
  after: State,
  player: Text,
  level: Text,
  so_far: Preparation,
  false_points: Int,
  batch: Batch,
) {
  require is_current(so_far, before, player, level)
  require before.bests.row((player, level, so_far.number))?.points == false_points
  require batch.is_right(before, player, level, so_far, false_points)
  require changes_only_bests(before, after), has_added(before, after, player, level, batch.bests)
  require after.preparations.differs_only_at(before.preparations, (player, level))
  require after.preparations.row((player, level)) == Preparation { ..so_far, until: batch.until }
  claim are_right(after)
  claim if batch.is_last { is_prepared(after, (player, level, so_far.number)) }

  rows_are_honest(so_far, before, player, level)
  prove every number: Int {
    if so_far.until <= number < batch.until { before.bests.row((player, level, number)) is none }
  }

  prove every key: ScoreKey { bests.best_at(after, key) == bests.best_at(before, key) }
  prove every number: Int {
    if so_far.number < number < batch.until {
      is_matched_without(after, (player, level, number), so_far.number)
    }
  }

  prove every number: Int {
    if so_far.number < number < batch.until
        and after.bests.row((player, level, number)) is some(best) {
      is_earned_without(after, (player, level, number), best, so_far.number)
        and best.points <= false_points
    }
  }
}

proof fn undoing_keeps_the_bests_right(
  before: State,
  after: State,
  player: Text,
  level: Text,
  so_far: Preparation,
  until: Int,
) {
  require are_right(before), changes_only_bests(before, after)
  require before.preparations.row((player, level)) == so_far, so_far.number < until < so_far.until
  require after.preparations.differs_only_at(before.preparations, (player, level))
  require after.preparations.row((player, level)) == Preparation { ..so_far, until }
  require every key: ScoreKey {
    is_undone = key.0 == player and key.1 == level and until <= key.2 < so_far.until
    after.bests.row(key) == if is_undone { none } else { before.bests.row(key) }
  }

  claim are_right(after)

  prove every key: ScoreKey { bests.best_at(after, key) == bests.best_at(before, key) }
  prove every number: Int {
    if so_far.number < number < until {
      is_matched_without(after, (player, level, number), so_far.number)
    }
  }
}
