// Strikes a score, and brings back the personal bests that it hid.
//
// A cheater chooses how many those are, so they may not fit in one change. They're added in batches
// beforehand, and held back from every reader until one short change strikes the score. A player
// has one such preparation at a time on each level. Each public function here is one change, and
// striking.stet makes as many of those as a strike takes.

part strikes_proofs

import ./bests { are_right, is_earned_without, is_matched_without, standing }
import ./bounds
import ./state { Best, Points, Preparation, Score, ScoreKey, State, Strike, max_bests_per_change }

pub type BatchSize = Int where 1 <= it <= max_bests_per_change

// Adding a best takes longer than reading this many scores.
const reads_per_best = 50

// How far a strike's preparation has got. It's `blocked` if the player's one preparation on that
// level is for another score.
pub type Progress = ready | unfinished | blocked

// Prepares one batch, and strikes the score if that was the last. Returns whether it's now struck.
// A score that already was keeps its first strike.
pub fn try_strike(edit state: State, key: ScoreKey, strike: Strike) -> Bool {
  claim if are_right(old state) { are_right(state) }
  claim changes_only_bests(State { ..old state, scores: state.scores }, state)
  claim if (old state).preparations.row((key.0, key.1)) is none
      and (old state).bests.row(key) is none {
    result
  }

  claim if not result { identical(state.scores, old state.scores) }
  claim if result {
    standing(state, key) is none
      and state.scores.differs_only_at(old state.scores, key)
      and (old state).scores.row(key) is some(was)
      and state.scores.row(key) == Score { ..was, strike: was.strike else strike }
  }

  score = state.scores.get(key) else panic("only a stored score is struck")
  if prepare(edit state, key) != :ready { return false }
  if score.strike is none { complete(edit state, key, Score { ..score, strike }) }
  true
}

fn complete(edit state: State, key: ScoreKey, struck: Score) {
  proved require struck.strike is not none and state.scores.row(key) is not none
  claim if are_right(old state) and is_prepared(old state, key) { are_right(state) }

  state.scores.put(key, struck)
  if state.bests.has(key) {
    state.bests.remove(key)
    state.preparations.remove((key.0, key.1))
  }
}

// Holds back the next batch of the bests that this score hid.
pub fn prepare(
  edit state: State,
  key: ScoreKey,
  size: BatchSize = max_bests_per_change,
) -> Progress {
  claim changes_only_bests(old state, state)
  claim if are_right(old state) { are_right(state) }
  claim if are_right(old state) and result == :ready { is_prepared(state, key) }
  claim if result == :blocked { identical(state, old state) }

  (player, level, number) = key
  so_far = state.preparations.get((player, level)) else Preparation { number, until: number + 1 }
  if so_far.number != number { return :blocked }

  // Only a best hides other scores.
  false_best = state.bests.get(key) else return :ready
  batch = find_hidden(state, player, level, so_far, false_best.points, size)
  hold(edit state, player, level, batch.bests)
  state.preparations.put((player, level), Preparation { number, until: batch.until })
  proof if are_right(old state) {
    a_batch_keeps_the_bests_right(old state, state, player, level, so_far, false_best.points, batch)
  }

  if batch.is_last { :ready } else { :unfinished }
}

// Undoes one batch of the player's preparation on the level, and returns whether none of it is
// left.
pub fn undo_batch(
  edit state: State,
  player: Str,
  level: Str,
  size: BatchSize = max_bests_per_change,
) -> Bool {
  claim changes_only_bests(old state, state)
  claim if are_right(old state) { are_right(state) }

  for _ in 0..size {
    so_far = state.preparations.get((player, level)) else return true
    undo_last_step(edit state, player, level, so_far)
  }

  false
}

// Removes the last best that's held back, or the preparation itself if it holds none.
fn undo_last_step(edit state: State, player: Str, level: Str, so_far: Preparation) {
  spec is_sound = are_right(old state) and (old state).preparations.row((player, level)) == so_far
  claim changes_only_bests(old state, state)
  claim if is_sound { are_right(state) }

  last = last_row_before(state, player, level, so_far.until) else panic("it's for a best")
  if last == so_far.number {
    state.preparations.remove((player, level))
  } else {
    state.bests.remove((player, level, last))
    state.preparations.put((player, level), Preparation { ..so_far, until: last })
    proof if is_sound {
      undoing_keeps_the_bests_right(old state, state, player, level, so_far, last)
    }
  }
}

// The hidden bests that come next, up to the score with the number `until`.
data Batch { bests: List<Best>, until: Int, is_last: Bool }

// A false score hides nothing after the first score that's as high.
fn find_hidden(
  state: State,
  player: Str,
  level: Str,
  so_far: Preparation,
  false_points: Points,
  size: BatchSize,
) -> Batch {
  spec is_sound = is_current(so_far, state, player, level)
  claim if is_sound { result.is_right(state, player, level, so_far, false_points) }

  proof if is_sound { rows_are_honest(so_far, state, player, level) }
  first = first_standing_from(state, player, level, so_far.until)
    else return Batch { bests: [], until: state.next_number, is_last: true }

  var found = List<Best>(), to_beat = honest_points(state, player, level, so_far), reads = 0
  spec var until = first
  proof bounds.go_by_number((player, level, first))

  // Walking through the table is several times quicker than through its index.
  for row in state.scores.all().under((player, level)).from((player, level, first)) {
    invariant if is_sound {
      are_hidden(found, until, state, player, level, so_far, false_points)
    }

    invariant if is_sound {
      is_highest(to_beat, found, (player, level, until), state, so_far)
    }

    invariant every key: ScoreKey {
      if is_sound {
        _rest.rows_left().has(key)
          == (key.0 == player
            and key.1 == level
            and key.2 >= until
            and state.scores.row(key) is not none)
      }
    }

    score = row.value()
    spec number = row.key().2
    prove if is_sound {
      number >= until and state.scores.row((player, level, number)) == score
    }

    prove every skipped: Int {
      if is_sound and until <= skipped < number {
        state.scores.row((player, level, skipped)) is none
      }
    }

    prove if is_sound {
      are_hidden(found, number, state, player, level, so_far, false_points)
    }

    stands = score.strike is none
    is_last = to_beat == false_points or (stands and score.points > false_points)
    if is_last or found.size == size or reads == size * reads_per_best {
      return Batch { bests: found, until: row.key().2, is_last }
    }

    proof if is_sound {
      one_more_score(found, to_beat, (player, level, number), score, state, so_far, false_points)
    }

    spec until = if is_sound { number + 1 } else { until }
    reads += 1
    if stands and bests.beats(score.points, to_beat) {
      to_beat = score.points
      found.push(Best { number: row.key().2, points: score.points, at: score.at })
    }
  }

  Batch { bests: found, until: state.next_number, is_last: true }
}

fn first_standing_from(state: State, player: Str, level: Str, start: Int) -> Int? {
  claim if result is some(first) {
    first >= start and standing(state, (player, level, first)) is not none
  }

  claim every number: Int {
    if number >= start and standing(state, (player, level, number)) is not none {
      result is some(first) and first <= number
    }
  }

  proof bounds.go_by_number((player, level, start))
  later = state.scores.all_by(it => it.standing).from((player, level, start))
  key = try later.under((player, level)).limit(1).keys().first()
  prove key == (player, level, key.2)
  key.2
}

// Returns the player's best before `until`, but for the false score, if they had one.
fn honest_points(state: State, player: Str, level: Str, so_far: Preparation) -> Points? {
  claim if result is some(points) {
    any number: Int {
      number < so_far.until
        and number != so_far.number
        and state.bests.row((player, level, number))?.points == points
    }
  }

  claim every number: Int {
    if is_current(so_far, state, player, level)
        and number < so_far.until
        and number != so_far.number
        and standing(state, (player, level, number)) is some(score) {
      result is some(points) and score.points <= points
    }
  }

  var last = last_row_before(state, player, level, so_far.until)
  if last == so_far.number { last = last_row_before(state, player, level, so_far.number) }
  best = state.bests.get((player, level, try last)) else panic("the key is the table's own")
  best.points
}

fn last_row_before(state: State, player: Str, level: Str, until: Int) -> Int? {
  claim if result is some(last) {
    last < until and state.bests.row((player, level, last)) is not none
  }

  claim every number: Int {
    if number < until and state.bests.row((player, level, number)) is not none {
      result is some(last) and number <= last
    }
  }

  proof bounds.go_by_number((player, level, until))
  earlier = state.bests.all().under((player, level)).before((player, level, until))
  key = try earlier.reversed().limit(1).keys().first()
  prove key == (player, level, key.2)
  key.2
}

fn hold(edit state: State, player: Str, level: Str, found: [Best]) {
  claim identical(state, State { ..old state, bests: state.bests })
  claim has_added(old state, state, player, level, found)

  for best in found { state.bests.insert((player, level, best.number), best) }
}
