// Strikes a score, and brings back the personal bests that it hid.
//
// A cheater chooses how many those are, so they may not fit in one change. They're added in batches
// beforehand, and held back from every reader until one short change strikes the score. A player
// has one such preparation at a time on each level.

import ./bests { are_right, best_at, is_held, standing }
import ./state { Best, Preparation, Score, ScoreKey, State, Strike, max_bests_per_change }

pub type BatchSize = Int where 1 <= it <= max_bests_per_change

// Adding a best takes longer than reading this many scores.
const reads_per_best = 50

// A score that's already struck keeps its first strike. This does whatever `prepare` has left.
pub fn strike_score(edit state: State, key: ScoreKey, strike: Strike) {
  claim if are_right(old state) { are_right(state) }
  claim standing(state, key) is none
  claim state.scores.differs_only_at(old state.scores, key)
  claim changes_only_bests(State { ..old state, scores: state.scores }, state)
  claim (old state).scores.row(key) is some(was)
    and state.scores.row(key) == Score { ..was, strike: was.strike else strike }

  score = state.scores.get(key) else panic("only a stored score is struck")
  if score.strike is not none { return }

  loop {
    invariant changes_only_bests(old state, state) and if are_right(old state) { are_right(state) }

    if prepare(edit state, key) { break }
  }

  complete(edit state, key, Score { ..score, strike })
}

fn complete(edit state: State, key: ScoreKey, struck: Score) {
  require struck.strike is not none, state.scores.has(key)
  claim if are_right(old state) and is_prepared(old state, key) { are_right(state) }

  state.scores.put(key, struck)
  if state.bests.has(key) {
    state.bests.remove(key)
    state.preparations.remove((key.0, key.1))
  }
}

// Does one batch of the work for a strike, and returns whether that was the last.
pub fn prepare(edit state: State, key: ScoreKey, size: BatchSize = max_bests_per_change) -> Bool {
  claim changes_only_bests(old state, state)
  claim if are_right(old state) { are_right(state) }
  claim if are_right(old state) and result { is_prepared(state, key) }

  (player, level, number) = key
  so_far = state.preparations.get((player, level)) else Preparation { number, until: number + 1 }
  if so_far.number != number {
    _ = abandon(edit state, player, level, size)
    return false
  }

  false_best = state.bests.get(key) else return true
  batch = find_hidden(state, player, level, so_far, false_best.points, size)
  hold(edit state, player, level, so_far, batch)
  batch.is_last
}

// Undoes one batch of the player's preparation on the level, and returns whether none of it is
// left.
pub fn abandon(
  edit state: State,
  player: Str,
  level: Str,
  size: BatchSize = max_bests_per_change,
) -> Bool {
  claim changes_only_bests(old state, state)
  claim if are_right(old state) { are_right(state) }

  Preparation { number, until } = state.preparations.get((player, level)) else return true
  held = state.bests.all().after((player, level, number)).before((player, level, until))
  keys = held.reversed().limit(size).keys()
  earliest = keys.last() else {
    state.preparations.remove((player, level))
    return true
  }

  _ = state.bests.remove_range(:between(earliest, (player, level, until)))
  state.preparations.put((player, level), Preparation { number, until: earliest.2 })
  false
}

// The hidden bests that come next, up to the score with the number `until`.
data Batch { bests: List<Best>, until: Int, is_last: Bool }

// A false score hides nothing after the first score that's as high.
fn find_hidden(
  state: State,
  player: Str,
  level: Str,
  so_far: Preparation,
  false_points: Int,
  size: BatchSize,
) -> Batch {
  rest = state.scores.all_with_key(it => it.standing, (player, level))
  first = rest.from((player, level, so_far.until)).limit(1).keys().first()
    else return Batch { bests: [], until: state.next_number, is_last: true }
  last = bests.latest_number(state, player, level) else panic("one of the scores stands")

  // Walking through the table is several times quicker than through its index.
  var found = List<Best>(), to_beat = honest_points(state, player, level, so_far), reads = 0
  for row in state.scores.all().from(first).through((player, level, last)) {
    score = row.value()
    points: Int = if score.strike is none { score.points } else { -1 }
    is_last = to_beat == false_points or points > false_points
    if is_last or found.size == size or reads == size * reads_per_best {
      return Batch { bests: found, until: row.key().2, is_last }
    }

    reads += 1
    if points > to_beat {
      to_beat = points
      found.push(Best { number: row.key().2, points: score.points, at: score.at })
    }
  }

  Batch { bests: found, until: state.next_number, is_last: true }
}

// Returns the player's best before `until`, but for the false score, or -1 if they had none.
fn honest_points(state: State, player: Str, level: Str, so_far: Preparation) -> Int {
  earlier = state.bests.all().under((player, level)).before((player, level, so_far.until))
  key = earlier.reversed().limit(2).keys().first_where(it => it.2 != so_far.number) else return -1
  state.bests.get(key)?.points else panic("the key is the table's own")
}

fn hold(edit state: State, player: Str, level: Str, so_far: Preparation, batch: Batch) {
  for best in batch.bests { state.bests.insert((player, level, best.number), best) }
  state.preparations.put((player, level), Preparation { ..so_far, until: batch.until })
}

spec fn changes_only_bests(before: State, after: State) -> Bool {
  identical(after, State { ..before, bests: after.bests, preparations: after.preparations })
}

// Whether the bests would be right with this score struck, and none of its player's held back.
spec fn is_prepared(state: State, key: ScoreKey) -> Bool {
  match state.preparations.row((key.0, key.1)) {
    some(it) => it.number == key.2 and every number: Int {
      if number > key.2 {
        bests.is_matched_without(state, (key.0, key.1, number), key.2)
      }
    }
    none => state.bests.row(key) is none
  }
}
