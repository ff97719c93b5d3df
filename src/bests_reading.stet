// Reads the bests. Replies are made through these functions, since the table also has the rows that
// a long strike is holding back (see strikes.stet), and those aren't bests yet.
//
// There may be millions of those. So a read of one player's level jumps over them, by
// `around_held`, and only a walk that crosses levels or players asks of each row whether it
// `is_held`.

part of bests

// Listing more keys than this could take more memory than a nearly full server allows a request.
const max_listed_keys = 5_000

type Rows = store.Iter<ScoreKey, Best>

// Returns the player's bests on the level, as a walk up to the rows that are held back, if any may
// be, and a walk through the rest.
inline fn around_held(state: State, player: Str, level: Str) -> (Rows?, Rows) {
  claim are_bests(result.1, state, player, level)
    and if result.0 is some(rows) { are_bests(rows, state, player, level) }
  claim every key: ScoreKey {
    if key.0 == player and key.1 == level and best_at(state, key) is some(best) {
      result.1.rows_left().get(key) == best
        or (result.0 is some(rows) and rows.rows_left().get(key) == best)
    }
  }

  own = state.bests.all().under((player, level))
  it = preparation(state, player, level) else return (none, own)
  proof bounds.go_by_number((player, level, it.number))
  proof bounds.go_by_number((player, level, it.until))
  (own.through((player, level, it.number)), own.from((player, level, it.until)))
}

fn is_held(state: State, key: ScoreKey) -> Bool {
  preparation(state, key.0, key.1) is some(it) and it.holds(key.2)
}

fn preparation(state: State, player: Str, level: Str) -> Preparation? {
  claim result == state.preparations.row((player, level))

  // A feed asks this very often, and there's seldom any.
  if state.preparations.size() == 0 { return none }
  state.preparations.get((player, level))
}

pub fn is_best(state: State, key: ScoreKey) -> Bool {
  claim result == (best_at(state, key) is not none)

  state.bests.has(key) and not is_held(state, key)
}

// Returns the player's bests on the level, from first to last.
pub fn on_level(state: State, player: Str, level: Str) -> List<Best> {
  claim every best in result {
    any number: Int { best_at(state, (player, level, number)) == best }
  }

  claim every number: Int {
    if best_at(state, (player, level, number)) is some(best) { result.has(best) }
  }

  (earlier, rest) = around_held(state, player, level)
  later = rest.values()
  rows = earlier else return later
  rows.values() + later
}

// Returns none if the player has no score on the level.
pub fn best_points(state: State, player: Str, level: Str) -> Points? {
  claim if result is some(points) {
    any number: Int { best_at(state, (player, level, number))?.points == points }
  }

  claim if are_right(state) {
    every number: Int {
      if best_at(state, (player, level, number)) is some(best) {
        result is some(points) and best.points <= points
      }
    }
  }

  (earlier, rest) = around_held(state, player, level)
  key = try (last_key(rest) else last_key(try earlier))
  best = state.bests.get(key) else panic("the key is the table's own")
  prove key == (player, level, key.2)
  prove if are_right(state) {
    every number: Int {
      if best_at(state, (player, level, number)) is not none { number <= key.2 }
    }
  }

  best.points
}

inline fn last_key(take rows: Rows) -> ScoreKey? {
  require not rows.has_started

  rows.reversed().limit(1).keys().first()
}

// This needn't leave out the rows that are held back, since a best on their level is hiding them.
pub fn has_played(state: State, player: Str, level: Str) -> Bool {
  state.bests.count_under((player, level)) > 0
}

// Returns a list that has each of `levels` that the player has played, and maybe others: it's the
// levels of all their rows, or `levels` if that's shorter. As for `has_played`, a row that's held
// back adds no level.
pub fn levels_to_search(state: State, player: Str, levels: [Text]) -> List<Text> {
  claim every key: ScoreKey {
    if key.0 == player and levels.has(key.1) and best_at(state, key) is not none {
      result.has(key.1)
    }
  }

  if state.bests.count_under(player) >= levels.size { return levels }
  state.bests.all().under(player).keys().map(key => key.1)
}

// Adds the levels on which the player has set a best since that time.
pub fn add_levels_improved(state: State, player: Str, since: Moment, edit levels: Set<Text>) {
  claim every level: Text {
    levels.has(level) == ((old levels).has(level) or has_improved(state, player, level, since))
  }

  // With `under` before `from`, the prover can't tell that the walk misses no row.
  count = state.bests.all_by(it => it.recent).from((player, since)).under(player).count()
  if count <= max_listed_keys {
    keys = state.bests.all_by(it => it.recent).from((player, since)).under(player).keys()
    prove every key in keys {
      key.0 == player and state.bests.row(key) is some(best) and best.at >= since
    }

    prove every key: ScoreKey {
      if key.0 == player and state.bests.row(key) is some(best) and best.at >= since {
        keys.has(key)
      }
    }

    for done, key in keys {
      invariant adds_only_improved(old levels, levels, state, player, since)
      invariant every i in 0..done { is_held(state, keys[i]) or levels.has(keys[i].1) }

      add_level(state, key, edit levels)
    }

    return
  }

  // A long walk is several times quicker through the table than through its index.
  for row in state.bests.all().under(player) {
    invariant adds_only_improved(old levels, levels, state, player, since)
    invariant every key: ScoreKey {
      if key.0 == player and best_at(state, key) is some(best) and best.at >= since {
        levels.has(key.1) or _rest.rows_left().has(key)
      }
    }

    if row.value().at >= since { add_level(state, row.key(), edit levels) }
  }
}

// Adds the level of a row, if that's a best.
fn add_level(state: State, key: ScoreKey, edit levels: Set<Text>) {
  claim every since: Moment {
    if state.bests.row(key) is some(best) and best.at >= since {
      adds_only_improved(old levels, levels, state, key.0, since)
    }
  }

  claim is_held(state, key) or levels.has(key.1)

  if not is_held(state, key) { levels.add(key.1) }
}

// Visits each level on which the player has set a best with this number or a later one, with all
// their bests there.
pub fn each_level_since(state: State, player: Str, first: Int, visit: fn(Str, take List<Best>)) {
  count = state.bests.all_by(it => it.arrival).from((player, first)).under(player).count()
  if count == 0 { return }

  // Looking up one level takes about as long as walking through four bests.
  if count * 4 < state.bests.count_under(player) {
    var levels = Set<Text>()
    for row in state.bests.all_by(it => it.arrival).from((player, first)).under(player) {
      add_level(state, row.key(), edit levels)
    }

    for level in levels { visit(level, on_level(state, player, level)) }
    return
  }

  var level = "", found = List<Best>()
  for row in state.bests.all().under(player) {
    key = row.key()
    if is_held(state, key) { continue }

    if key.1 != level {
      if found.last() is some(last) and last.number >= first {
        visit(level, replace(edit found, []))
      }

      found.clear()
      level = key.1
    }

    found.push(row.value())
  }

  if found.last() is some(last) and last.number >= first { visit(level, found) }
}

// Returns a page of everyone's bests on the level, past and present, from the highest down.
pub fn top_page<T: Owned>(
  state: State,
  level: Str,
  paging: Paging,
  to_item: fn(ScoreKey) -> T,
) -> store.Page<T> {
  state.bests.all_by(it => it.rank).under(level).page(paging.from, paging.limit, (key, _) => {
    if is_held(state, key) { none } else { some(to_item(key)) }
  })
}
