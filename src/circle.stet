// A player's circle, which is all that their feed and their rankings may look at.

part circle_spec, never_sent/circle

import ./bests { best_at, is_held }
import ./bounds
import ./state { Best, Preparation, ScoreKey, State }

// Listing more keys than this could take more memory than a nearly full server allows a request.
const max_listed_keys = 5_000

// `first_number` is the number of the first score that arrived with this player in the circle.
pub data Member { player: Text, first_number: Int }

// The owner is the first member, and their friends follow in the order in which they signed up.
pub type Circle { pub readonly owner: Text, pub readonly members: List<Member> }

pub fn Circle.new(state: State, owner: Str) -> Circle {
  claim result.owner == owner and result.is_stored_in(state)

  friends = state.friendships.all().under(owner).to_list().map(((key, friendship)) => {
    Member { player: key.1, first_number: friendship.first_number }
  })

  Circle { owner, members: [Member { player: owner, first_number: 0 }] + friends }
}

// Returns the levels on which a member has set a personal best since that time.
pub fn Circle.levels_improved(self, state: State, since: Moment) -> List<Text> {
  claim every level: Text {
    result.has(level) == any member in @members { has_improved(state, member.player, level, since) }
  }

  claim result.strictly_sorted((one, other) => one < other)

  var levels = Set<Text>()
  for done, member in @members {
    invariant every level: Text {
      levels.has(level)
        == any i in 0..done { has_improved(state, @members[i].player, level, since) }
    }

    member.add_levels_improved(state, since, edit levels)
  }

  levels.keys().sorted()
}

fn Member.add_levels_improved(self, state: State, since: Moment, edit levels: Set<Text>) {
  claim every level: Text {
    levels.has(level) == ((old levels).has(level) or has_improved(state, @player, level, since))
  }

  count = state.bests.all_by(it => it.recent).from((@player, since)).under(@player).count()
  if count > max_listed_keys { return @walk_for_levels_improved(state, since, edit levels) }

  // With `under` before `from`, the prover can't tell that the walk misses no row.
  keys = state.bests.all_by(it => it.recent).from((@player, since)).under(@player).keys()
  prove every key in keys {
    key.0 == @player and state.bests.row(key) is some(best) and best.at >= since
  }

  prove every key in keys {
    is_held(state, key) or has_improved(state, @player, key.1, since)
  } by {
    prove key == (@player, key.1, key.2)
  }

  prove every key: ScoreKey {
    if key.0 == @player and state.bests.row(key) is some(best) and best.at >= since {
      keys.has(key)
    }
  }

  for done, key in keys {
    invariant every level: Text {
      levels.has(level)
        == ((old levels).has(level)
          or any i in 0..done { keys[i].1 == level and not is_held(state, keys[i]) })
    }

    if not is_held(state, key) { levels.add(key.1) }
  }
}

// Like `add_levels_improved`, but goes through all of the member's bests, and keeps none in memory.
fn Member.walk_for_levels_improved(self, state: State, since: Moment, edit levels: Set<Text>) {
  claim every level: Text {
    levels.has(level) == ((old levels).has(level) or has_improved(state, @player, level, since))
  }

  for row in state.bests.all().under(@player) {
    invariant every level: Text {
      if levels.has(level) {
        (old levels).has(level) or has_improved(state, @player, level, since)
      } else {
        not (old levels).has(level)
      }
    }

    invariant every key: ScoreKey {
      if key.0 == @player and best_at(state, key) is some(best) and best.at >= since {
        levels.has(key.1) or _rest.rows_left().has(key)
      }
    }

    key = row.key()
    if row.value().at < since or is_held(state, key) { continue }

    prove key == (@player, key.1, key.2)
    prove best_at(state, (@player, key.1, key.2)) is some(best) and best.at >= since
    levels.add(key.1)
  }
}

// A member who has a score on some level, with their personal bests there from first to last.
pub data Contender { player: Text, first_number: Int, bests: List<Best> }
  where bests.size > 0 and every i in 1..bests.size {
    bests[i - 1].number < bests[i].number and bests[i - 1].points < bests[i].points
  }

pub fn Contender.best(self) -> Best {
  claim @bests.has(result) and every best in @bests { best.points <= result.points }

  @bests[@bests.size - 1]
}

// Returns the best that they had just before the score with this number arrived.
pub fn Contender.best_before(self, number: Int) -> Best? {
  claim if result is some(found) { @bests.has(found) and found.number < number }
  claim every best in @bests {
    if best.number < number { result is some(found) and best.points <= found.points }
  }

  @bests[..@bests.partition_point(best => best.number < number)].last()
}

// Returns the best that they had just after the score with this number arrived.
pub fn Contender.best_after(self, number: Int) -> Best? {
  claim if result is some(found) { @bests.has(found) and found.number <= number }
  claim every best in @bests {
    if best.number <= number { result is some(found) and best.points <= found.points }
  }

  @bests[..@bests.partition_point(best => best.number <= number)].last()
}

// Returns the first of their bests that has more than these points.
pub fn Contender.first_above(self, points: Int) -> Best? {
  claim if result is some(found) { @bests.has(found) and found.points > points }
  claim every best in @bests {
    if best.points > points {
      result is some(found) and (found == best or found.number < best.number)
    }
  }

  @bests.get(@bests.partition_point(best => best.points <= points))
}

// Returns none if the member has no score on the level.
pub fn Member.on_level(self, state: State, level: Str) -> Contender? {
  claim if result is some(found) {
    found.player == @player and found.first_number == @first_number
  }

  claim if result is some(found) and bests.are_right(state) { found.has_stored_bests(state, level) }
  claim (result is none) == every number: Int { best_at(state, (@player, level, number)) is none }

  found = stored_bests(state, @player, level)
  if found.is_empty() { return none }
  Contender { player: @player, first_number: @first_number, bests: found }
}

// Visits the member on each level where they've set a best with this number or a later one, since
// they joined the circle.
pub fn Member.each_level_since(self, state: State, first_number: Int, visit: fn(Str, Contender)) {
  first = max(first_number, @first_number)
  count = state.bests.all_by(it => it.arrival).from((@player, first)).under(@player).count()
  if count == 0 { return }

  // Looking up one level takes about as long as walking through four bests.
  if count * 4 < state.bests.count_under(@player) {
    var levels = Set<Text>()
    for row in state.bests.all_by(it => it.arrival).from((@player, first)).under(@player) {
      levels.add(row.key().1)
    }

    for level in levels {
      visit(level, @on_level(state, level) else panic("it has a best"))
    }

    return
  }

  each_level(state, @player, (level, found) => {
    if found[found.size - 1].number >= first {
      visit(level, Contender { player: @player, first_number: @first_number, bests: found })
    }
  })
}

// Visits each level that the player has played, with their bests there.
fn each_level(state: State, player: Str, visit: fn(Str, take List<Best>)) {
  var level = "", found = List<Best>()
  for row in state.bests.all().under(player) {
    key = row.key()
    if is_held(state, key) { continue }

    if key.1 != level {
      if not found.is_empty() { visit(level, replace(edit found, [])) }
      level = key.1
    }

    found.push(row.value())
  }

  if not found.is_empty() { visit(level, found) }
}

fn stored_bests(state: State, player: Str, level: Str) -> List<Best> {
  claim every best in result {
    any number: Int { best_at(state, (player, level, number)) == best }
  }

  claim every number: Int {
    if best_at(state, (player, level, number)) is some(best) { result.has(best) }
  }

  if bests.preparation(state, player, level) is some(it) {
    return rows_between(state, player, level, Int.min_value(), it.number)
      + rows_between(state, player, level, it.until, Int.max_value())
  }

  found = state.bests.all().under((player, level)).values()
  prove every best in found {
    any key: ScoreKey {
      key.0 == player and key.1 == level and best_at(state, key) == best
    }
  }

  found
}

fn rows_between(state: State, player: Str, level: Str, first: Int, last: Int) -> List<Best> {
  claim every best in result {
    any number: Int {
      first <= number <= last and state.bests.row((player, level, number)) == best
    }
  }

  claim every number: Int {
    if first <= number <= last and state.bests.row((player, level, number)) is some(best) {
      result.has(best)
    }
  }

  proof bounds.go_by_number((player, level, first))
  proof bounds.go_by_number((player, level, last))
  own = state.bests.all().under((player, level))
  found = own.from((player, level, first)).through((player, level, last)).values()
  prove every best in found {
    any key: ScoreKey {
      key.0 == player and key.1 == level and first <= key.2 <= last and state.bests.row(key) == best
    }
  }

  found
}

pub fn Circle.contenders(self, state: State, level: Str) -> List<Contender> {
  claim if @is_stored_in(state) and state.is_valid() {
    are_stored(result, state, @owner, level) and are_in_order(result, @owner)
  }

  @contenders_among(List.filled_by(@members.size, seat => seat), state, level)
}

// Like `contenders`, but looks at just the members in these seats. A seat is an index in `members`.
pub fn Circle.contenders_among(self, seats: [Int], state: State, level: Str) -> List<Contender> {
  claim if @is_stored_in(state) and state.is_valid() and are_seats(seats, @members, state, level) {
    are_stored(result, state, @owner, level) and are_in_order(result, @owner)
  }

  found = seats.filter_map(seat => @members[seat].on_level(state, level))
  prove if @is_stored_in(state) and state.is_valid() and are_seats(seats, @members, state, level) {
    are_in_order(found, @owner) and found.all_distinct(it => it.player)
  } by {
    prove every j in 0..seats.size {
      every i in 0..j {
        comes_before(@members[seats[i]].player, @members[seats[j]].player, @owner)
      }
    }

    prove are_in_order(found, @owner)
  }

  found
}

// Returns, for each of the levels, the seats of the members who may have played it. Friends may all
// play different levels, and then asking each about every level would take far too long.
pub fn Circle.seats_by_level(self, state: State, levels: [Text]) -> Map<Text, List<Int>> {
  claim every level in levels {
    result.get(level) is some(seats) and are_seats(seats, @members, state, level)
  }

  var by_level = Map.of(levels, level => (level, List<Int>()))
  for seat, member in @members {
    invariant every level in levels {
      by_level.get(level) is some(seats) and are_seats(seats, @members[..seat], state, level)
    }

    add_seat(edit by_level, seat, member.levels_to_search(state, levels))
  }

  by_level
}

// Adds the seat once to each of these levels that's in the map.
fn add_seat(edit by_level: Map<Text, List<Int>>, seat: Int, levels: [Text]) {
  claim every level: Text {
    if (old by_level).get(level) is some(seats) {
      by_level.get(level)
        == if levels.has(level) and seats.last() != seat { seats + [seat] } else { seats }
    }
  }

  for done, level in levels {
    invariant every any_level: Text {
      if (old by_level).get(any_level) is some(was) {
        by_level.get(any_level)
          == if levels[..done].has(any_level) and was.last() != seat { was + [seat] } else { was }
      }
    }

    if edit by_level.get(level) is some(seats) and seats.last() != seat { seats.push(seat) }
  }
}

// Returns the levels of all of the member's bests, or `levels` if that's the shorter list.
fn Member.levels_to_search(self, state: State, levels: [Text]) -> List<Text> {
  claim every key: ScoreKey {
    if key.0 == @player and levels.has(key.1) and best_at(state, key) is not none {
      result.has(key.1)
    }
  }

  if state.bests.count_under(@player) >= levels.size { return levels }
  state.bests.all().under(@player).keys().map(key => key.1)
}
