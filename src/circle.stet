// A player's circle, which is all that their feed and their rankings may look at.

part circle_spec, never_sent/circle

import ./bests { best_at, has_improved }
import ./state { Best, ScoreKey, State }

// `first_number` is the number of the first score that arrived with this player in the circle.
pub data Member { player: Text, first_number: Int }

// The owner is the first member, and their friends follow in the order in which they signed up.
pub type Circle { pub readonly owner: Text, pub readonly members: List<Member> }

pub fn Circle.new(state: State, owner: Str) -> Circle {
  claim result.owner == owner and result.is_stored_in(state)

  friends = state.friendships.all().under(owner).to_list().map(((key, friendship)) => {
    Member { player: key.1, first_number: friendship.first_number }
  })

  Circle { owner, members: [Member { player: owner, first_number: 0 }] + friends }
}

// Returns the levels on which a member has set a personal best since that time.
pub fn Circle.levels_improved(self, state: State, since: Moment) -> List<Text> {
  claim every level: Text {
    result.has(level) == any member in @members { has_improved(state, member.player, level, since) }
  }

  claim result.strictly_sorted((one, other) => one < other)

  var levels = Set<Text>()
  for done, member in @members {
    invariant every level: Text {
      levels.has(level)
        == any i in 0..done { has_improved(state, @members[i].player, level, since) }
    }

    bests.add_levels_improved(state, member.player, since, edit levels)
  }

  levels.keys().sorted()
}

// A member who has a score on some level, with their personal bests there from first to last.
pub data Contender { player: Text, first_number: Int, bests: List<Best> }
  where bests.size > 0 and every i in 1..bests.size {
    bests[i - 1].number < bests[i].number and bests[i - 1].points < bests[i].points
  }

pub fn Contender.best(self) -> Best {
  claim @bests.has(result) and every best in @bests { best.points <= result.points }

  @bests[@bests.size - 1]
}

// Returns the best that they had just before the score with this number arrived.
pub fn Contender.best_before(self, number: Int) -> Best? {
  claim if result is some(found) { @bests.has(found) and found.number < number }
  claim every best in @bests {
    if best.number < number { result is some(found) and best.points <= found.points }
  }

  @bests[..@bests.partition_point(best => best.number < number)].last()
}

// Returns the first of their bests that has more than these points.
pub fn Contender.first_above(self, points: Int) -> Best? {
  claim if result is some(found) { @bests.has(found) and found.points > points }
  claim every best in @bests {
    if best.points > points {
      result is some(found) and (found == best or found.number < best.number)
    }
  }

  @bests.get(@bests.partition_point(best => best.points <= points))
}

// Returns none if the member has no score on the level.
pub fn Member.on_level(self, state: State, level: Str) -> Contender? {
  claim if result is some(found) {
    found.player == @player and found.first_number == @first_number
  }

  claim if result is some(found) and bests.are_right(state) { found.has_stored_bests(state, level) }
  claim (result is none) == every number: Int { best_at(state, (@player, level, number)) is none }

  found = bests.on_level(state, @player, level)
  if found.is_empty() { return none }
  Contender { player: @player, first_number: @first_number, bests: found }
}

// Visits the member on each level where they've set a best with this number or a later one, since
// they joined the circle.
pub fn Member.each_level_since(self, state: State, first_number: Int, visit: fn(Str, Contender)) {
  bests.each_level_since(state, @player, max(first_number, @first_number), (level, found) => {
    visit(level, Contender { player: @player, first_number: @first_number, bests: found })
  })
}

pub fn Circle.contenders(self, state: State, level: Str) -> List<Contender> {
  claim if @is_stored_in(state) and state.is_valid() {
    are_stored(result, state, @owner, level) and are_in_order(result, @owner)
  }

  @contenders_among(List.filled_by(@members.size, seat => seat), state, level)
}

// Like `contenders`, but looks at just the members in these seats. A seat is an index in `members`.
pub fn Circle.contenders_among(self, seats: [Int], state: State, level: Str) -> List<Contender> {
  claim if @is_stored_in(state) and state.is_valid() and are_seats(seats, @members, state, level) {
    are_stored(result, state, @owner, level) and are_in_order(result, @owner)
  }

  found = seats.filter_map(seat => @members[seat].on_level(state, level))
  prove if @is_stored_in(state) and state.is_valid() and are_seats(seats, @members, state, level) {
    are_in_order(found, @owner) and found.all_distinct(it => it.player)
  } by {
    prove every j in 0..seats.size {
      every i in 0..j {
        comes_before(@members[seats[i]].player, @members[seats[j]].player, @owner)
      }
    }

    prove are_in_order(found, @owner)
  }

  found
}

// Returns, for each of the levels, the seats of the members who may have played it. Friends may all
// play different levels, and then asking each about every level would take far too long.
pub fn Circle.seats_by_level(self, state: State, levels: [Text]) -> Map<Text, List<Int>> {
  claim every level in levels {
    result.get(level) is some(seats) and are_seats(seats, @members, state, level)
  }

  var by_level = Map.of(levels, level => (level, List<Int>()))
  for seat, member in @members {
    invariant every level in levels {
      by_level.get(level) is some(seats) and are_seats(seats, @members[..seat], state, level)
    }

    add_seat(edit by_level, seat, bests.levels_to_search(state, member.player, levels))
  }

  by_level
}

// Adds the seat once to each of these levels that's in the map.
fn add_seat(edit by_level: Map<Text, List<Int>>, seat: Int, levels: [Text]) {
  claim every level: Text {
    if (old by_level).get(level) is some(seats) {
      by_level.get(level)
        == if levels.has(level) and seats.last() != seat { seats + [seat] } else { seats }
    }
  }

  for done, level in levels {
    invariant every any_level: Text {
      if (old by_level).get(any_level) is some(was) {
        by_level.get(any_level)
          == if levels[..done].has(any_level) and was.last() != seat { was + [seat] } else { was }
      }
    }

    if edit by_level.get(level) is some(seats) and seats.last() != seat { seats.push(seat) }
  }
}
