// What it means for a circle and its contenders to be just those that are stored.

part of circle

// Returns the number of the first score that arrived with this player in the owner's circle, or
// none if they aren't in it.
pub spec fn joined_at(state: State, owner: Text, player: Text) -> Int? {
  if player == owner { 0 } else { state.friendships.row((owner, player))?.first_number }
}

pub spec fn Circle.is_stored_in(self, state: State) -> Bool {
  @members.size > 0
    and @members[0].player == @owner
    and @members[0].first_number == 0
    and (every i in 1..@members.size {
      state.friendships.row((@owner, @members[i].player))?.first_number == @members[i].first_number
    })
    and (every friend: Text {
      if state.friendships.row((@owner, friend)) is not none {
        any i in 1..@members.size { @members[i].player == friend }
      }
    })
    and every j in 1..@members.size {
      every i in 1..j { @members[i].player < @members[j].player }
    }
}

pub spec fn Contender.has_stored_bests(self, state: State, level: Text) -> Bool {
  (every best in @bests { best_at(state, (@player, level, best.number)) == best })
    and every number: Int {
      if best_at(state, (@player, level, number)) is some(best) { @bests.has(best) }
    }
}

// Whether these are all the players in the owner's circle who have a score on the level, and no
// others.
pub spec fn are_stored(contenders: [Contender], state: State, owner: Text, level: Text) -> Bool {
  contenders.all_distinct(it => it.player)
    and (every it in contenders {
      it.has_stored_bests(state, level) and joined_at(state, owner, it.player) == it.first_number
    })
    and every key: ScoreKey {
      if key.1 == level
          and joined_at(state, owner, key.0) is not none
          and best_at(state, key) is not none {
        any it in contenders { it.player == key.0 }
      }
    }
}

// Whether the owner comes first, and then their friends in the order in which they signed up.
pub spec fn are_in_order(contenders: [Contender], owner: Text) -> Bool {
  contenders.strictly_sorted((one, other) => comes_before(one.player, other.player, owner))
}

spec fn comes_before(one: Text, other: Text, owner: Text) -> Bool {
  other != owner and (one == owner or one < other)
}

// Whether these are indexes of members, in order, and include all who have a score on the level.
pub spec fn are_seats(seats: [Int], members: [Member], state: State, level: Text) -> Bool {
  seats.strictly_sorted((one, other) => one < other)
    and (every seat in seats { 0 <= seat < members.size })
    and every seat in 0..members.size {
      if has_played(state, members[seat].player, level) { seats.has(seat) }
    }
}

spec fn has_played(state: State, player: Text, level: Text) -> Bool {
  any number: Int { best_at(state, (player, level, number)) is not none }
}

pub proof fn Contender.bests_are_scores(self, state: State, level: Text) {
  require bests.are_right(state), @has_stored_bests(state, level)
  claim every best in @bests {
    bests.standing(state, (@player, level, best.number)) is some(score)
      and score.points == best.points
      and score.at == best.at
  }

  claim every number: Int {
    if bests.standing(state, (@player, level, number)) is some(score) {
      any best in @bests { best.number <= number and best.points >= score.points }
    }
  }
}

// Only one list has just the stored contenders, in order.
pub proof fn contenders_are_unique(
  xs: [Contender],
  ys: [Contender],
  state: State,
  owner: Text,
  level: Text,
) {
  require are_stored(xs, state, owner, level), are_stored(ys, state, owner, level)
  require are_in_order(xs, owner), are_in_order(ys, owner)
  claim xs == ys

  // Each list has all of the other's, and both are in strict order.
  prove every x in xs { ys.has(x) } by { is_among(x, ys, state, owner, level) }
  prove every y in ys { xs.has(y) } by { is_among(y, xs, state, owner, level) }

  same_members_sorted(xs, ys, (a, b) => comes_before(a.player, b.player, owner))
}

proof fn is_among(one: Contender, all: [Contender], state: State, owner: Text, level: Text) {
  require one.has_stored_bests(state, level),
    joined_at(state, owner, one.player) == one.first_number
  require are_stored(all, state, owner, level)
  claim all.has(one)

  prove best_at(state, (one.player, level, one.bests[0].number)) is not none

  other = all.first_where(it => it.player == one.player) else return
  same_members_sorted(one.bests, other.bests, (a, b) => a.number < b.number)
}
