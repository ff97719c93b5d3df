// What it means for a ranking's previous ranks to be right.

part of ranking

import ./circle { are_stored }

// Whether this ranks those who are in the owner's circle now, as they stood just after the score
// with this number arrived. With no such score, it has to be empty.
spec fn is_ranking_after(
  places: [Standing],
  number: Int?,
  state: State,
  owner: Text,
  level: Text,
) -> Bool {
  last = number else return places.is_empty()
  places.all_distinct(it => it.player)
    and places.strictly_sorted((one, other) => outranks(one.best, other.best))
    and (every it in places {
      joined_at(state, owner, it.player) is not none and it.was_highest(last, state, level)
    })
    and every key: ScoreKey {
      if key.1 == level
          and key.2 <= last
          and joined_at(state, owner, key.0) is not none
          and standing(state, key) is not none {
        any it in places { it.player == key.0 }
      }
    }
}

// Like `is_highest`, but among just the scores up to the one with the number `last`.
spec fn Standing.was_highest(self, last: Int, state: State, level: Text) -> Bool {
  @best.number <= last
    and standing(state, (@player, level, @best.number)) is some(own)
    and (own.points, own.at) == (@best.points, @best.at)
    and every number: Int {
      if number <= last and standing(state, (@player, level, number)) is some(score) {
        score.points < own.points or (score.points == own.points and number >= @best.number)
      }
    }
}

// Whether each place has its player's rank in `previous`, or none if they aren't there.
spec fn has_previous_ranks(places: [Place], ranking: Ranking) -> Bool {
  places.size == ranking.present.size and every i, place in places {
    player = ranking.present[i].player
    match place.previous_rank {
      some(rank) =>
        1 <= rank <= ranking.previous.size and ranking.previous[rank - 1].player == player
      none => every it in ranking.previous { it.player != player }
    }
  }
}

// Whether the previous ranks start at 1, and have no gap and no repeat.
spec fn run_from_one(places: [Place]) -> Bool {
  every i, place in places {
    if place.previous_rank is some(rank) {
      rank >= 1
        and (rank == 1 or any other in places { other.previous_rank == rank - 1 })
        and every j in 0..i { places[j].previous_rank != rank }
    }
  }
}

proof fn earlier_ranking_is_right(
  contenders: [Contender],
  number: Int?,
  state: State,
  owner: Text,
  level: Text,
) {
  require state.is_valid(), are_stored(contenders, state, owner, level)
  claim is_ranking_after(ranked(standings_after(contenders, number)), number, state, owner, level)

  last = number else return
  prove every it in contenders {
    if standing_after(it, last) is some(then) { then.was_highest(last, state, level) }
  } by {
    it.bests_are_scores(state, level)
  }

  prove every it in contenders {
    every earlier: Int {
      if earlier <= last and standing(state, (it.player, level, earlier)) is not none {
        standing_after(it, last) is not none
      }
    }
  } by {
    it.bests_are_scores(state, level)
  }

  field = standings_after(contenders, number)
  prove field.all_distinct(it => it.player)
  prove every it in field {
    joined_at(state, owner, it.player) is not none and it.was_highest(last, state, level)
  }

  prove ranked(field).all_distinct(it => it.player)
}

proof fn previous_players_are_present(state: State, owner: Text, level: Text) {
  require state.is_valid(), of_circle(state, owner, level) returns _
  claim every it in of_circle(state, owner, level).previous {
    any other in of_circle(state, owner, level).present { other.player == it.player }
  }
}

proof fn no_rank_is_skipped(places: [Place], ranking: Ranking) {
  require has_previous_ranks(places, ranking)
  require ranking.present.all_distinct(it => it.player),
    ranking.previous.all_distinct(it => it.player)
  require every it in ranking.previous {
    any other in ranking.present { other.player == it.player }
  }

  claim run_from_one(places)
}

// Whether the last score that the server took is this player's on this level, and stands.
spec fn has_just_played(state: State, player: Text, level: Text) -> Bool {
  standing(state, (player, level, state.next_number - 1)) is not none
}

proof fn nobody_has_moved(state: State, owner: Text, level: Text) {
  require state.is_valid(),
    has_just_played(state, owner, level),
    of_circle(state, owner, level) returns _
  claim of_circle(state, owner, level).previous == of_circle(state, owner, level).present

  (present, previous) =
    (of_circle(state, owner, level).present, of_circle(state, owner, level).previous)
  prove bests.latest_number(state, owner, level) == state.next_number - 1
  prove every it in present { previous.has(it) }
  same_members_sorted(previous, present, (one, other) => outranks(one.best, other.best))
}
