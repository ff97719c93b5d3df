// A circle's ranking on one level.

part ranking_spec, never_sent/ranking

import json { Json }
import server/http { Request }
import server/members { Members }
import server/verbs { Verbs }
import ./access { Player }
import ./accounts
import ./bests { standing }
import ./circle { Circle, Contender, joined_at }
import ./state { Best, Level, ScoreKey, State }

pub fn add_routes(edit router: http.Router<Text>) {
  router.read("GET /levels/:level/ranking", show_ranking)
}

pub data Standing { player: Text, best: Best }

pub fn standings(contenders: [Contender]) -> List<Standing> {
  contenders.map(it => Standing { player: it.player, best: it.best() })
}

// The most points come first, and a tie goes to the earlier score.
fn sort_key(best: Best) -> (Int, Int) { (-best.points, best.number) }

pub spec fn outranks(one: Best, other: Best) -> Bool {
  one.points > other.points or (one.points == other.points and one.number < other.number)
}

pub fn is_above(one: Best, other: Best) -> Bool {
  claim result == outranks(one, other)

  sort_key(one) < sort_key(other)
}

pub fn ranked(field: [Standing]) -> List<Standing> {
  claim is_permutation(result, field)
  claim every j in 0..result.size {
    every i in 0..j { not outranks(result[j].best, result[i].best) }
  }

  claim keeps_ties(result, field, (one, other) => outranks(one.best, other.best))

  field.sorted_by(it => sort_key(it.best))
}

pub fn first_place(field: [Standing]) -> Standing? {
  claim (result is none) == field.is_empty()
  claim if result is some(first) {
    field.has(first) and every other in field { not outranks(other.best, first.best) }
  }

  field.min_by(it => sort_key(it.best))
}

// Each list goes from first place to last. `previous` has the same players as they stood just after
// the owner's latest score, without those who had none then.
pub data Ranking { present: List<Standing>, previous: List<Standing> }

pub fn of_circle(state: State, owner: Str, level: Str) -> Ranking {
  claim if state.is_valid() {
    every it in result.present {
      joined_at(state, owner, it.player) is not none and it.is_highest(state, level)
    }
  }

  claim if state.is_valid() { result.present.all_distinct(it => it.player) }
  claim every key: ScoreKey {
    if state.is_valid()
        and key.1 == level
        and joined_at(state, owner, key.0) is not none
        and standing(state, key) is not none {
      any it in result.present { it.player == key.0 }
    }
  }

  claim if state.is_valid() {
    result.present.strictly_sorted((one, other) => outranks(one.best, other.best))
  }

  claim if state.is_valid() {
    is_ranking_after(result.previous, bests.latest_number(state, owner, level), state, owner, level)
  }

  contenders = Circle(state, owner).contenders(state, level)
  field = standings(contenders)
  prove every it in contenders {
    if state.is_valid() {
      Standing { player: it.player, best: it.best() }.is_highest(state, level)
    }
  } by {
    // No score that stands is above the last of the bests.
    it.bests_are_scores(state, level)
  }

  latest = bests.latest_number(state, owner, level)
  previous = ranked(standings_after(contenders, latest))
  proof if state.is_valid() {
    earlier_ranking_is_right(contenders, latest, state, owner, level)
  }

  Ranking { present: ranked(field), previous }
}

// Returns how they stood just after the score with this number arrived, if there is one.
fn standings_after(contenders: [Contender], number: Int?) -> List<Standing> {
  last = number else return []
  contenders.filter_map(it => standing_after(it, last))
}

// Scores from before the contender joined the circle count too.
fn standing_after(contender: Contender, number: Int) -> Standing? {
  Standing { player: contender.player, best: try contender.best_before(number + 1) }
}

// Whether this is the player's highest score that stands, and the first one with those points.
spec fn Standing.is_highest(self, state: State, level: Text) -> Bool {
  standing(state, (@player, level, @best.number)) is some(own)
    and (own.points, own.at) == (@best.points, @best.at)
    and every number: Int {
      if standing(state, (@player, level, number)) is some(score) {
        score.points < own.points or (score.points == own.points and number >= @best.number)
      }
    }
}

pub data Place is Json { rank: Int, previous_rank: Int?, player: Text, points: Int, at: Moment }
pub data RankingReply is Json { ranking: List<Place> }

fn show_ranking(player: Player, request: Request, level: Level) -> RankingReply {
  accounts.read_with_names(
    request,
    (state, names) => reply_to(player.caller.id, level, state, names),
  )
}

pub fn reply_to(reader: Str, level: Str, state: State, names: Members) -> RankingReply {
  spec expected = of_circle(state, reader, level).present
  claim result.ranking.size == expected.size
  claim every i, place in result.ranking {
    place.rank == i + 1
      and names.get(expected[i].player)?.name == place.player
      and (place.points, place.at) == (expected[i].best.points, expected[i].best.at)
  }

  claim if state.is_valid() {
    has_previous_ranks(result.ranking, of_circle(state, reader, level))
  }

  claim if state.is_valid() { run_from_one(result.ranking) }

  claim if state.is_valid() and has_just_played(state, reader, level) {
    every place in result.ranking { place.previous_rank == place.rank }
  }

  Ranking { present, previous } = of_circle(state, reader, level)
  previous_ranks = Map.of_pairs(List.filled_by(previous.size, i => (previous[i].player, i + 1)))
  places = List.filled_by(present.size, i => Place {
    rank: i + 1,
    previous_rank: previous_ranks.get(present[i].player),
    player: accounts.name_of(names, present[i].player),
    points: present[i].best.points,
    at: present[i].best.at,
  })

  proof if state.is_valid() {
    previous_players_are_present(state, reader, level)
    no_rank_is_skipped(places, of_circle(state, reader, level))
    if has_just_played(state, reader, level) { nobody_has_moved(state, reader, level) }
  }

  RankingReply { ranking: places }
}
