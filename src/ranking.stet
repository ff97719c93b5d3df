// A circle's ranking on one level.

import json { Json }
import server/http { Request }
import server/verbs { Verbs }
import ./access { Player }
import ./accounts
import ./circle { Circle, Contender }
import ./state { Best, Level }

pub fn add_routes(edit router: http.Router<Text>) {
  router.read("GET /levels/:level/ranking", show_ranking)
}

pub data Standing { player: Text, best: Best }

pub fn standings(contenders: [Contender]) -> List<Standing> {
  contenders.map(it => Standing { player: it.player, best: it.best() })
}

// The most points come first, and a tie goes to the earlier score.
fn Standing.sort_key(self) -> (Int, Int) { (-@best.points, @best.number) }

pub spec fn outranks(one: Best, other: Best) -> Bool {
  one.points > other.points or (one.points == other.points and one.number < other.number)
}

pub fn ranked(field: [Standing]) -> List<Standing> {
  claim is_permutation(result, field)
  claim every j in 0..result.size {
    every i in 0..j { not outranks(result[j].best, result[i].best) }
  }

  field.sorted_by(it => it.sort_key())
}

pub fn first_place(field: [Standing]) -> Standing? {
  claim (result is none) == field.is_empty()
  claim if result is some(first) {
    field.has(first) and every other in field { not outranks(other.best, first.best) }
  }

  field.min_by(it => it.sort_key())
}

data Place is Json { rank: Int, player: Text, points: Int, at: Moment }
data RankingReply is Json { ranking: List<Place> }

fn show_ranking(player: Player, request: Request, level: Level) -> RankingReply {
  accounts.read_with_names(request, (state, names) => {
    contenders = Circle(state, player.caller.id).contenders(state, level)
    var places = List<Place>()
    for index, standing in ranked(standings(contenders)) {
      Best { points, at, .. } = standing.best
      places.push(Place {
        rank: index + 1,
        player: accounts.name_of(names, standing.player),
        points,
        at,
      })
    }

    RankingReply { ranking: places }
  })
}
