// A circle's ranking on one level.

import json { Json }
import server/http { Request }
import server/verbs { Verbs }
import ./access { Player }
import ./accounts
import ./circle { Circle, Contender }
import ./state { Best, Level }

pub fn add_routes(edit router: http.Router<Text>) {
  router.read("GET /levels/:level/ranking", show_ranking)
}

pub data Standing { player: Text, best: Best }

// Puts the most points first, and gives a tie to the earlier score.
pub fn ranked(standings: [Standing]) -> List<Standing> {
  standings.sorted_by(it => (-it.best.points, it.best.number))
}

pub fn ranking(contenders: [Contender]) -> List<Standing> {
  ranked(contenders.map(it => Standing { player: it.player, best: it.best() }))
}

data Place is Json { rank: Int, player: Text, points: Int, at: Moment }
data RankingReply is Json { ranking: List<Place> }

fn show_ranking(player: Player, request: Request, level: Level) -> RankingReply {
  accounts.read_with_names(request, (state, names) => {
    var places = List<Place>()
    for index, standing in ranking(Circle(state, player.caller.id).contenders(state, level)) {
      Best { points, at, .. } = standing.best
      places.push(Place {
        rank: index + 1,
        player: accounts.name_of(names, standing.player),
        points,
        at,
      })
    }

    RankingReply { ranking: places }
  })
}
