// The route by which the game server submits scores.

import json { Json }
import server/http { Created, Reply, Request, Response }
import server/verbs { Verbs }
import ./access { GameServer }
import ./accounts
import ./bests
import ./state { database, Level, Points, Score }

pub fn add_routes(edit router: http.Router<Text>) { router.write("POST /scores", submit) }

data NewScore is Json { player: Text, level: Level, points: Points }
data ScoreReply is Json { id: Text, player: Text, level: Text, points: Int, at: Moment }

fn submit(game: GameServer, request: Request, new: NewScore) -> Response {
  database.write(request, game.caller, (state, tx) => {
    player = accounts.id_of(tx.members, new.player)
    score = Score { id: tx.new_id(), points: new.points, at: tx.now }
    bests.add_score(edit state, player, new.level, score)

    name = accounts.name_of(tx.members, player)
    Created(ScoreReply {
      id: score.id,
      player: name,
      level: new.level,
      points: score.points,
      at: score.at,
    }).respond()
  })
}
