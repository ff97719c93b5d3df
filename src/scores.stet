// The route by which the game server submits scores.

import json { Json }
import server/http { Created, Reply, Request, Response }
import server/members { Members }
import server/verbs { Verbs }
import ./access { GameServer }
import ./accounts
import ./changes
import ./state { database, Level, Points, Score, ScoreKey, Strike }

pub fn add_routes(edit router: http.Router<Text>) { router.write("POST /scores", submit) }

data NewScore is Json { player: Text, level: Level, points: Points }

pub data ScoreReply is Json {
  id: Text,
  player: Text,
  level: Text,
  points: Int,
  at: Moment,
  strike: Strike?,
}

pub fn reply(names: Members, key: ScoreKey, score: Score) -> ScoreReply {
  Score { id, points, at, strike } = score
  ScoreReply { id, player: accounts.name_of(names, key.0), level: key.1, points, at, strike }
}

fn submit(game: GameServer, request: Request, new: NewScore) -> Response {
  database.write(request, game.caller, (state, tx) => {
    key = (accounts.id_of(tx.members, new.player), new.level, state.next_number)
    score = Score { id: tx.new_id(), points: new.points, at: tx.now }
    changes.add_score(edit state, key.0, key.1, score)
    Created(reply(tx.members, key, score)).respond()
  })
}
