// The routes by which moderators find false scores and strike them out.

import error
import json { Json }
import server/http { Request, Response }
import server/verbs { Verbs }
import ./access { Moderator }
import ./accounts
import ./bests
import ./paging { Paging }
import ./scores { ScoreReply }
import ./state { database, Level, Reason }
import ./striking

pub fn add_routes(edit router: http.Router<Text>) {
  router.read("GET /players/:name/scores", list_player_scores)

  // This list has to pass over the bests that a strike is holding back.
  router.with(http.Options { time_limit: 30s }, group => {
    group.read("GET /levels/:level/scores", list_top_scores)
  })

  router.with(http.Options { time_limit: striking.time_limit }, group => {
    group.write("PUT /scores/:id/strike", put_strike)
  })
}

data ScoresReply { scores: List<ScoreReply>, next: Text? }
ScoresReply is Json { writes_null = true }

// Lists everyone's personal bests on a level, past and present, from the highest down.
fn list_top_scores(_: Moderator, request: Request, level: Level, paging: Paging) -> ScoresReply {
  accounts.read_with_names(request, (state, names) => {
    page = bests.top_page(state, level, paging, key => {
      scores.reply(names, key, state.scores.get(key) else panic("every best is a score"))
    })

    ScoresReply { scores: page.items, next: page.next }
  })
}

data Filter is http.Query { level: Level? }

// Lists all of a player's scores, struck or not. They go level by level, newest first within each.
fn list_player_scores(
  _: Moderator,
  request: Request,
  name: Str,
  filter: Filter,
  paging: Paging,
) -> ScoresReply {
  accounts.read_with_names(request, (state, names) => {
    player = accounts.id_of(names, name)
    rows = match filter.level {
      some(level) => state.scores.all().under((player, level))
      none => state.scores.all().under(player)
    }

    page = rows.reversed()
      .page(paging.from, paging.limit, (key, score) => scores.reply(names, key, score))
    ScoresReply { scores: page.items, next: page.next }
  })
}

data NewStrike is Json { reason: Reason }

fn put_strike(moderator: Moderator, request: Request, id: Str, new: NewStrike) -> Response {
  striking.carry_out(moderator, request, error.found(database.state().key_of(id)), new.reason)
}
