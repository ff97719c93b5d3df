// The routes by which moderators find false scores and strike them out.

import error
import json { Json }
import system
import server/http { Request, Response }
import server/verbs { Verbs }
import ./access { Moderator }
import ./accounts
import ./bests
import ./inboxes
import ./paging { PageSize, Paging }
import ./scores { ScoreReply }
import ./state { database, Level, Reason, Strike }

pub fn add_routes(edit router: http.Router<Text>) {
  router.read("GET /levels/:level/scores", list_top_scores)
  router.read("GET /players/:name/scores", list_player_scores)

  // A strike brings back all the scores that the false one hid, in one change. The cheater chooses
  // how many those are, so the usual limits would let them keep it from ever being struck.
  router.with(http.Options { cpu: 60s, time_limit: 60s, memory: system.no_limit }, group => {
    group.write("PUT /scores/:id/strike", put_strike)
  })
}

data ScoresReply { scores: List<ScoreReply>, next: Text? }
ScoresReply is Json { writes_null = true }

// Lists everyone's personal bests on a level, past and present, from the highest down.
fn list_top_scores(_: Moderator, request: Request, level: Level, paging: Paging) -> ScoresReply {
  accounts.read_with_names(request, (state, names) => {
    top = state.bests.all_by(it => it.rank).under(level)
    page = top.page(paging.from, paging.limit, (key, _) => {
      scores.reply(names, key, state.scores.get(key) else panic("every best is a score"))
    })

    ScoresReply { scores: page.items, next: page.next }
  })
}

data Wanted is http.Query { level: Level?, from: Text = "", limit: PageSize = 50 }

// Lists all of a player's scores, struck or not. They go level by level, newest first within each.
fn list_player_scores(_: Moderator, request: Request, name: Str, wanted: Wanted) -> ScoresReply {
  accounts.read_with_names(request, (state, names) => {
    player = accounts.id_of(names, name)
    rows = match wanted.level {
      some(level) => state.scores.all().under((player, level))
      none => state.scores.all().under(player)
    }

    page = rows.reversed()
      .page(wanted.from, wanted.limit, (key, score) => scores.reply(names, key, score))
    ScoresReply { scores: page.items, next: page.next }
  })
}

data NewStrike is Json { reason: Reason }

fn put_strike(moderator: Moderator, request: Request, id: Str, new: NewStrike) -> Response {
  database.write(request, moderator.caller, (state, tx) => {
    (key, _) = error.found(state.scores.find(it => it.id, id))
    inboxes.note_strike(edit state, key)
    bests.strike_score(edit state, key, Strike { by: tx.user_id, reason: new.reason, at: tx.now })
    http.json_of(200, scores.reply(tx.members, key, error.found(state.scores.get(key))))
  })
}
