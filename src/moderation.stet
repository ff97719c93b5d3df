// The routes by which moderators find false scores and strike them out.

import error
import json { Json }
import runtime
import server/http { Request, Response }
import server/slots
import server/verbs { Verbs }
import ./access { Moderator }
import ./accounts
import ./bests
import ./inboxes
import ./paging { PageSize, Paging }
import ./scores { ScoreReply }
import ./state { database, Level, Reason, ScoreKey, Strike, max_bests_per_change }
import ./strikes

// A cheater chooses how many scores a false one hides, so the usual limit would let them keep it
// from ever being struck.
const strike_time = 1h

pub fn add_routes(edit router: http.Router<Text>) {
  router.read("GET /players/:name/scores", list_player_scores)

  // This list has to pass over the bests that a strike is holding back.
  router.with(http.Options { time_limit: 30s }, group => {
    group.read("GET /levels/:level/scores", list_top_scores)
  })

  router.with(http.Options { time_limit: strike_time }, group => {
    group.write("PUT /scores/:id/strike", put_strike)
  })
}

data ScoresReply { scores: List<ScoreReply>, next: Text? }
ScoresReply is Json { writes_null = true }

// Lists everyone's personal bests on a level, past and present, from the highest down.
fn list_top_scores(_: Moderator, request: Request, level: Level, paging: Paging) -> ScoresReply {
  accounts.read_with_names(request, (state, names) => {
    top = state.bests.all_by(it => it.rank).under(level)
    page = top.page(paging.from, paging.limit, (key, _) => {
      if bests.is_held(state, key) { return none }
      scores.reply(names, key, state.scores.get(key) else panic("every best is a score"))
    })

    ScoresReply { scores: page.items, next: page.next }
  })
}

data Wanted is http.Query { level: Level?, from: Text = "", limit: PageSize = 50 }

// Lists all of a player's scores, struck or not. They go level by level, newest first within each.
fn list_player_scores(_: Moderator, request: Request, name: Str, wanted: Wanted) -> ScoresReply {
  accounts.read_with_names(request, (state, names) => {
    player = accounts.id_of(names, name)
    rows = match wanted.level {
      some(level) => state.scores.all().under((player, level))
      none => state.scores.all().under(player)
    }

    page = rows.reversed()
      .page(wanted.from, wanted.limit, (key, score) => scores.reply(names, key, score))
    ScoresReply { scores: page.items, next: page.next }
  })
}

data NewStrike is Json { reason: Reason }

fn put_strike(moderator: Moderator, request: Request, id: Str, new: NewStrike) -> Response {
  key = error.found(database.state().key_of(id))
  if try_strike(moderator, request, key, new.reason) is some(response) { return response }

  // Two long strikes on one player's level take turns, or each would undo the other's work.
  response = slots.run_when_free("{key.0} {key.1}", () => 1, strike_time, () => {
    strike_in_batches(moderator, request, key, new.reason) catch e {
      abandon(moderator, key) catch why { Log.line("couldn't abandon a failed strike: {why}") }
      fail e
    }
  })

  response else fail error.unavailable()
}

// Returns none, and saves nothing, if the strike needs more than one more batch of work.
fn try_strike(moderator: Moderator, request: Request, key: ScoreKey, reason: Reason) -> Response? {
  database.write(request, moderator.caller, (state, tx) => {
    if not strikes.prepare(edit state, key) {
      tx.rollback()
      fail error.conflict(code: "unprepared")
    }

    inboxes.note_strike(edit state, key)
    strikes.strike_score(edit state, key, Strike { by: tx.user_id, reason, at: tx.now })
    http.json_of(200, scores.reply(tx.members, key, error.found(state.scores.get(key))))
  }) catch error.Error { code: "unprepared", .. } {
    return none
  }
}

fn strike_in_batches(
  moderator: Moderator,
  request: Request,
  key: ScoreKey,
  reason: Reason,
) -> Response {
  count_at_first = database.state().bests.count_under((key.0, key.1))
  loop {
    added = database.state().bests.count_under((key.0, key.1)) - count_at_first
    if added >= max_bests_per_change and is_nearly_full() {
      fail error.new(507, "There's no room for the scores that it hid.", code: "memory")
    }

    is_ready = database.change(moderator.caller, (state, _) => strikes.prepare(edit state, key))
    if is_ready and try_strike(moderator, request, key, reason) is some(response) {
      return response
    }
  }
}

// The store refuses scores from 75%, and a strike mustn't be what takes it there.
fn is_nearly_full() -> Bool {
  runtime.read(:memory_long_lived) is some(used)
    and runtime.read(:memory_limit) is some(limit)
    and used > limit / 100 * 74
}

// Gives back the memory that a failed strike has taken.
fn abandon(moderator: Moderator, key: ScoreKey) {
  while not database.change(moderator.caller, (state, _) => {
    strikes.abandon(edit state, key.0, key.1)
  }) {}
}
