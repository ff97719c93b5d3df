// The route by which the game server collects the notifications that it should send.

import error
import json { Json }
import system
import server/http { Request, Response }
import server/members { Members }
import server/slots
import server/verbs { Verbs }
import ./access { GameServer }
import ./accounts
import ./bests
import ./inboxes { Notice }
import ./receipts
import ./state { database, State }
import ./visits
import ./wording { StoryReply }

// A call that went over a limit would save nothing, and the next would fail on the same players. So
// the limits are high, and a call stops by itself long before this one.
const time_limit = 60s

pub fn add_routes(edit router: http.Router<Text>) {
  router.with(http.Options { cpu: time_limit, time_limit, memory: system.no_limit }, group => {
    group.write("POST /alerts", queue_for_alerts)
  })

  router.background(receipts.keep_sweeping)
}

type Limit = Int where 1 <= it <= 200
type QuietSeconds = Int where 0 <= it <= 604_800

data Wanted is Json { limit: Limit = 50, quiet_seconds: QuietSeconds = 14_400 }

data AlertReply is Json { player: Text, story: StoryReply, to_beat: Int, more: Int }
data AlertsReply is Json { alerts: List<AlertReply> }

// Calls wait for each other here and not in the store, so that a score waits for one at most.
fn queue_for_alerts(game: GameServer, request: Request, wanted: Wanted) -> Response {
  slots.run_when_free("alerts", () => 1, time_limit, () => hand_over(game, request, wanted))
    else fail error.unavailable()
}

// The alerts are found in the change that records them, so nothing can come in between.
fn hand_over(game: GameServer, request: Request, wanted: Wanted) -> Response {
  quiet = Duration.from_seconds(wanted.quiet_seconds)
  has_key = request.header_bytes("idempotency-key") is not none
  response = database.write(request, game.caller, (state, tx) => {
    started = Clock.monotonic()
    notices =
      inboxes.hand_over(edit state, wanted.limit, quiet, tx.now, () => Clock.monotonic() - started)
    body = json.encode(AlertsReply { alerts: notices.map(it => reply(it, state, tx.members)) })
    if has_key and not notices.is_empty() {
      receipts.keep(edit state, edit tx, body)
    } else {
      http.json(200, body)
    }
  })

  receipts.redeem(response)
}

fn reply(notice: Notice, state: State, names: Members) -> AlertReply {
  claim names.get(notice.player)?.name == result.player
  claim result.story.says(:move(notice.move), names, state.visits.row(notice.player) else 0)

  Notice { player, move, more } = notice
  AlertReply {
    player: accounts.name_of(names, player),
    story: wording.tell(:move(move), player, names, visits.first_unseen(state, player)),
    to_beat: bests.best_points(state, move.player, move.level) else panic("a pass is a best"),
    more,
  }
}
