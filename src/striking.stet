// Carries out a moderator's strike, in as many changes as it takes.
//
// Most strikes take just the request's own write. A long one is first prepared in batches, each in
// a change of its own, so that other writes can go in between.

import error
import runtime
import server/http { Request, Response }
import server/slots
import ./access { Moderator }
import ./changes
import ./scores
import ./state { database, Reason, ScoreKey, Strike, max_bests_per_change }
import ./strikes

// A cheater chooses how many scores a false one hides, so the usual limit would let them keep it
// from ever being struck.
pub const time_limit = 1h

// HTTP's "Too Early". No client sees it.
const too_early: u16 = 425

pub fn carry_out(
  moderator: Moderator,
  request: Request,
  key: ScoreKey,
  reason: Reason,
) -> Response {
  if write_if_ready(moderator, request, key, reason) is some(response) { return response }

  // Long strikes on one player's level take turns, since they'd share one preparation.
  response = slots.run_when_free("{key.0} {key.1}", () => 1, time_limit, () => {
    strike_in_batches(moderator, request, key, reason) catch e {
      abandon(moderator, key) catch why { Log.line("couldn't abandon a failed strike: {why}") }
      fail e
    }
  })

  response else fail error.unavailable()
}

// Returns none, and saves nothing, if the strike needs more than one more batch. Only the write
// itself can tell, since scores keep arriving. A request has one write, and the store allows
// another only if the first was rolled back and answered with a 4xx.
fn write_if_ready(
  moderator: Moderator,
  request: Request,
  key: ScoreKey,
  reason: Reason,
) -> Response? {
  response = database.write(request, moderator.caller, (state, tx) => {
    if not changes.try_strike(edit state, key, Strike { by: tx.user_id, reason, at: tx.now }) {
      tx.rollback()
      return http.empty(too_early)
    }

    http.json_of(200, scores.reply(tx.members, key, error.found(state.scores.get(key))))
  })

  if response.status == too_early { none } else { response }
}

fn strike_in_batches(
  moderator: Moderator,
  request: Request,
  key: ScoreKey,
  reason: Reason,
) -> Response {
  count_at_first = database.state().bests.count_under((key.0, key.1))
  loop {
    added = database.state().bests.count_under((key.0, key.1)) - count_at_first
    if added >= max_bests_per_change and is_nearly_full() {
      fail error.new(507, "There's no room for the scores that it hid.", code: "memory")
    }

    match database.change(moderator.caller, (state, _) => strikes.prepare(edit state, key)) {
      :unfinished => {}
      :ready => if write_if_ready(moderator, request, key, reason) is some(response) {
        return response
      }

      // It's this strike's turn, so the other was cut off. It starts afresh if it's sent again.
      :blocked => abandon(moderator, key)
    }
  }
}

// The store refuses scores from 75%, and a strike mustn't be what takes it there.
fn is_nearly_full() -> Bool {
  runtime.read(:memory_long_lived) is some(used)
    and runtime.read(:memory_limit) is some(limit)
    and used > limit / 100 * 74
}

// Undoes whatever has been prepared for this score's player and level, which frees its memory.
fn abandon(moderator: Moderator, key: ScoreKey) {
  while not database.change(moderator.caller, (state, _) => {
    strikes.undo_batch(edit state, key.0, key.1)
  }) {}
}
