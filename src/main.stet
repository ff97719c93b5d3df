// A server that turns a game's scores into stories for each player's circle of friends.
// NOTES.md lists the rules that must always hold, and README.md says how each is checked.

import cores
import settings
import system
import server/config
import server/http
import server/members
import server/saved_state
import ./access
import ./accounts
import ./alerts
import ./feed
import ./friends
import ./moderation
import ./never_sent  // Nothing calls it. It has the proofs about strikes and strangers.
import ./ranking
import ./scores
import ./state { database, game_role }

// Only the game server can make an account. package.stet rules out the library's other ways to.
claim before members.sign_up_and_log_in(_, _, _, _) inside http.run_route {
  any access.require_role(by, _) returned _ { by.role == game_role }
}

fn add_routes(edit router: http.Router<Text>) {
  accounts.add_routes(edit router)
  alerts.add_routes(edit router)
  feed.add_routes(edit router)
  friends.add_routes(edit router)
  moderation.add_routes(edit router)
  ranking.add_routes(edit router)
  scores.add_routes(edit router)
  router.health("/healthz", () => true)
}

fn main() {
  system.private_file_modes()  // so that this machine's other users can't read what it saves
  host = settings.host("HOST") else "127.0.0.1"
  port = settings.port("PORT") else 8080
  tokens = access.tokens_from_env()
  http_config = http.Config { max_body: 65_536, logged_params: ["id"] }

  store_options = saved_state.Options {
    // Every sign-up comes from the game server's address.
    members: members.Options { max_hourly_sign_ups_per_ip: system.no_limit },

    // The game server is one caller that sends every score, each with an idempotency key. This
    // lifts the limit for all callers, so players' keys are ignored (see `Player.author`).
    max_idempotency_keys_per_caller: system.no_limit,
  }

  // Check the settings first, since opening the data may upgrade it, and that can't be undone.
  http_config.validate(host)
  with saved_state.Store = database.open(store_options) {
    cores.each(config.core_count(port), _ => {
      http.serve(
        host,
        port,
        http_config,
        request => access.sign_in(request, tokens),
        http.coded_errors,
        add_routes,
        store: database.upkeep(),
      )
    })
  }
}
