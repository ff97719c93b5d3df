// One strike in a club of 300 friends doesn't stop the alerts, or hold up the scores.

import io
import /test/built_server { game, start, strike, submit }
import ./shared/crowds

const bodies: [Literal] = [`{"limit":1}`, `{}`]

fn main() {
  for body in bodies {
    server = start()
    club = crowds.join_club()
    _ = crowds.play_every_level()
    false_id = submit(game(), "p0", "1", 999_999_999)
    crowds.befriend_all(club)
    _ = strike(false_id)
    if not crowds.alerts_before_ann(body, 1m).is_empty() { panic("somebody else was alerted") }

    built_server.stop(server)
    io.remove_tree("data")
  }
}
