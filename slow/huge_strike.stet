// A cheater can't make a false score impossible to strike by sending many more after it.

import exec
import tasks
import /test/built_server { join, start, strike, submit, timed, top_points }

const hidden_count = 1_500_000

fn main() {
  var server = start()
  (game, ann) = (built_server.game(), join("ann"))
  false_id = submit(game, "ann", "1", 999_999_999)
  _ = tasks.map_index(hidden_count, 16, points => { _ = submit(game, "ann", "1", points) })
  _ = timed("the strike", 30s, () => strike(false_id))

  _ = exec.stop(server, :kill, 0s)
  server = start()
  if top_points(ann, "1") != hidden_count - 1 { panic("the hidden scores weren't brought back") }
  built_server.stop(server)
}
