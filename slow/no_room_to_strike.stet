// A strike whose hidden scores don't fit in memory is refused, and no score is, during it or after.

import error
import /test/built_server { fill, join, start, strike, submit, top_points, with_traffic }

const false_points = 999_999_999
const hidden_count = 500_000

fn main() {
  var server = start("128M")
  (game, ann, _) = (built_server.game(), join("ann"), join("zed"))
  false_id = submit(game, "ann", "1", false_points)
  for points in 1..=hidden_count { _ = submit(game, "ann", "1", points) }

  with_traffic(() => {
    _ = strike(false_id) catch error.Error { code: "507", .. } { return }
    panic("the strike had room")
  })

  if top_points(ann, "1") != false_points { panic("a refused strike left a trace") }
  if not fill(0, 10_000) { panic("a refused strike kept its memory") }

  built_server.stop(server)
  server = start("1G")
  _ = strike(false_id)
  if top_points(ann, "1") != hidden_count { panic("the hidden scores weren't brought back") }
  built_server.stop(server)
}
