// Striking 10,000 of a cheater's scores in turn takes seconds, in any of the likely orders.

import json
import /test/built_server { join_pair, start, strike, submit }

const score_count = 10_000

type Run = rising | equal
type Order = oldest_first | newest_first

fn main() {
  server = start()
  (game, ann) = (built_server.game(), join_pair("ann", "bo"))
  for run in Run.all {
    for order in Order.all {
      level = "{run.name}-{order.name}"
      _ = submit(game, "ann", level, 5)

      started = Clock.monotonic()
      var ids = List.filled_by(score_count, i => {
        submit(game, "bo", level, if run == :rising { i + 1 } else { 7 })
      })

      sending = Clock.monotonic() - started
      if order == :newest_first { ids.reverse() }
      for id in ids { _ = strike(id) }
      striking = Clock.monotonic() - started - sending

      // Both mostly wait for the disk, whose speed varies.
      Console.print("{level}: {striking}")
      if striking > sending * 3 + 3s { panic("the strikes were too slow") }

      ranking = json.parse(ann.get("/levels/{level}/ranking").body)
      if ranking.at("ranking").items().map(it => it.at("player").text()) != ["ann"]
          or ann.get("/feed").body.utf8_lossy() != `{"stories":[]}` {
        panic("the strikes left a trace")
      }
    }
  }

  built_server.stop(server)
}
