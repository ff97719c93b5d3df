// Runs the built server with the largest circle, and with a strike that brings back many scores.

import exec
import json
import tasks
import ./built_server {
  alert_count, call_for_alerts, join_with_friends, open_feed, previous_ranks, start, strike, submit,
  timed, top_points,
}

const friend_count = 500
const level_count = 40
const own_level_count = 100
const hidden_count = 20_000

fn main() {
  var server = start()
  (game, ann) = (built_server.game(), join_with_friends("ann", friend_count))

  // On each level, every friend passes Ann and then she passes them all, twice over.
  _ = tasks.map_index(level_count, level => {
    _ = submit(game, "ann", "{level}", 0)
    for base in [1_000, 2_000] {
      for i in 0..friend_count { _ = submit(game, "p{i}", "{level}", base + i) }
      _ = submit(game, "ann", "{level}", base + friend_count)
    }
  })

  // Each friend also plays some levels that nobody else does.
  _ = tasks.map_index(friend_count, 64, i => {
    for level in 0..own_level_count { _ = submit(game, "p{i}", "p{i}-{level}", 1) }
  })

  // Ann has answered every overtaking, so only her friends are due an alert.
  for count in [200, 200, 100, 0] {
    if alert_count(timed("the alerts", 5s, () => call_for_alerts(game, 0))) != count {
      panic("the wrong players were alerted")
    }
  }

  _ = timed("opening the feed", 5s, () => open_feed(ann))
  honest_feed = timed("the feed", 5s, () => ann.get("/feed"))
  if json.parse(honest_feed).at("stories").items().count() != 10 { panic("the feed isn't full") }
  ranking = timed("a ranking", 5s, () => ann.get("/levels/0/ranking"))
  if json.parse(ranking).at("ranking").items().count() != friend_count + 1 {
    panic("the ranking isn't whole")
  }

  if previous_ranks(ranking) != List.filled_by(friend_count + 1, i => i + 1) {
    panic("somebody has moved, though Ann played last")
  }

  _ = timed("the friends", 5s, () => ann.get("/friends"))

  // One false score passes Ann, and another hides many honest ones.
  false_ids = [submit(game, "p0", "0", 999_999), submit(game, "p1", "endless", 999_999)]
  _ = tasks.map_index(hidden_count, 32, points => submit(game, "p1", "endless", points))
  if ann.get("/feed").body.utf8_lossy() == honest_feed { panic("the false score made no story") }
  for id in false_ids { _ = timed("a strike", 5s, () => strike(id)) }

  _ = exec.stop(server, :kill, 0s)
  server = start()
  if ann.get("/feed").body.utf8_lossy() != honest_feed { panic("the strikes left a trace") }
  if alert_count(call_for_alerts(game, 0).body) != 0 { panic("an alert came twice, or was false") }
  if top_points(ann, "endless") != hidden_count - 1 {
    panic("the hidden scores weren't brought back")
  }

  built_server.stop(server)
}
