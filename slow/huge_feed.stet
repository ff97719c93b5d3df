// When each of a million scores in a circle is a story, its owner can be alerted, and her feed can
// be read, and opened without holding up the scores.

import json
import tasks
import /test/built_server {
  call_for_alerts, join, join_with_friends, open_feed, start, submit, timed, with_traffic,
}

const friend_count = 500
const level_count = 2_000

fn main() {
  server = start("640M")
  (game, ann, _) = (built_server.game(), join_with_friends("ann", friend_count), join("zed"))
  _ = tasks.map_index(level_count, 64, level => {
    _ = submit(game, "ann", "{level}", 0)
    for i in 0..friend_count { _ = submit(game, "p{i}", "{level}", 1 + i) }
  })

  _ = submit(game, "ann", "last", 1)
  _ = submit(game, "p0", "last", 2)
  feed = json.parse(timed("the feed", 15s, () => ann.get("/feed")))
  stories = feed.at("stories")
  if stories.items().count() != 10 { panic("the feed isn't full") }
  if stories.item(0).at("level").text() != "last" { panic("the newest story isn't first") }

  alerts = json.parse(timed("the alert", 15s, () => call_for_alerts(game, 0)))
  if alerts.at("alerts").item(0).at("more").int() != friend_count * level_count {
    panic("the alert doesn't count every story")
  }

  with_traffic(pause: 1ms, limit: 500ms, () => {
    _ = timed("opening the feed", 15s, () => open_feed(ann))
  })

  built_server.stop(server)
}
