// When each of a million scores in a circle is a story, its owner can be alerted, and her feed can
// be read, and opened without holding up the scores.

import json
import tasks
import web
import /test/built_server { call_for_alerts, join_with_friends, open_feed, start, submit, timed }

const friend_count = 500
const level_count = 2_000

fn main() {
  server = start("640M")
  (game, ann) = (built_server.game(), join_with_friends(friend_count))
  _ = tasks.map_index(level_count, 64, level => {
    _ = submit(game, "ann", "{level}", 0)
    for i in 0..friend_count { _ = submit(game, "p{i}", "{level}", 1 + i) }
  })

  _ = submit(game, "ann", "last", 1)
  _ = submit(game, "p0", "last", 2)
  feed = json.parse(timed("the feed", 15s, () => ann.get("/feed")))
  stories = feed.at("stories")
  if stories.items().count() != 10 { panic("the feed isn't full") }
  if stories.item(0).at("level").text() != "last" { panic("the newest story isn't first") }

  alerts = json.parse(timed("the alert", 15s, () => call_for_alerts(game, 0)))
  if alerts.at("alerts").item(0).at("more").int() != friend_count * level_count {
    panic("the alert doesn't count every story")
  }

  (_, slowest) = tasks.all(
    () => timed("opening the feed", 15s, () => open_feed(ann)),
    () => slowest_score(game, 5s),
  )
  Console.print("the slowest score meanwhile: {slowest}")
  if slowest > 500ms { panic("the scores were held up") }
  built_server.stop(server)
}

// Sends scores one after another for this long, and returns the longest that one took.
fn slowest_score(game: web.Client, span: Duration) -> Duration {
  end = Clock.monotonic() + span
  var slowest = 0s
  while Clock.monotonic() < end {
    started = Clock.monotonic()
    _ = submit(game, "p0", "last", 0)
    slowest = max(slowest, Clock.monotonic() - started)
  }

  slowest
}
