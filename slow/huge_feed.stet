// A feed can be read when each of a million scores in its circle is a story.

import exec
import json
import tasks
import /test/built_server { join_with_friends, start, submit, timed }

const friend_count = 500
const level_count = 2_000

fn main() {
  server = start()
  (game, ann) = (built_server.game(), join_with_friends(friend_count))
  _ = tasks.map_index(level_count, 64, level => {
    _ = submit(game, "ann", "{level}", 0)
    for i in 0..friend_count { _ = submit(game, "p{i}", "{level}", 1 + i) }
  })

  _ = submit(game, "ann", "last", 1)
  _ = submit(game, "p0", "last", 2)
  feed = json.parse(timed("the feed", 15s, () => ann.get("/feed")))
  stories = feed.at("stories")
  if stories.items().count() != 10 { panic("the feed isn't full") }
  if stories.item(0).at("level").text() != "last" { panic("the newest story isn't first") }
  if exec.stop(server, :term, 10s) is not :exited(0) { panic("the server didn't stop cleanly") }
}
