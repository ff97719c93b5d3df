// A player with 500 friends keeps her feed for as long as the server takes scores.

import json
import random
import tasks
import /test/built_server { fill, join, join_with_friends, open_feed, start, submit, timed }

const friend_count = 500
const level_count = 500

fn main() {
  server = start("1G")
  (game, ann, _) = (built_server.game(), join_with_friends("ann", friend_count), join("zed"))
  tasks.each_index(level_count, 32, level => {
    var rng = random.new(u64(level))
    _ = submit(game, "ann", "{level}", rng.below(1_000_000))
    for i in 0..friend_count { _ = submit(game, "p{i}", "{level}", rng.below(1_000_000)) }
  })

  var expected = timed("the feed", 5s, () => ann.get("/feed"))
  if json.parse(expected).at("stories").items().count() != 10 { panic("the feed isn't full") }
  if expected.contains(`"is_new":false`) { panic("a story isn't new") }

  var sent = 0, has_room = true
  while has_room {
    count = match sent {
      0 => 1_000_000
      1_000_000 => 250_000
      else => 25_000
    }

    has_room = fill(sent, count)
    if not has_room and sent < 1_250_000 { panic("a score was refused too soon") }
    sent += count

    shown = timed("the feed after {sent}", 5s, () => ann.get("/feed"))
    opened = timed("opening it", 5s, () => open_feed(ann))
    if shown != expected or opened != expected { panic("the feed has changed") }
    expected = expected.replace(`"is_new":true`, `"is_new":false`)
  }

  built_server.stop(server)
}
