// One player's 900,000 rising scores don't stop the alerts, or hold up the other scores.

import /test/built_server { ask_to_be_friends, join, start, submit }
import ./shared/crowds { Alert, Story }

const friend_count = 25
const top = 900_000

fn main() {
  server = start()
  (game, bo) = (built_server.game(), join("bo"))
  for i in 0..friend_count {
    ask_to_be_friends(join("p{i}"), "bo")
    ask_to_be_friends(bo, "p{i}")
    _ = submit(game, "p{i}", "1", 5)
  }

  for points in 1..=top { _ = submit(game, "bo", "1", points) }

  story = Story { text: "bo passed you on level 1 with 6, taking the lead." }
  expected =
    List.filled_by(friend_count, i => Alert { player: "p{i}", story, to_beat: top, more: 0 })
  if crowds.alerts_before_ann(`{}`, 1m) != expected { panic("the alerts are wrong") }
  built_server.stop(server)
}
