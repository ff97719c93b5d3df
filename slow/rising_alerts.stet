// One player's 900,000 rising scores don't stop the alerts, or hold up the other scores.

import /test/built_server { join_with_friends, start, submit }
import ./shared/crowds { Alert, Story }

const friend_count = 25
const top = 900_000

fn main() {
  server = start()
  (game, _) = (built_server.game(), join_with_friends("bo", friend_count))
  for i in 0..friend_count { _ = submit(game, "p{i}", "1", 5) }
  for points in 1..=top { _ = submit(game, "bo", "1", points) }

  story = Story { text: "bo passed you on level 1 with 6, taking the lead." }
  expected =
    List.filled_by(friend_count, i => Alert { player: "p{i}", story, to_beat: top, more: 0 })
  if crowds.alerts_before_ann(`{}`, 1m) != expected { panic("the alerts are wrong") }
  built_server.stop(server)
}
