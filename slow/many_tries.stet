// A ranking of 500 friends stays quick after its reader has sent a million scores on that level,
// and after many of the latest have been struck.

import tasks
import web
import /test/built_server { join_with_friends, previous_ranks, start, strike, submit }

const friend_count = 500
const try_count = 1_000_000
const false_count = 100_000

fn main() {
  server = start()
  (game, ann) = (built_server.game(), join_with_friends("ann", friend_count))
  for i in 0..friend_count { _ = submit(game, "p{i}", "1", 1 + i) }
  _ = tasks.map_index(try_count, 16, _ => { _ = submit(game, "ann", "1", 0) })

  // Her friends reverse their order, and she stays last.
  for i in 0..friend_count { _ = submit(game, "p{i}", "1", 2_000 - i) }
  reversed = List.filled_by(friend_count, i => friend_count - i) + [friend_count + 1]
  expect_quick_ranking(ann, reversed)

  _ = tasks.map_index(false_count, 16, _ => { _ = strike(submit(game, "ann", "1", 0)) })
  expect_quick_ranking(ann, reversed)
  built_server.stop(server)
}

fn expect_quick_ranking(player: web.Client, expected: [Int]) {
  if previous_ranks(player.get("/levels/1/ranking").body.utf8_lossy()) != expected {
    panic("the previous ranks are wrong")
  }

  started = Clock.monotonic()
  for _ in 0..100 { _ = player.get("/levels/1/ranking") }
  average = (Clock.monotonic() - started) / 100
  Console.print("a ranking: {average}")
  if average > 5ms { panic("the rankings were too slow") }
}
