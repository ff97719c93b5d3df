// Alerts are quick with 10,000 players who have 20 friends each, and a million scores that are all
// personal bests and that nobody has seen.

import random
import tasks
import web
import /test/built_server { alert_count, call_for_alerts, join, open_feed, start, submit, timed }

const player_count = 10_000
const level_count = 100

fn main() {
  server = start()
  game = built_server.game()
  players = tasks.map_index(player_count, 4, i => join("p{i}"))
  _ = tasks.map_index(player_count, 64, i => {
    for step in 1..=10 {
      for friend in [i + step * step * 37, i - step * step * 37] {
        path: Url = "/friends/p{friend.floor_mod(player_count)}"
        _ = players[i].request(path, web.Request { method: "PUT" })
      }
    }
  })

  started = Clock.monotonic()
  for level in 0..level_count { play(game, "{level}", u64(level)) }
  Console.print("the scores: {Clock.monotonic() - started}")

  for _ in 0..3 {
    if alert_count(timed("a full reply", 1s, () => call_for_alerts(game, 0))) != 200 {
      panic("the reply isn't full")
    }
  }

  // A visit leaves nothing waiting.
  _ = tasks.map_index(player_count / 2, 4, i => { _ = open_feed(players[i]) })
  _ = timed("a full reply after many visits", 1s, () => call_for_alerts(game, 0))
  while alert_count(call_for_alerts(game, 0).body) > 0 {}
  expect_nobody_due(game, 0)

  // Now most players have a story waiting, and many of them are in their quiet time.
  play(game, "last", 0)
  while alert_count(call_for_alerts(game, 14_400).body) > 0 {}
  expect_nobody_due(game, 14_400)
  built_server.stop(server)
}

// Sends one score for every player.
fn play(game: web.Client, level: Str, seed: u64) {
  var rng = random.new(seed)
  points = List.filled_by(player_count, _ => rng.below(100_000))
  _ = tasks.map_index(player_count, 64, i => { _ = submit(game, "p{i}", level, points[i]) })
}

fn expect_nobody_due(game: web.Client, quiet_seconds: Int) {
  started = Clock.monotonic()
  for _ in 0..100 {
    if alert_count(call_for_alerts(game, quiet_seconds).body) != 0 { panic("somebody was due") }
  }

  average = (Clock.monotonic() - started) / 100
  Console.print("a call that finds nobody due: {average}")
  if average > 3ms { panic("the calls were too slow") }
}
