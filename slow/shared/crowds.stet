// Helpers for the scripts in which Ann's alert waits behind players who are slow to search.

import json { Json }
import random
import tasks
import web
import /test/built_server { ask_to_be_friends, game, join, join_pair, submit, with_traffic }

const club_size = 300
const level_count = 1_000

pub data Story { text: Text }
pub data Alert { player: Text, story: Story, to_beat: Int, more: Int }
data Alerts is Json { alerts: List<Alert> }

// Signs up p0, p1 and so on, in that order.
pub fn join_club() -> List<web.Client> { List.filled_by(club_size, i => join("p{i}")) }

pub fn befriend_all(club: [web.Client]) {
  tasks.each_index(club.size, 32, i => {
    for friend in 0..club.size {
      if friend != i { ask_to_be_friends(club[i], "p{friend}") }
    }
  })
}

// On each level, the club's players send one random score each, in turn. Returns those by level.
pub fn play_every_level() -> List<List<Int>> {
  tasks.map_index(level_count, 32, level => {
    var rng = random.new(u64(level))
    scores = List.filled_by(club_size, _ => rng.below(1_000_000))
    for turn in 0..club_size {
      i = player_at(turn, level)
      _ = submit(game(), "p{i}", "{level}", scores[i])
    }

    scores
  })
}

// Each level is begun by the next player, so that even the last to sign up can be passed.
pub fn player_at(turn: Int, level: Int) -> Int { (turn + level) % club_size }

// Ann and Cy sign up, and he passes her. The game then calls for alerts until she has hers, while
// its scores keep arriving. Returns the alerts that came before hers.
pub fn alerts_before_ann(body: Literal, time_limit: Duration) -> List<Alert> {
  _ = (join_pair("ann", "cy"), join("zed"))
  _ = (submit(game(), "ann", "x", 100), submit(game(), "cy", "x", 200))

  var alerts = List<Alert>()
  started = Clock.monotonic()
  with_traffic(() => {
    while alerts.last()?.player != "ann" {
      alerts += game().post_json<Alerts>("/alerts", body).alerts
      if Clock.monotonic() - started > time_limit { panic("Ann wasn't alerted in time") }
    }
  })

  Console.print("Ann's alert: {Clock.monotonic() - started}")
  if alerts.pop()?.story.text != "cy passed you on level x with 200, taking the lead." {
    panic("Ann's alert is wrong")
  }

  if not game().post_json<Alerts>("/alerts", body).alerts.is_empty() { panic("Ann wasn't last") }
  alerts
}
