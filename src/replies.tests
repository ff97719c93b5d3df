// Compares the server's replies in random seasons with the plain model's, and with those of a
// server that was never sent the struck scores.

import server/scenarios { day }
import ./model { Model }
import ./model_replies
import ./scenes { with_server }
import ./seasons { Step }
import ./stages { Stage, levels, players, replies_to, season, to_the_minute }

with scenarios

test "players get just the replies that the plain model gives" (seed: u64) {
  set_time_limit(5m)
  with_server(() => {
    var stage = Stage(), model = Model()
    for turn, step in season(seed) {
      model.apply(turn, step, stage.begin(turn))
      stage.apply(turn, step)

      (reader, now) = (players[turn % players.size], stage.begin(turn))
      if step is :call(limit, quiet) {
        alerted = model.hand_over(turn, limit, quiet, players, now)
        expect to_the_minute(stage.last_alerts) == model_replies.alerts_body(model, alerted)
      }

      expect replies_to(reader)
        == [model_replies.feed_body(model, reader, players, now)]
          + levels.map(level => model_replies.ranking_body(model, reader, level))
    }
  })
}

test "the seasons that the server plays reach full feeds, and every kind of story" {
  var bodies = List<Text>()
  for seed in 0..4 {
    var model = Model(), now = Moment.epoch()
    for turn, step in season(u64(seed)) {
      if step is :pass_days(days) { now += day * days }
      model.apply(turn, step, now)
      bodies.push(model_replies.feed_body(model, players[turn % players.size], players, now))
    }
  }

  expect bodies.any(body => body.count(`"kind"`) == 10)
  for words in [
    "overtaking",
    "came back",
    "new_lead",
    "rivalry",
    `true},{"player"`,
    `"is_new":false`,
  ] {
    expect bodies.any(body => body.contains(words))
  }

  // The name that's quoted turns up in each place where a text can have a name.
  for place in ["% took", "from %", "% passed", "% came back", "passed %", "You and % keep"] {
    expect bodies.any(body => body.contains(place.replace("%", `\"yOu\"`)))
  }
}

// Returns every player's replies after each turn at which no false score stands.
fn replies_through(steps: [Step], sends_false_scores: Bool) -> List<List<Text>> {
  var seen = List<List<Text>>()
  with_server(() => {
    var stage = Stage()
    for turn, step in steps {
      _ = stage.begin(turn)
      if sends_false_scores or not seasons.is_struck(steps, turn) { stage.apply(turn, step) }

      done = steps[..turn + 1]
      if every i in 0..turn + 1 { seasons.is_struck(done, i) == seasons.is_struck(steps, i) } {
        _ = stage.begin(turn)
        seen.push(players.flat_map(name => replies_to(name)))
      }
    }
  })

  seen
}

test "players get the same replies as from a server that was never sent the struck scores" (
  seed: u64,
) {
  set_time_limit(5m)
  steps = season(seed)
  (real, honest) = (replies_through(steps, true), replies_through(steps, false))
  expect real.size == honest.size and not real.is_empty()
  for index, replies in real { expect replies == honest[index] }
}
