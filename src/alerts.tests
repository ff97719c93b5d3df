import tasks
import server/scenarios { Reply, anonymous, day, kill, move_clock, power_loss, start }
import ./scenes {
  alerts_in, call_for_alerts, call_with_key, game, marked, moderator, open_feed, play,
  ranking_seen_by, strike, submit, with_three_players, with_two_friends,
}

with scenarios

const bo_passed = "bo passed you on level 1 with 200, taking the lead."
const alert_about_bo = "ann: bo passed you on level 1 with 200, taking the lead. Beat 200, 0 more."

fn alerts() -> List<Text> { alerts_in(call_for_alerts()) }

test "one alert covers all of a player's waiting stories, and leaves her feed as it was" {
  with_three_players((ann, _, _) => {
    play("2", [("ann", 100), ("cy", 300)])
    play("1", [("ann", 100), ("bo", 200), ("bo", 250)])
    (feed, reply) = (ann.get("/feed"), call_for_alerts())
    expect alerts_in(reply) == ["ann: {bo_passed} Beat 250, 1 more."]
    expect reply.json_at("alerts.0.story") == feed.json_at("stories.0")
    expect call_for_alerts().body == `{"alerts":[]}`

    kill()
    start([])
    expect alerts().is_empty() and ann.get("/feed").body == feed.body
    expect marked(feed)
      == ["new: {bo_passed}", "new: cy passed you on level 2 with 300, taking the lead."]
  })
}

test "a comeback takes a waiting story away, and striking the comeback brings it to light" {
  with_three_players((_, _, _) => {
    play("1", [("ann", 100), ("bo", 200)])
    false_score = submit("ann", "1", 300)
    expect alerts() == [
      "bo: ann came back and passed you on level 1 with 300, taking the lead. Beat 300, 0 more.",
    ]

    strike(false_score)
    expect alerts() == [alert_about_bo]
  })
}

test "an overtaking still waits for a player who has drawn level" {
  with_two_friends((ann, _) => {
    play("1", [("ann", 100), ("bo", 200), ("ann", 200)])
    expect alerts_in(call_for_alerts("\{}")) == [alert_about_bo]
    expect ranking_seen_by(ann, "1") == ["bo 200", "ann 200"]
  })
}

test "a player is left in peace for four hours after an alert, even if its score is struck" {
  with_three_players((_, _, _) => {
    play("1", [("ann", 100)])
    false_score = submit("bo", "1", 200)
    expect alerts_in(call_for_alerts("\{}")) == [alert_about_bo]

    strike(false_score)
    play("1", [("cy", 300)])
    for delay in [0s, 4h - 10s] {
      move_clock(delay)
      expect alerts_in(call_for_alerts("\{}")).is_empty()
    }

    move_clock(10s)
    expect alerts_in(call_for_alerts("\{}"))
      == ["ann: cy passed you on level 1 with 300, taking the lead. Beat 300, 0 more."]
  })
}

test "a strike, an ended friendship or old age takes a waiting story away" {
  with_three_players((ann, _, _) => {
    play("1", [("ann", 100)])
    false_score = submit("bo", "1", 200)
    play("1", [("cy", 300)])
    strike(false_score)
    _ = ann.delete("/friends/cy")
    scenes.befriend("ann", "cy")
    expect alerts().is_empty()

    play("2", [("ann", 100), ("bo", 200)])
    move_clock(day * 15)
    expect alerts().is_empty()
  })
}

test "a story that a strike brings to light waits only if its score came after the last visit" {
  visits_first = each(true, false)
  with_three_players((ann, _, _) => {
    play("1", [("ann", 100)])
    false_score = submit("ann", "1", 900)
    if visits_first { _ = open_feed(ann) }
    play("1", [("bo", 200)])
    if not visits_first { _ = open_feed(ann) }
    expect alerts().is_empty()

    strike(false_score)
    expect alerts() == if visits_first { [alert_about_bo] } else { List<Text>() }
    expect marked(ann.get("/feed")) == ["{if visits_first { "new" } else { "seen" }}: {bo_passed}"]
  })
}

test "a retry gets the same reply, and whoever was left out goes first next time" {
  with_three_players((_, _, _) => {
    play("1", [("bo", 100), ("cy", 100), ("ann", 200)])
    just_one = `{"limit":1,"quiet_seconds":0}`
    first = call_with_key("one", just_one)
    expect alerts_in(first)
      == ["bo: ann passed you on level 1 with 200, taking the lead. Beat 200, 0 more."]
    expect call_with_key("one", just_one).body == first.body

    play("2", [("bo", 100), ("ann", 200)])
    expect alerts() == [
      "cy: ann passed you on level 1 with 200, taking the lead. Beat 200, 0 more.",
      "bo: ann passed you on level 2 with 200, taking the lead. Beat 200, 0 more.",
    ]
  })
}

test "a refused call hands nothing over" {
  with_three_players((ann, _, _) => {
    play("1", [("ann", 100), ("bo", 200)])
    expect anonymous().post("/alerts", "\{}").status() == 401
    for caller in [ann, moderator()] {
      reply = caller.post("/alerts", "\{}")
      expect reply.status() == 403 and reply.text_at("error") == "not_allowed"
    }

    for value in ["0", "201", "1.5", `"1"`, "null"] {
      expect call_for_alerts(`{"limit":` + value + "}").status() == 400
    }

    for value in ["-1", "604801", "0.5", `"0"`, "null"] {
      expect call_for_alerts(`{"quiet_seconds":` + value + "}").status() == 400
    }

    expect alerts_in(call_for_alerts(`{"limit":200,"quiet_seconds":604800}`)) == [alert_about_bo]
  })
}

test "a retry of a call that found nobody due hands nothing over" {
  with_three_players((_, _, _) => {
    expect alerts_in(call_with_key("one")).is_empty()
    play("1", [("ann", 100), ("bo", 200)])
    expect alerts_in(call_with_key("one")).is_empty()
    expect alerts() == [alert_about_bo]
  })
}

test "whatever fails, calls that race hand over an alert just once, and their retries find it" {
  with_three_players((_, _, _) => {
    play("1", [("ann", 100), ("bo", 200)])
    replies = simulate(() => tasks.map_index(3, i => call_with_key("key-{i}")))

    power_loss()
    start([])
    retries = tasks.map_index(3, i => call_with_key("key-{i}"))
    for i, reply in replies {
      if reply.end is :status(200) { expect retries[i].body == reply.body }
    }

    expect retries.flat_map(reply => alerts_in(reply)) == [alert_about_bo]
    expect alerts().is_empty()
  })
}

test "a score that races with a call and a visit is told by one of them, or by the next call" {
  with_three_players((ann, _, _) => {
    play("1", [("ann", 100)])
    (feed, _, call) = simulate(only: [], () => {
      tasks.all(() => open_feed(ann), () => submit("bo", "1", 200), () => alerts())
    })

    expect alerts()
      == if call.is_empty() and not feed.contains(bo_passed) {
        [alert_about_bo]
      } else {
        List<Text>()
      }
  })
}

test "a waiting story and a quiet time both outlast a power loss" {
  with_three_players((_, _, _) => {
    play("1", [("ann", 100), ("cy", 200)])
    expect alerts().size == 1
    play("2", [("ann", 100), ("cy", 200)])

    power_loss()
    start([])
    expect alerts_in(call_for_alerts("\{}")).is_empty()
    expect alerts()
      == ["ann: cy passed you on level 2 with 200, taking the lead. Beat 200, 0 more."]
  })
}

test "a reply has 50 alerts unless it's told otherwise, and a retry gets all of the longest" {
  set_time_limit(2m)
  scenes.with_server(() => {
    (leader, level) = ("z".repeat(64), "1".repeat(64))
    names = List.filled_by(251, i => "{999 - i}".pad_end(64, 'x'))
    _ = scenes.sign_up(leader)
    for name in names {
      _ = scenes.sign_up(name)
      scenes.befriend(name, leader)
      play(level, [(name, 1)])
    }

    play(level, [(leader, 999_999_999_999_999)])
    longest = `{"limit":200}`
    replies = [call_for_alerts("\{}"), call_with_key("one", longest), call_for_alerts("\{}")]
    expect call_with_key("one", longest).body == replies[1].body
    expect replies.map(it => it.int_at("alerts.size")) == [50, 200, 1]
    expect replies.flat_map(
      reply => scenes.items_of(reply, "alerts", it => reply.text_at("{it}.player"))
    ) == names
  })
}
