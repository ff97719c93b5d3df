import tasks
import server/scenarios { anonymous, power_loss, start }
import ./scenes {
  alerts_in, call_for_alerts, game, marked, moderator, open_feed, play, strike, submit,
  with_three_players, with_two_friends,
}

with scenarios

const bo_passed = "bo passed you on level 1 with 200, taking the lead."

test "a story is new until its reader opens their feed, and reading it changes nothing" {
  with_three_players((ann, bo, _) => {
    play("1", [("ann", 100), ("bo", 200)])
    for reply in [ann.get("/feed"), ann.get("/feed"), open_feed(ann)] {
      expect marked(reply) == ["new: {bo_passed}"]
    }

    expect marked(ann.get("/feed")) == ["seen: {bo_passed}"]
    expect marked(bo.get("/feed")) == ["new: You passed ann on level 1 with 200, taking the lead."]
  })
}

test "a visit that's retried with its idempotency key shows its story as seen" {
  with_two_friends((ann, _) => {
    play("1", [("ann", 100), ("bo", 200)])
    for mark in ["new", "seen"] {
      expect marked(open_feed(ann.with_header("idempotency-key", "one"))) == ["{mark}: {bo_passed}"]
    }
  })
}

test "a visit covers the stories that didn't fit" {
  with_three_players((ann, _, _) => {
    play("1", [("ann", 100), ("bo", 200)])
    for level in 2..=10 { play("{level}", [("ann", 1), ("bo", 2)]) }
    play("11", [("ann", 1), ("cy", 2)])
    expect not open_feed(ann).contains(bo_passed)

    _ = ann.delete("/friends/cy")
    expect marked(ann.get("/feed")).last() == "seen: {bo_passed}"
  })
}

test "a rivalry is new again once a score adds to it, until that's struck" {
  with_three_players((ann, _, _) => {
    play("1", [("ann", 1), ("bo", 2), ("ann", 3), ("bo", 4)])
    _ = open_feed(ann)
    play("1", [("bo", 5)])
    before = ann.get("/feed")
    expect marked(before)[0] == "seen: You and bo keep trading places. You're down 1 to 2."

    false_score = submit("ann", "1", 6)
    expect marked(ann.get("/feed"))[0] == "new: You and bo keep trading places. It's 2 all."
    strike(false_score)
    expect ann.get("/feed").body == before.body
  })
}

test "only a player opens a feed, and a refused request is no visit" {
  with_three_players((_, _, _) => {
    play("1", [("ann", 100), ("bo", 200)])
    for body in ["", "\{}"] { expect anonymous().post("/feed/open", body).status() == 401 }
    for caller in [game(), moderator()] {
      reply = caller.post("/feed/open", "")
      expect reply.status() == 403 and reply.text_at("error") == "not_allowed"
    }

    expect alerts_in(call_for_alerts()) == ["ann: {bo_passed} Beat 200, 0 more."]
  })
}

test "a score that races with visits is seen just if one of their replies had it" {
  with_three_players((ann, _, _) => {
    play("1", [("ann", 100)])
    (one, _, other) = simulate(only: [], () => {
      tasks.all(() => open_feed(ann), () => submit("bo", "1", 200), () => open_feed(ann))
    })

    mark = if one.contains(bo_passed) or other.contains(bo_passed) { "seen" } else { "new" }
    expect marked(ann.get("/feed")) == ["{mark}: {bo_passed}"]
  })
}

test "whatever fails, an acknowledged visit is kept" {
  with_three_players((ann, _, _) => {
    play("1", [("ann", 100), ("bo", 200)])
    reply = simulate(() => ann.post("/feed/open", ""))

    power_loss()
    start([])
    if reply.end is :status(200) { expect marked(ann.get("/feed")) == ["seen: {bo_passed}"] }
  })
}
