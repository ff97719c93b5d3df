import server/scenarios { day, move_clock }
import ./scenes {
  befriend, feed_of, game, items_of, play, score_body, sign_up, strike, submit, submit_for_time,
  with_server, with_two_friends,
}

with scenarios

test "both friends hear of an overtaking" {
  with_two_friends((ann, bo) => {
    play("1", [("ann", 1_000)])
    expect feed_of(ann).is_empty() and feed_of(bo).is_empty()

    play("1", [("bo", 1_200)])
    expect feed_of(ann) == ["bo passed you on level 1 with 1,200, taking the lead."]
    expect feed_of(bo) == ["You passed ann on level 1 with 1,200, taking the lead."]

    reply = ann.get("/feed")
    expect reply.text_at("stories.0.kind") == "overtaking"
    expect reply.text_at("stories.0.player") == "bo" and reply.int_at("stories.0.points") == 1_200
    expect reply.json_at("stories.0.passed")
      == `[{"player":"ann","points":1000,"is_comeback":false}]`
  })
}

test "drawing level isn't an overtaking, nor is pulling further ahead" {
  with_two_friends((ann, _) => {
    play("1", [("ann", 10), ("bo", 5), ("ann", 20), ("bo", 20)])
    expect feed_of(ann).is_empty()

    play("1", [("bo", 21), ("bo", 30)])
    expect feed_of(ann) == ["bo passed you on level 1 with 21, taking the lead."]
  })
}

test "breaking a tie is an overtaking, even for the player who ranked first" {
  with_two_friends((ann, _) => {
    play("1", [("bo", 0), ("ann", 0), ("bo", 1)])
    expect feed_of(ann) == ["bo passed you on level 1 with 1."]
  })
}

test "only scores that are sent during a friendship make stories" {
  with_server(() => {
    (ann, _) = (sign_up("ann"), sign_up("bo"))
    play("1", [("ann", 10), ("bo", 20)])
    befriend("ann", "bo")
    play("1", [("bo", 30)])
    expect feed_of(ann).is_empty()

    play("1", [("ann", 40)])
    expect feed_of(ann) == ["You passed bo on level 1 with 40, taking the lead."]

    _ = ann.delete("/friends/bo")
    expect feed_of(ann).is_empty()
    befriend("ann", "bo")
    expect feed_of(ann).is_empty()
  })
}

test "a strike removes the false story, and tells the one that it hid" {
  with_two_friends((ann, _) => {
    play("1", [("ann", 10)])
    false_score = submit("bo", "1", 999)
    play("1", [("bo", 15)])
    expect feed_of(ann) == ["bo passed you on level 1 with 999, taking the lead."]

    strike(false_score)
    expect feed_of(ann) == ["bo passed you on level 1 with 15, taking the lead."]
  })
}

test "one score that passes several friends is one story" {
  with_server(() => {
    ann = sign_up("ann")
    for points, name in ["bo", "cy", "di", "ed"] {
      _ = sign_up(name)
      play("1", [(name, points)])
      befriend("ann", name)
    }

    play("1", [("ann", 9)])
    expect feed_of(ann) == ["You passed ed, di and 2 others on level 1 with 9, taking the lead."]
    expect ann.get("/feed").int_at("stories.0.passed.size") == 4
  })
}

test "a feed has ten stories at most, and each lasts two weeks" {
  with_two_friends((ann, _) => {
    for level in 0..11 { play("{level}", [("ann", 1), ("bo", 2)]) }
    move_clock(day * 14 - 1m)
    expect feed_of(ann)
      == List.filled_by(10, i => "bo passed you on level {10 - i} with 2, taking the lead.")

    move_clock(2m)
    expect feed_of(ann).is_empty()
  })
}

test "a comeback replaces the overtaking that it answers, however old that is" {
  with_two_friends((ann, bo) => {
    play("1", [("ann", 10), ("bo", 20)])
    move_clock(each(1m, day * 20))
    play("1", [("ann", 30)])
    expect feed_of(ann) == ["You came back and passed bo on level 1 with 30, taking the lead."]
    expect feed_of(bo) == ["ann came back and passed you on level 1 with 30, taking the lead."]
    expect bo.get("/feed").text_at("stories.0.kind") == "comeback"
  })
}

test "two comebacks make a rivalry, until one of them is struck" {
  with_two_friends((ann, bo) => {
    play("1", [("ann", 10), ("bo", 20)])
    false_score = submit("ann", "1", 30)
    play("1", [("bo", 40)])
    expect feed_of(ann) == [
      "You and bo keep trading places. You're down 1 to 2.",
      "bo came back and passed you on level 1 with 40, taking the lead.",
    ]
    expect feed_of(bo)[0] == "You and ann keep trading places. You're up 2 to 1."

    strike(false_score)
    expect feed_of(ann) == ["bo passed you on level 1 with 20, taking the lead."]
  })
}

test "a rivalry spans levels, and fades after two weeks" {
  with_two_friends((ann, _) => {
    play("1", [("ann", 10), ("bo", 20), ("ann", 30)])
    move_clock(day * 7)
    play("2", [("bo", 10), ("ann", 20), ("bo", 30)])
    expect feed_of(ann)[0] == "You and bo keep trading places. It's 2 all."

    move_clock(day * 8)
    expect feed_of(ann) == ["bo came back and passed you on level 2 with 30, taking the lead."]
  })
}

// Plays a rivalry on level 1, and then has Bo pass Ann once on each of five more levels. Returns
// the time of the last score on level 1.
fn fight_over_one_level_of_six() -> Text {
  play("1", [("ann", 100), ("bo", 200), ("ann", 300)])
  last_at = submit_for_time("bo", "1", 400)
  move_clock(1h)
  for level in 2..=6 { play("{level}", [("ann", 100), ("bo", 200)]) }
  last_at
}

test "a rivalry leaves out the levels that have had no comeback, though their stories are told" {
  with_two_friends((ann, _) => {
    last_at = fight_over_one_level_of_six()
    feed = feed_of(ann)
    expect feed[0] == "You and bo keep trading places. You're down 1 to 2."
    expect ann.get("/feed").text_at("stories.0.at") == last_at
    expect feed.size == 7 and feed.count(text => text.contains("passed you")) == 6
  })
}

test "a comeback brings its level's overtakings into a rivalry, until it's struck" {
  with_two_friends((ann, _) => {
    _ = fight_over_one_level_of_six()
    before = ann.get("/feed")
    comeback = game().post("/scores", score_body("ann", "2", 300))
    expect feed_of(ann)[0] == "You and bo keep trading places. You're down 2 to 3."
    expect ann.get("/feed").text_at("stories.0.at") == comeback.text_at("at")

    strike(comeback.text_at("id"))
    expect ann.get("/feed").body == before.body
  })
}

test "a rivalry needs an overtaking by each on the levels that count" {
  with_two_friends((ann, _) => {
    for level in ["1", "2"] { play(level, [("ann", 100), ("bo", 200)]) }
    move_clock(day * 15)
    for level in ["1", "2"] { play(level, [("ann", 300)]) }
    play("3", [("ann", 100), ("bo", 200)])
    reply = ann.get("/feed")
    expect items_of(reply, "stories", it => reply.text_at("{it}.kind"))
      == ["overtaking", "comeback", "comeback"]
  })
}

test "a level stops counting toward a rivalry once its last comeback is two weeks old" {
  with_two_friends((ann, _) => {
    play("1", [("ann", 1), ("bo", 2), ("ann", 3)])
    move_clock(day * 7)

    // Bo only draws level, so Ann's next overtaking isn't a comeback.
    play("1", [("bo", 3), ("ann", 4)])
    play("2", [("ann", 1), ("bo", 2), ("ann", 3), ("bo", 4)])
    move_clock(day * 7 - 1m)
    expect feed_of(ann)[0] == "You and bo keep trading places. It's 3 all."

    move_clock(2m)
    expect feed_of(ann)[0] == "You and bo keep trading places. You're down 1 to 2."
  })
}

test "friends who never regain a place aren't rivals" {
  with_two_friends((ann, _) => {
    play("1", [("ann", 1), ("bo", 2), ("ann", 2), ("bo", 3), ("ann", 3), ("bo", 4)])
    for level in ["2", "3"] { play(level, [("bo", 1), ("ann", 2)]) }
    reply = ann.get("/feed")
    expect reply.int_at("stories.size") == 3
    expect not reply.contains("rivalry") and not reply.contains("came back")
  })
}
