import server/scenarios { move_clock }
import ./model_replies
import ./scenes {
  befriend, feed_of, play, sign_up, submit_for_time, with_friends, with_three_players,
  with_two_friends,
}

test "a story names up to three players" {
  expect listed(["bo"]) == "bo" and listed(["bo", "cy"]) == "bo and cy"
  expect listed(["bo", "cy", "di"]) == "bo, cy and di"
  expect listed(["bo", "cy", "di", "ed", "flo"]) == "bo, cy and 3 others"
}

test "a name that only looks like you is left bare" {
  name = each("y\u{43e}u", "\u{ff59}ou", "y0u", "you2", "bayou", `"You"`)
  expect mention(name) == name
}

test "an overtaking and a new lead are sent with just these fields" with scenarios {
  with_three_players((ann, _, _) => {
    play("cave", [("cy", 50), ("ann", 10)])
    play("reef", [("bo", 7)])
    move_clock(1h)
    passed_at = submit_for_time("bo", "cave", 20)
    move_clock(1h)
    led_at = submit_for_time("cy", "reef", 8)
    move_clock(1h)

    reply = ann.get("/feed")
    expect reply.int_at("stories.size") == 2
    expect reply.json_at("stories.0")
      == `{"kind":"overtaking","text":"bo passed you on level cave with 20.","at":"`
        + passed_at
        + `","is_new":true,"player":"bo","level":"cave","points":20,`
        + `"passed":[{"player":"ann","points":10,"is_comeback":false}]}`
    expect reply.json_at("stories.1")
      == `{"kind":"new_lead","text":"cy took the lead from bo on level reef with 8.","at":"`
        + led_at
        + `","is_new":true,"player":"cy","level":"reef","points":8,"passed":[],`
        + `"took_lead_from":{"player":"bo","points":7}}`
  })
}

test "a rivalry has each reader's own tally, and the time of its last overtaking" with scenarios {
  with_two_friends((ann, bo) => {
    play("1", [("ann", 1), ("bo", 2), ("ann", 3)])
    move_clock(1h)
    last_at = submit_for_time("bo", "1", 4)
    move_clock(1h)
    play("1", [("bo", 5)])

    for (reader, rival, you_passed, they_passed) in [(ann, "bo", 1, 2), (bo, "ann", 2, 1)] {
      reply = reader.get("/feed")
      expect reply.text_at("stories.0.kind") == "rivalry"
      expect reply.text_at("stories.0.rival") == rival and reply.text_at("stories.0.at") == last_at
      expect reply.int_at("stories.0.you_passed") == you_passed
      expect reply.int_at("stories.0.they_passed") == they_passed
    }
  })
}

test "a score is a comeback if any friend it passes makes it one, and those are named first"
    with scenarios {
  with_two_friends((ann, _) => {
    play("1", [("ann", 1)])
    for name in ["ed", "di", "cy"] { _ = sign_up(name) }

    // Only Bo passes Ann, since the others were ahead before they were her friends.
    play("1", [("bo", 2), ("ed", 5), ("di", 3), ("cy", 3)])
    for friend in ["ed", "di", "cy"] { befriend("ann", friend) }
    play("1", [("ann", 9)])

    reply = ann.get("/feed")
    expect reply.text_at("stories.0.kind") == "comeback"
    expect reply.text_at("stories.0.text")
      == "You came back and passed bo, ed and 2 others on level 1 with 9, taking the lead."
    expect reply.json_at("stories.0.passed")
      == `[{"player":"bo","points":2,"is_comeback":true},`
        + `{"player":"ed","points":5,"is_comeback":false},`
        + `{"player":"cy","points":3,"is_comeback":false},`
        + `{"player":"di","points":3,"is_comeback":false}]`
  })
}

test "a friend called You is named in quotes, and only in the text" with scenarios {
  with_friends(["You", "cy"], (ann, _) => {
    play("1", [("cy", 100), ("You", 200)])
    expect feed_of(ann) == [`"You" took the lead from cy on level 1 with 200.`]
    expect ann.get("/feed").text_at("stories.0.player") == "You"

    play("1", [("cy", 300)])
    expect feed_of(ann) == [`cy took the lead from "You" on level 1 with 300.`]
    expect ann.get("/feed").text_at("stories.0.took_lead_from.player") == "You"
  })
}

test "a name is quoted as it was spelled, and only if it's the whole word you" with scenarios {
  (name, shown) = each(("yOu", `"yOu"`), ("Young", "Young"))
  with_friends([name], (ann, friends) => {
    play("1", [("ann", 100), (name, 200), ("ann", 300)])
    expect feed_of(ann)
      == ["You came back and passed {shown} on level 1 with 300, taking the lead."]

    play("1", [(name, 400)])
    expect feed_of(ann)[0] == "You and {shown} keep trading places. You're down 1 to 2."
    expect feed_of(friends[0])[0] == "You and ann keep trading places. You're up 2 to 1."
  })
}

test "every spelling of you is quoted in a list of names, and keeps its place there"
    with scenarios {
  name = each(model_replies.yous)
  with_friends(["zed", name, "Al"], (ann, _) => {
    play("1", [("zed", 1), (name, 1), ("Al", 1), ("ann", 2)])
    expect feed_of(ann) == ["You passed Al, \"{name}\" and zed on level 1 with 2, taking the lead."]
    expect ann.get("/feed").text_at("stories.0.passed.1.player") == name
  })
}
