import tasks
import server/scenarios { TestClient, day, kill, move_clock, start }
import ./scenes {
  befriend, call_for_alerts, open_feed, play, ranking_seen_by, sign_up, strike, submit,
  submit_for_time, with_server, with_three_players, with_two_friends,
}
import ./worlds { World }

with scenarios

test "each player's ranking has the best scores of their own circle" {
  with_server(() => {
    (ann, bo, cy) = (sign_up("ann"), sign_up("bo"), sign_up("cy"))
    befriend("ann", "bo")
    befriend("bo", "cy")
    for (player, points) in [("ann", 10), ("bo", 20), ("cy", 30), ("ann", 25), ("bo", 5)] {
      _ = submit(player, "1", points)
    }

    _ = submit("bo", "10", 99)
    expect ranking_seen_by(ann, "1") == ["ann 25", "bo 20"]
    expect ranking_seen_by(bo, "1") == ["cy 30", "ann 25", "bo 20"]
    expect ranking_seen_by(cy, "10") == ["bo 99"]
    expect ranking_seen_by(ann, "2").is_empty()
    expect bo.get("/levels/1/ranking").int_at("ranking.2.rank") == 3
  })
}

test "a tie goes to the earlier score, even if that's repeated or the clock is set back" {
  (first, second) = each(("ann", "bo"), ("bo", "ann"))
  with_two_friends((ann, _) => {
    _ = submit(second, "1", 5)
    _ = submit(first, "1", 10)
    move_clock(-1h)
    _ = submit(second, "1", 10)
    _ = submit(first, "1", 10)
    expect ranking_seen_by(ann, "1") == ["{first} 10", "{second} 10"]
  })
}

test "a place has the time of the score that earned it" {
  with_server(() => {
    ann = sign_up("ann")
    at = submit_for_time("ann", "1", 10)
    move_clock(1h)
    _ = submit("ann", "1", 10)
    expect ann.get("/levels/1/ranking").json_at("ranking")
      == `[{"rank":1,"previous_rank":1,"player":"ann","points":10,"at":"` + at + `"}]`
  })
}

// Describes the ranking on level 1, with each row's `previous_rank` in brackets if it has the
// field.
fn moves_seen_by(player: TestClient) -> Text {
  rows = json.parse(player.get("/levels/1/ranking").body).at("ranking").items().map(row => {
    name = row.at("player").text()
    previous_rank = row.get("previous_rank") else return name
    "{name} ({previous_rank.int()})"
  })

  rows.join(", ")
}

test "a row has the rank that its player had just after my latest score" {
  with_three_players((ann, _, _) => {
    play("1", [("bo", 100), ("cy", 200), ("ann", 300)])
    expect moves_seen_by(ann) == "ann (1), cy (2), bo (3)"

    play("1", [("bo", 400)])
    for _ in 0..2 { expect moves_seen_by(ann) == "bo (3), ann (1), cy (2)" }

    kill()
    start([])
    expect moves_seen_by(ann) == "bo (3), ann (1), cy (2)"
  })
}

test "only my playing that level again resets the previous ranks, even with a low score" {
  with_three_players((ann, _, _) => {
    play("1", [("bo", 100), ("cy", 200), ("ann", 300), ("bo", 400)])
    play("2", [("ann", 50)])
    expect call_for_alerts().contains("bo came back and passed you")
    _ = open_feed(ann)
    expect moves_seen_by(ann) == "bo (3), ann (1), cy (2)"

    play("1", [("ann", 50)])
    expect moves_seen_by(ann) == "bo (1), ann (2), cy (3)"
    expect ranking_seen_by(ann, "1") == ["bo 400", "ann 300", "cy 200"]
  })
}

test "a player who had no score when I last played has no previous rank" {
  with_three_players((ann, bo, cy) => {
    play("1", [("bo", 100), ("ann", 200), ("cy", 300), ("bo", 250)])
    expect moves_seen_by(ann) == "cy, bo (2), ann (1)"
    expect moves_seen_by(bo) == "bo (1), ann (2)"
    expect moves_seen_by(cy) == "cy (1), ann (2)"
  })
}

test "nobody has a previous rank on a level that I haven't played" {
  with_three_players((ann, _, _) => {
    play("1", [("bo", 100), ("cy", 200)])
    expect moves_seen_by(ann) == "cy, bo"
    expect ann.get("/levels/2/ranking").body == `{"ranking":[]}`
  })
}

const close_race: [(Str, Int)] = [("cy", 200), ("bo", 200), ("ann", 200), ("bo", 201)]

test "previous ties go to the earlier score, however long ago I played" {
  with_three_players((ann, _, _) => {
    play("1", close_race)
    expect moves_seen_by(ann) == "bo (2), cy (1), ann (3)"

    move_clock(day * 20)
    expect moves_seen_by(ann) == "bo (2), cy (1), ann (3)"
  })
}

// A scene's requests take time, but a World's clock stands still.
test "the order of arrival decides between scores in one millisecond" {
  var world = World {}
  for friend in ["bo", "cy"] { world.apply(0, :befriend("ann", friend)) }
  for turn, (player, points) in close_race { world.apply(turn, :score(player, "1", points)) }

  Ranking { present, previous } = of_circle(world.state, "ann", "1")
  expect present.map(it => it.player) == ["bo", "cy", "ann"]
  expect previous.map(it => it.player) == ["cy", "bo", "ann"]
}

test "previous ranks compare just those who are my friends now" {
  with_three_players((ann, _, _) => {
    _ = sign_up("di")
    play("1", [("di", 400), ("cy", 300), ("bo", 100), ("ann", 200), ("bo", 500)])
    expect moves_seen_by(ann) == "bo (3), cy (1), ann (2)"

    _ = ann.delete("/friends/cy")
    expect moves_seen_by(ann) == "bo (2), ann (1)"

    befriend("ann", "di")
    expect moves_seen_by(ann) == "bo (3), di (1), ann (2)"
  })
}

test "a struck score isn't my latest, whether or not it was a best" {
  points = each(50, 999)
  with_three_players((ann, _, _) => {
    play("1", [("bo", 100)])
    first = submit("ann", "1", 200)
    play("1", [("bo", 300), ("cy", 10)])
    for id in [submit("ann", "1", points), submit("ann", "1", points)] { strike(id) }
    expect moves_seen_by(ann) == "bo (2), ann (1), cy"

    strike(first)
    expect moves_seen_by(ann) == "bo, cy"
  })
}

test "a friend's struck score gives them no previous rank" {
  with_three_players((ann, _, _) => {
    false_ids = [submit("bo", "1", 999), submit("cy", "1", 998)]
    play("1", [("bo", 100), ("ann", 200), ("cy", 300)])
    expect moves_seen_by(ann) == "bo (1), cy (2), ann (3)"

    for id in false_ids { strike(id) }
    expect moves_seen_by(ann) == "cy, ann (1), bo (2)"
  })
}

test "a ranking that's read while scores race shows them in one order" {
  with_three_players((ann, _, _) => {
    play("1", [("bo", 100), ("ann", 200)])
    (_, _, meanwhile) = simulate(only: [], () => {
      tasks.all(
        () => submit("ann", "1", 50),
        () => submit("bo", "1", 300),
        () => moves_seen_by(ann),
      )
    })

    afterward = moves_seen_by(ann)
    expect ["bo (2), ann (1)", "bo (1), ann (2)"].has(afterward)
    expect ["ann (1), bo (2)", "bo (2), ann (1)", afterward].has(meanwhile)
  })
}
