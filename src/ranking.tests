import server/scenarios { move_clock }
import ./scenes { befriend, ranking_seen_by, sign_up, submit, submit_for_time, with_server }

with scenarios

test "each player's ranking has the best scores of their own circle" {
  with_server(() => {
    (ann, bo, cy) = (sign_up("ann"), sign_up("bo"), sign_up("cy"))
    befriend("ann", "bo")
    befriend("bo", "cy")
    for (player, points) in [("ann", 10), ("bo", 20), ("cy", 30), ("ann", 25), ("bo", 5)] {
      _ = submit(player, "1", points)
    }

    _ = submit("bo", "10", 99)
    expect ranking_seen_by(ann, "1") == ["ann 25", "bo 20"]
    expect ranking_seen_by(bo, "1") == ["cy 30", "ann 25", "bo 20"]
    expect ranking_seen_by(cy, "10") == ["bo 99"]
    expect ranking_seen_by(ann, "2").is_empty()
    expect bo.get("/levels/1/ranking").int_at("ranking.2.rank") == 3
  })
}

test "a tie goes to the earlier score, even if that's repeated or the clock is set back" {
  (first, second) = each(("ann", "bo"), ("bo", "ann"))
  with_server(() => {
    (ann, _) = (sign_up("ann"), sign_up("bo"))
    befriend("ann", "bo")
    _ = submit(second, "1", 5)
    _ = submit(first, "1", 10)
    move_clock(-1h)
    _ = submit(second, "1", 10)
    _ = submit(first, "1", 10)
    expect ranking_seen_by(ann, "1") == ["{first} 10", "{second} 10"]
  })
}

test "a place has the time of the score that earned it" {
  with_server(() => {
    ann = sign_up("ann")
    at = submit_for_time("ann", "1", 10)
    move_clock(1h)
    _ = submit("ann", "1", 10)
    expect ann.get("/levels/1/ranking").json_at("ranking")
      == `[{"rank":1,"player":"ann","points":10,"at":"` + at + `"}]`
  })
}
