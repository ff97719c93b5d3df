import server/scenarios
import ./scenes {
  befriend, call_for_alerts, feed_of, play, sign_up, strike, submit, with_friends, with_server,
  with_three_players, with_two_friends,
}

with scenarios

test "one score is a new lead in one circle, and nothing in another" {
  with_server(() => {
    (ann, _, _, di, _) =
      (sign_up("ann"), sign_up("bo"), sign_up("cy"), sign_up("di"), sign_up("ed"))
    play("1", [("ann", 5), ("bo", 10), ("cy", 20), ("di", 5), ("ed", 50)])
    for (one, other) in [("ann", "bo"), ("ann", "cy"), ("di", "bo"), ("di", "ed")] {
      befriend(one, other)
    }

    play("1", [("bo", 30)])
    expect feed_of(ann) == ["bo took the lead from cy on level 1 with 30."]
    expect feed_of(di).is_empty()

    reply = ann.get("/feed")
    expect reply.text_at("stories.0.kind") == "new_lead"
    expect reply.json_at("stories.0.took_lead_from") == `{"player":"cy","points":20}`
  })
}

test "matching the leader doesn't take the lead, and only the latest takeover is told" {
  with_three_players((ann, _, _) => {
    play("1", [("bo", 10), ("cy", 10)])
    expect feed_of(ann).is_empty()

    play("1", [("cy", 11), ("cy", 12)])
    false_score = submit("bo", "1", 999)
    expect feed_of(ann) == ["bo took the lead from cy on level 1 with 999."]

    strike(false_score)
    expect feed_of(ann) == ["cy took the lead from bo on level 1 with 11."]
  })
}

test "an overtaking says if it took the lead, and a new friend's old score takes nothing" {
  with_two_friends((ann, _) => {
    _ = sign_up("cy")
    play("1", [("ann", 10), ("bo", 20), ("cy", 30)])
    expect feed_of(ann) == ["bo passed you on level 1 with 20, taking the lead."]

    befriend("ann", "cy")
    expect feed_of(ann) == ["bo passed you on level 1 with 20."]
  })
}

test "a score that only a former friend had kept from first place is told as a new lead" {
  with_friends(["bo", "cy", "di"], (ann, _) => {
    play("1", [("di", 900), ("cy", 100), ("bo", 200)])
    expect feed_of(ann).is_empty()

    _ = ann.delete("/friends/di")
    expect feed_of(ann) == ["bo took the lead from cy on level 1 with 200."]
    expect call_for_alerts("\{}").body == `{"alerts":[]}`
  })
}
