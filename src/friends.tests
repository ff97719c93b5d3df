import tasks
import server/scenarios { TestClient, stored_rows, wait }
import ./scenes { game, sign_up, with_server }

fn friend_count(player: TestClient) -> Int { player.get("/friends").int_at("friends.size") }

test "two players are friends once both have asked" with scenarios {
  with_server(() => {
    (ann, bo) = (sign_up("ann"), sign_up("bo"))
    for _ in 0..2 {
      expect ann.put("/friends/bo", "").text_at("status") == "asked"
    }

    expect friend_count(ann) == 0 and friend_count(bo) == 0
    expect ann.get("/friends").text_at("asked.0.name") == "bo"
    expect bo.get("/friend-requests").text_at("requests.0.name") == "ann"

    for _ in 0..2 {
      expect bo.put("/friends/ANN", "").text_at("status") == "friends"
    }

    expect ann.get("/friends").text_at("friends.0.name") == "bo"
    expect bo.get("/friends").text_at("friends.0.name") == "ann"
    expect ann.get("/friends").int_at("asked.size") == 0
    expect bo.get("/friend-requests").int_at("requests.size") == 0
  })
}

test "either player ends a request or a friendship, and the other can't renew it alone"
    with scenarios {
  (bo_accepts, ann_ends_it) = (each(true, false), each(true, false))
  with_server(() => {
    (ann, bo) = (sign_up("ann"), sign_up("bo"))
    _ = ann.put("/friends/bo", "")
    if bo_accepts { _ = bo.put("/friends/ann", "") }

    ended = if ann_ends_it { ann.delete("/friends/bo") } else { bo.delete("/friends/ann") }
    expect ended.status() == 204 and ann.delete("/friends/bo").status() == 404
    expect friend_count(ann) == 0 and friend_count(bo) == 0
    expect bo.put("/friends/ann", "").text_at("status") == "asked"
  })
}

test "only a player makes friends, and only with another player" with scenarios {
  with_server(() => {
    ann = sign_up("ann")
    expect ann.put("/friends/ann", "").status() == 400
    expect ann.put("/friends/nobody", "").status() == 404
    expect game().put("/friends/ann", "").status() == 403
  })
}

test "requests come in pages, newest first" with scenarios {
  with_server(() => {
    ann = sign_up("ann")
    for name in ["bo", "cy"] {
      _ = sign_up(name).put("/friends/ann", "")
      wait(1s)
    }

    first = ann.get("/friend-requests?limit=1")
    second = ann.get("/friend-requests?limit=1&from={first.text_at("next")}")
    expect first.text_at("requests.0.name") == "cy" and second.text_at("requests.0.name") == "bo"
    expect second.json_at("next") == "null"
  })
}

test "two players who ask each other at once become friends" with scenarios {
  with_server(() => {
    asks = [(sign_up("ann"), "bo"), (sign_up("bo"), "ann")]
    statuses = simulate(only: [], () => {
      tasks.map_index(2, i => asks[i].0.put("/friends/{asks[i].1}", "").text_at("status"))
    })

    expect statuses.sorted() == ["asked", "friends"]
    expect asks.all(((player, _)) => friend_count(player) == 1)
  })
}

test "a player has at most 500 unanswered requests and 500 friends" {
  var state = State {}
  now = Moment.epoch()
  for i in 0..500 { expect befriend(edit state, "ann", "p{i}", now) == :asked }
  expect befriend(edit state, "ann", "bo", now) fails error.Error { status: 409, .. }

  for i in 0..500 { expect befriend(edit state, "p{i}", "ann", now) == :friends }
  expect befriend(edit state, "ann", "bo", now) == :asked
  expect befriend(edit state, "bo", "ann", now) fails error.Error { status: 409, .. }
  expect befriend(edit state, "cy", "ann", now) == :asked
  expect befriend(edit state, "ann", "cy", now) fails error.Error { status: 409, .. }
}

test "repeating a request under new idempotency keys stores nothing more" with scenarios {
  with_server(() => {
    (ann, _) = (sign_up("ann"), sign_up("bo"))
    _ = ann.put("/friends/bo", "")
    before = stored_rows().size
    for i in 0..20 {
      expect ann.with_header("idempotency-key", "key-{i}").put("/friends/bo", "").status() == 200
    }

    expect stored_rows().size == before
  })
}
