import server/scenarios { anonymous, kill, start, stored_rows }
import ./scenes {
  feed_of, game, moderator, play, ranking_seen_by, score_body, sign_up, with_more_game_tokens,
  with_server, with_two_friends,
}

with scenarios

test "the game server submits a score, which outlasts a crash" {
  with_server(() => {
    _ = sign_up("Ann")
    reply = game().post("/scores", score_body("ann", "forest-1", 120))
    expect reply.status() == 201
    expect reply.text_at("player") == "Ann" and reply.int_at("points") == 120

    kill()
    start([])
    expect stored_rows("scores").size == 1
  })
}

test "nobody else submits a score" {
  with_server(() => {
    ann = sign_up("ann")
    expect ann.post("/scores", score_body("ann", "1", 5)).status() == 403
    expect anonymous().post("/scores", score_body("ann", "1", 5)).status() == 401
  })
}

test "a score needs a known player, a valid level and points in range" {
  with_server(() => {
    _ = sign_up("ann")
    expect game().post("/scores", score_body("bo", "1", 5)).text_at("error") == "unknown_player"
    for level in ["", "a/b", "é", "x".repeat(65)] {
      expect game().post("/scores", score_body("ann", level, 5)).status() == 400
    }

    for (points, status) in [
      (-1, 400),
      (0, 201),
      (999_999_999_999_999, 201),
      (1_000_000_000_000_000, 400),
    ] {
      expect game().post("/scores", score_body("ann", "x".repeat(64), points)).status() == status
    }
  })
}

test "an idempotency key belongs to a token's name" {
  (twin, other) = ("another-token-named-main", "a-token-with-another-name")
  with_more_game_tokens(["main:{twin}", "other:{other}"], () => {
    _ = sign_up("ann")
    callers = [game()]
      + [twin, other].map(token => anonymous().with_header("authorization", "Bearer {token}"))
    ids = callers.map(caller => {
      caller.with_header("idempotency-key", "one")
        .post("/scores", score_body("ann", "1", 5))
        .text_at("id")
    })

    expect ids[0] == ids[1] and ids[2] != ids[0]
    expect moderator().get("/players/ann/scores").int_at("scores.size") == 2
  })
}

test "the case of a level's name matters, and that of a player's doesn't" {
  with_two_friends((ann, _) => {
    play("cave", [("ann", 100)])
    play("Cave", [("BO", 200)])
    expect feed_of(ann).is_empty()
    expect ranking_seen_by(ann, "cave") == ["ann 100"]
      and ranking_seen_by(ann, "Cave") == ["bo 200"]
  })
}
