import server/scenarios { anonymous, kill, start, stored_rows }
import ./scenes { game, score_body, sign_up, with_server }

with scenarios

test "the game server submits a score, which outlasts a crash" {
  with_server(() => {
    _ = sign_up("Ann")
    reply = game().post("/scores", score_body("ann", "forest-1", 120))
    expect reply.status() == 201
    expect reply.text_at("player") == "Ann" and reply.int_at("points") == 120

    kill()
    start([])
    expect stored_rows("scores").size == 1
  })
}

test "nobody else submits a score" {
  with_server(() => {
    ann = sign_up("ann")
    expect ann.post("/scores", score_body("ann", "1", 5)).status() == 403
    expect anonymous().post("/scores", score_body("ann", "1", 5)).status() == 401
  })
}

test "a score needs a known player, a valid level and points in range" {
  with_server(() => {
    _ = sign_up("ann")
    expect game().post("/scores", score_body("bo", "1", 5)).text_at("error") == "unknown_player"
    for level in ["", "a/b", "é", "x".repeat(65)] {
      expect game().post("/scores", score_body("ann", level, 5)).status() == 400
    }

    for (points, status) in [
      (-1, 400),
      (0, 201),
      (999_999_999_999_999, 201),
      (1_000_000_000_000_000, 400),
    ] {
      expect game().post("/scores", score_body("ann", "x".repeat(64), points)).status() == status
    }
  })
}
