import server/scenarios { anonymous }
import ./scenes { feed_of, game, moderator, score_body, sign_up, with_server }

with scenarios

const anns_login = `{"name":"ann","password":"ann password"}`

test "only the game server can sign a player up, and others can't tell if the name is taken" {
  with_server(() => {
    strangers = [
      (anonymous(), 401),
      (anonymous().with_header("authorization", "Bearer [REDACTED]"), 401),
      (moderator(), 403),
      (sign_up("bo"), 403),
    ]

    for (stranger, status) in strangers {
      refusal = stranger.post("/scores", score_body("bo", "1", 1))
      for body in [anns_login, `{"name":"bo","password":"a long password"}`, `{"name":"@"}`] {
        reply = stranger.post("/join", body)
        expect reply.status() == status and reply.body == refusal.body
        if status == 403 { expect reply.text_at("error") == "not_allowed" }
      }
    }

    score = game().post("/scores", score_body("ann", "1", 1))
    expect score.status() == 404 and score.text_at("error") == "unknown_player"
    expect anonymous().post("/login", anns_login).status() == 401
  })
}

test "the game server signs a player up once, and gets a token that's hers" {
  with_server(() => {
    joined = game().post("/join", anns_login)
    expect joined.status() == 201 and joined.text_at("name") == "ann"
    expect feed_of(anonymous().with_login(joined)).is_empty()
    expect feed_of(scenes.log_in("ann")).is_empty()

    again = `{"name":"Ann","password":"another password"}`
    reply = game().post("/join", again)
    expect reply.status() == 409 and reply.text_at("error") == "taken"
    expect anonymous().post("/join", again).status() == 401
  })
}

test "the game server signs up any number of players in a row" {
  set_time_limit(2m)
  with_server(() => {
    for i in 0..2_000 {
      expect game().post("/join", "name=p{i}&password=a+long+password", :form).status() == 201
    }
  })
}

test "a player's name can't be an email address" {
  with_server(() => {
    reply = game().post("/join", `{"name":"ann@example.com","password":"a long password"}`)
    expect reply.status() == 400 and reply.text_at("error") == "bad_name"
  })
}

test "a player logs out, and the game server can't" {
  with_server(() => {
    ann = sign_up("ann")
    expect ann.post("/logout", "").status() == 204
    expect ann.post("/logout", "").status() == 401
    expect game().post("/logout", "").status() == 403
  })
}

test "a password can't be short, common or the player's name" {
  with_server(() => {
    for password in ["short", "password123", "bartholomew"] {
      reply = game().post("/join", "name=bartholomew&password={password}", :form)
      expect reply.status() == 400 and reply.text_at("error") == "bad_password"
    }

    expect feed_of(sign_up("bartholomew")).is_empty()
  })
}

test "a player keeps 20 sessions" {
  with_server(() => {
    first = sign_up("bartholomew")
    later = List.filled_by(20, _ => scenes.log_in("bartholomew"))
    expect first.get("/feed").status() == 401
    expect later.all(session => session.get("/feed").status() == 200)
  })
}
