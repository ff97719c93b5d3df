import server/scenarios { anonymous }
import ./scenes { game, sign_up, with_server }

with scenarios

test "a player's name can't be an email address" {
  with_server(() => {
    reply = anonymous().post("/join", `{"name":"ann@example.com","password":"a long password"}`)
    expect reply.status() == 400 and reply.text_at("error") == "bad_name"
  })
}

test "a player logs out, and the game server can't" {
  with_server(() => {
    ann = sign_up("ann")
    expect ann.post("/logout", "").status() == 204
    expect ann.post("/logout", "").status() == 401
    expect game().post("/logout", "").status() == 403
  })
}
