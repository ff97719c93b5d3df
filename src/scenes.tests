// Helpers for the tests that run the real server on a simulated network, disk and clock.

import json
import server/scenarios { Reply, TestClient, anonymous, as_user }
import ./main

const game_token = "game-token-for-the-tests"

pub fn with_server(scene: fn()) {
  scenarios.run(main.main, settings: ["GAME_TOKENS=main:{game_token}"], scene)
}

pub fn sign_up(name: Str) -> TestClient {
  as_user(name).with_login(anonymous().post("/join", "name={name}&password={name}+password", :form))
}

pub fn log_in(name: Str) -> TestClient {
  as_user(name)
    .with_login(anonymous().post("/login", "name={name}&password={name}+password", :form))
}

pub fn game() -> TestClient {
  as_user("game").with_header("authorization", "Bearer {game_token}")
}

pub fn score_body(player: Str, level: Str, points: Int) -> Text {
  json.object().put("player", player).put("level", level).put("points", points).finish()
}
