// Helpers for the tests that run the real server on a simulated network, disk and clock.

import json
import server/scenarios { Reply, TestClient, anonymous, as_user }
import ./main

const game_token = "game-token-for-the-tests"
const moderator_token = "moderator-token-for-the-tests"

pub fn with_server(scene: fn()) { with_more_game_tokens([], scene) }

// Each of `more` is a name, a colon and a token.
pub fn with_more_game_tokens(more: [Text], scene: fn()) {
  game_tokens = (["main:{game_token}"] + more).join(",")
  scenarios.run(
    main.main,
    settings: ["GAME_TOKENS={game_tokens}", "MODERATOR_TOKENS=mo:{moderator_token}"],
    scene,
  )
}

pub fn sign_up(name: Str) -> TestClient {
  as_user(name).with_login(game().post("/join", "name={name}&password={name}+password", :form))
}

pub fn log_in(name: Str) -> TestClient {
  as_user(name)
    .with_login(anonymous().post("/login", "name={name}&password={name}+password", :form))
}

pub fn game() -> TestClient {
  as_user("game").with_header("authorization", "Bearer {game_token}")
}

pub fn moderator() -> TestClient {
  as_user("mo").with_header("authorization", "Bearer {moderator_token}")
}

pub fn score_body(player: Str, level: Str, points: Int) -> Text {
  json.object().put("player", player).put("level", level).put("points", points).finish()
}

// Returns the score's id.
pub fn submit(player: Str, level: Str, points: Int) -> Text {
  game().post("/scores", score_body(player, level, points)).text_at("id")
}

// Returns the time at which the server took the score, as its replies spell it.
pub fn submit_for_time(player: Str, level: Str, points: Int) -> Text {
  game().post("/scores", score_body(player, level, points)).text_at("at")
}

pub fn play(level: Str, scores: [(Str, Int)]) {
  for (player, points) in scores { _ = submit(player, level, points) }
}

pub fn strike(id: Str) {
  expect moderator().put("/scores/{id}/strike", `{"reason":"false"}`).status() == 200
}

pub fn befriend(one: Str, other: Str) {
  _ = log_in(one).put("/friends/{other}", "")
  expect log_in(other).put("/friends/{one}", "").text_at("status") == "friends"
}

// Describes each item of a list in the reply. `describe` is given the item's path.
pub fn items_of(reply: Reply, list: Str, describe: fn(Str) -> Text) -> List<Text> {
  List.filled_by(reply.int_at("{list}.size"), i => describe("{list}.{i}"))
}

pub fn ranking_seen_by(player: TestClient, level: Str) -> List<Text> {
  reply = player.get("/levels/{level}/ranking")
  items_of(reply, "ranking", it => "{reply.text_at("{it}.player")} {reply.int_at("{it}.points")}")
}

pub fn feed_of(player: TestClient) -> List<Text> {
  reply = player.get("/feed")
  items_of(reply, "stories", it => reply.text_at("{it}.text"))
}

// Runs a scene in which Ann is friends with each of these players, who signed up after her in that
// order. The scene is given Ann, and her friends.
pub fn with_friends(names: [Str], scene: fn(TestClient, [TestClient])) {
  with_server(() => {
    (ann, friends) = (sign_up("ann"), names.map(name => sign_up(name)))
    for name in names { befriend("ann", name) }
    scene(ann, friends)
  })
}

// The scene is given Ann and Bo.
pub fn with_two_friends(scene: fn(TestClient, TestClient)) {
  with_friends(["bo"], (ann, friends) => scene(ann, friends[0]))
}

// The scene is given Ann, Bo and Cy. Those two aren't friends with each other.
pub fn with_three_players(scene: fn(TestClient, TestClient, TestClient)) {
  with_friends(["bo", "cy"], (ann, friends) => scene(ann, friends[0], friends[1]))
}

pub fn open_feed(player: TestClient) -> Reply {
  reply = player.post("/feed/open", "")
  expect reply.status() == 200
  reply
}

// Returns each story's text, marked as new or seen.
pub fn marked(feed: Reply) -> List<Text> {
  items_of(feed, "stories", it => {
    mark = if feed.json_at("{it}.is_new") == "true" { "new" } else { "seen" }
    "{mark}: {feed.text_at("{it}.text")}"
  })
}

pub fn call_for_alerts(body: Str = `{"quiet_seconds":0}`) -> Reply { game().post("/alerts", body) }

pub fn call_with_key(key: Str, body: Str = `{"quiet_seconds":0}`) -> Reply {
  game().with_header("idempotency-key", key).post("/alerts", body)
}

pub fn alerts_in(reply: Reply) -> List<Text> {
  items_of(reply, "alerts", it => {
    (to_beat, more) = (reply.int_at("{it}.to_beat"), reply.int_at("{it}.more"))
    "{reply.text_at("{it}.player")}: {reply.text_at("{it}.story.text")} Beat {to_beat}, {more} more."
  })
}
