// Helpers for the scripts that run the built server. A script starts in an empty folder, with the
// program's path in PROGRAM and its address in URL.

import error
import exec
import json
import settings
import tasks
import web

const game_token: Literal = "game-token-for-the-script"
const moderator_token: Literal = "moderator-token-for-the-script"

// Starts the server, and waits until it says that it's ready. `memory` is its STET_MEMORY.
pub fn start(memory: Setting = "8G") -> exec.Child {
  program = settings.program("PROGRAM") else panic("PROGRAM isn't set")
  options = exec.Start {
    output: :pipe,
    overrides: exec.any_environment(),
    settings: [
      exec.EnvVar { name: "GAME_TOKENS", value: "main:{game_token}" },
      exec.EnvVar { name: "MODERATOR_TOKENS", value: "mo:{moderator_token}" },
      exec.EnvVar { name: "STET_MEMORY", value: memory },
    ],
  }

  :started(server) = exec.start(program, options) else panic("the server didn't start")
  if Exec.stream(server, :output)?.next() is none { panic("the server didn't start") }
  server
}

fn client(take token: Text) -> web.Client {
  url = settings.url("URL") else panic("URL isn't set")
  auth = web.bearer_from_secret(token, url)
  web.Client { site: web.site(url), auth, timeout: 60s }
}

pub fn game() -> web.Client { client("{game_token}") }

data Joined is json.Json { token: Text }
data Submitted is json.Json { id: Text }

pub fn join(name: Str) -> web.Client {
  login = json.object().put("name", name).put("password", "a long password").finish()
  client(game().post_json<Joined>("/join", login).token)
}

pub fn submit(by: web.Client, player: Str, level: Str, points: Int) -> Text {
  score = json.object().put("player", player).put("level", level).put("points", points).finish()
  by.post_json<Submitted>("/scores", score).id
}

// Zed scores 0 on this many more levels. Returns false if the server is too full for them all.
// Longer names fill it sooner.
pub fn fill(first_level: Int, count: Size, name_size: Size = 0) -> Bool {
  tasks.each_index(count, 16, i => {
    _ = submit(game(), "zed", "z{first_level + i}".pad_end(name_size, 'z'), 0)
  }) catch error.Error { code: "507", .. } {
    return false
  }

  true
}

// Signs up two players who are friends, and returns the first.
pub fn join_pair(name: Str, friend: Str) -> web.Client {
  player = join(name)
  ask_to_be_friends(join(friend), name)
  ask_to_be_friends(player, friend)
  player
}

// Signs up a player, and then their friends p0, p1 and so on, in that order. Returns the player.
pub fn join_with_friends(name: Str, friend_count: Size) -> web.Client {
  player = join(name)
  for i in 0..friend_count {
    ask_to_be_friends(join("p{i}"), name)
    ask_to_be_friends(player, "p{i}")
  }

  player
}

pub fn ask_to_be_friends(player: web.Client, other: Str) {
  _ = player.request("/friends/{other}", web.Request { method: "PUT" })
}

pub fn strike(id: Str) -> web.Response {
  request = web.Request { method: "PUT", body: :json(`{"reason":"false"}`) }
  client("{moderator_token}").request("/scores/{id}/strike", request)
}

pub fn open_feed(player: web.Client) -> web.Response {
  player.request("/feed/open", web.Request { method: "POST" })
}

// Asks for as many alerts as a reply may have.
pub fn call_for_alerts(by: web.Client, quiet_seconds: Int) -> web.Response {
  wanted = json.object().put("limit", 200).put("quiet_seconds", quiet_seconds).finish()
  by.request("/alerts", web.Request { method: "POST", body: :json(wanted) })
}

pub fn call_with_key(key: Str, wanted: Literal = `{"limit":200,"quiet_seconds":0}`) -> List<u8> {
  headers = [("idempotency-key", key)]
  game().request("/alerts", web.Request { method: "POST", headers, body: :json(wanted) }).body
}

pub fn alert_count(body: [u8]) -> Int { json.parse(body).at("alerts").items().count() }

pub fn top_points(player: web.Client, level: Str) -> Int {
  json.parse(player.get("/levels/{level}/ranking").body).at("ranking").item(0).at("points").int()
}

pub fn previous_ranks(ranking: Str) -> List<Int> {
  json.parse(ranking).at("ranking").items().map(row => row.at("previous_rank").int())
}

pub fn timed<E>(what: Str, limit: Duration, call: fn() -> web.Response fails E) -> Text {
  started = Clock.monotonic()
  body = call().body.utf8_lossy()
  took = Clock.monotonic() - started
  Console.print("{what}: {took}")
  if took > limit { panic("a request was too slow") }
  body
}

// Runs `work` while the game sends scores for Zed, who has signed up. It pauses before each,
// and each has to be taken within the limit.
pub fn with_traffic<E>(pause: Duration = 200ms, limit: Duration = 2s, work: fn() fails E) {
  tasks.cancel_when(work, () => {
    var slowest = 0s
    while tasks.sleep(pause) is :woke {
      started = Clock.monotonic()
      _ = tasks.uncanceled(60s, () => submit(game(), "zed", "z", 0)) catch e {
        Log.line("{e}")
        panic("a score was refused")
      }

      slowest = max(slowest, Clock.monotonic() - started)
    }

    Console.print("the slowest score meanwhile: {slowest}")
    if slowest > limit { panic("the scores were held up") }
  })
}

pub fn stop(server: exec.Child) {
  if exec.stop(server, :term, 10s) is not :exited(0) { panic("the server didn't stop cleanly") }
}
