// Runs the built server with the largest circle, and with a strike that brings back many scores.
// It starts in an empty folder, with the program's path in PROGRAM and its address in URL.

import exec
import json
import settings
import tasks
import web

const friend_count = 500
const level_count = 40
const own_level_count = 100
const hidden_count = 20_000

const game_token: Literal = "game-token-for-the-script"
const moderator_token: Literal = "moderator-token-for-the-script"

// Starts the server, and waits until it says that it's ready.
fn start() -> exec.Child {
  program = settings.program("PROGRAM") else panic("PROGRAM isn't set")
  options = exec.Start {
    output: :pipe,
    overrides: exec.any_environment(),
    settings: [
      exec.EnvVar { name: "GAME_TOKENS", value: "main:{game_token}" },
      exec.EnvVar { name: "MODERATOR_TOKENS", value: "mo:{moderator_token}" },
    ],
  }

  :started(server) = exec.start(program, options) else panic("the server didn't start")
  if Exec.stream(server, :output)?.next() is none { panic("the server didn't start") }
  server
}

fn client(token: Text?) -> web.Client {
  url = settings.url("URL") else panic("URL isn't set")
  web.Client { site: web.site(url), auth: token.map(it => web.bearer_from_secret(copy it, url)) }
}

data Joined is json.Json { token: Text }
data Submitted is json.Json { id: Text }

fn join(name: Str) -> web.Client {
  login = json.object().put("name", name).put("password", "a long password").finish()
  client(client(none).post_json<Joined>("/join", login).token)
}

fn submit(game: web.Client, player: Str, level: Str, points: Int) -> Text {
  score = json.object().put("player", player).put("level", level).put("points", points).finish()
  game.post_json<Submitted>("/scores", score).id
}

fn timed<E>(what: Str, call: fn() -> web.Response fails E) -> Text {
  started = Clock.monotonic()
  body = call().body.utf8_lossy()
  took = Clock.monotonic() - started
  Console.print("{what}: {took}")
  if took > 5s { panic("a request was too slow") }
  body
}

fn main() {
  var server = start()
  (game, moderator, ann) = (client("{game_token}"), client("{moderator_token}"), join("ann"))
  _ = tasks.map_index(friend_count, 4, i => {
    _ = join("p{i}").request("/friends/ann", web.Request { method: "PUT" })
    _ = ann.request("/friends/p{i}", web.Request { method: "PUT" })
  })

  // On each level, every friend passes Ann and then she passes them all, twice over.
  _ = tasks.map_index(level_count, level => {
    _ = submit(game, "ann", "{level}", 0)
    for base in [1_000, 2_000] {
      for i in 0..friend_count { _ = submit(game, "p{i}", "{level}", base + i) }
      _ = submit(game, "ann", "{level}", base + friend_count)
    }
  })

  // Each friend also plays some levels that nobody else does.
  _ = tasks.map_index(friend_count, 64, i => {
    for level in 0..own_level_count { _ = submit(game, "p{i}", "p{i}-{level}", 1) }
  })

  honest_feed = timed("the feed", () => ann.get("/feed"))
  if json.parse(honest_feed).at("stories").items().count() != 10 { panic("the feed isn't full") }
  ranking = timed("a ranking", () => ann.get("/levels/0/ranking"))
  if json.parse(ranking).at("ranking").items().count() != friend_count + 1 {
    panic("the ranking isn't whole")
  }

  _ = timed("the friends", () => ann.get("/friends"))

  // One false score passes Ann, and another hides many honest ones.
  false_ids = [submit(game, "p0", "0", 999_999), submit(game, "p1", "endless", 999_999)]
  _ = tasks.map_index(hidden_count, 32, points => submit(game, "p1", "endless", points))
  if ann.get("/feed").body.utf8_lossy() == honest_feed { panic("the false score made no story") }
  for id in false_ids {
    strike = web.Request { method: "PUT", body: :json(`{"reason":"false"}`) }
    _ = timed("a strike", () => moderator.request("/scores/{id}/strike", strike))
  }

  _ = exec.stop(server, :kill, 0s)
  server = start()
  if ann.get("/feed").body.utf8_lossy() != honest_feed { panic("the strikes left a trace") }
  best =
    json.parse(ann.get("/levels/endless/ranking").body).at("ranking").item(0).at("points").int()
  if best != hidden_count - 1 { panic("the hidden scores weren't brought back") }

  if exec.stop(server, :term, 10s) is not :exited(0) { panic("the server didn't stop cleanly") }
}
