// A cheater can't make a false score impossible to strike by sending many more after it. Scores are
// taken meanwhile, and no ranking shows half of the strike.

import exec
import json
import tasks
import web
import /test/built_server {
  join, join_pair, start, strike, submit, timed, top_points, with_traffic,
}

const false_points = 1_000_000_000_000
const hidden_count = 1_500_000

fn main() {
  var server = start()
  (game, ann, _) = (built_server.game(), join_pair("ann", "bo"), join("zed"))
  _ = submit(game, "ann", "1", 5)
  false_id = submit(game, "bo", "1", false_points)
  for points in 1..=hidden_count { _ = submit(game, "bo", "1", points) }

  with_traffic(() => {
    _ = tasks.all(() => timed("the strike", 30s, () => strike(false_id)), () => watch_ranking(ann))
  })

  expect_no_trace(ann)
  _ = exec.stop(server, :kill, 0s)
  server = start()
  expect_no_trace(ann)
  built_server.stop(server)
}

fn watch_ranking(ann: web.Client) {
  while tasks.sleep(100ms) is :woke {
    points = top_points(ann, "1")
    if points == hidden_count { return }
    if points != false_points { panic("a ranking showed half of the strike") }
  }
}

fn expect_no_trace(ann: web.Client) {
  ranking = json.parse(ann.get("/levels/1/ranking").body)
  places =
    ranking.at("ranking").items().map(it => "{it.at("player").text()} {it.at("points").int()}")
  if places != ["bo {hidden_count}", "ann 5"] { panic("the ranking is wrong") }

  feed = json.parse(ann.get("/feed").body)
  texts = feed.at("stories").items().map(it => it.at("text").text())
  if texts != ["bo passed you on level 1 with 6, taking the lead."] { panic("the feed is wrong") }
}
