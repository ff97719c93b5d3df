import json
import tasks
import server/scenarios { Reply, kill, set_disk_fault, start, stored_rows }
import ./scenes { game, items_of, moderator, ranking_seen_by, sign_up, strike, submit, with_server }
import ./state { max_bests_per_change }

with scenarios

fn points_in(reply: Reply) -> List<Text> {
  items_of(reply, "scores", it => reply.json_at("{it}.points"))
}

test "striking a false score brings back the honest ones that it hid" {
  with_server(() => {
    ann = sign_up("ann")
    ids = [10, 9_999, 30, 20].map(points => submit("ann", "1", points))
    expect ranking_seen_by(ann, "1") == ["ann 9999"]

    for (index, left) in [(1, "ann 30"), (2, "ann 20"), (0, "ann 20")] {
      strike(ids[index])
      expect ranking_seen_by(ann, "1") == [left]
    }

    strike(ids[3])
    kill()
    start([])
    expect ranking_seen_by(ann, "1").is_empty()
  })
}

test "a strike records who made it and why, and a second one changes nothing" {
  with_server(() => {
    _ = sign_up("ann")
    id = submit("ann", "1", 10)
    for reason in ["too fast", "again"] {
      reply = moderator().put("/scores/{id}/strike", "\{\"reason\":\"{reason}\"}")
      expect reply.text_at("strike.by") == "moderator:mo"
      expect reply.text_at("strike.reason") == "too fast"
    }

    for unknown in ["unknown", id[..14], "{id[..31]}x"] {
      expect moderator().put("/scores/{unknown}/strike", `{"reason":"x"}`).status() == 404
    }

    expect moderator().put("/scores/{id}/strike", `{"reason":" "}`).status() == 400
  })
}

test "a reason has up to 500 characters, however many bytes those take" {
  with_server(() => {
    ann = sign_up("ann")
    path = "/scores/{submit("ann", "1", 100)}/strike"
    too_long = moderator().put(path, json.object().put("reason", "é".repeat(501)).finish())
    expect too_long.status() == 400 and ranking_seen_by(ann, "1") == ["ann 100"]

    longest = moderator().put(path, json.object().put("reason", "é".repeat(500)).finish())
    expect longest.status() == 200 and longest.text_at("strike.reason") == "é".repeat(500)
    expect ranking_seen_by(ann, "1").is_empty()
  })
}

test "only a moderator lists or strikes scores, and a moderator can't submit one" {
  with_server(() => {
    ann = sign_up("ann")
    id = submit("ann", "1", 10)
    for caller in [ann, game()] {
      expect caller.put("/scores/{id}/strike", `{"reason":"x"}`).status() == 403
      expect caller.get("/players/ann/scores").status() == 403
      expect caller.get("/levels/1/scores").status() == 403
    }

    expect moderator().post("/scores", `{"player":"ann","level":"1","points":5}`).status() == 403
  })
}

test "a moderator lists a level's top scores, and all of a player's" {
  with_server(() => {
    _ = (sign_up("ann"), sign_up("bo"))
    for (player, level, points) in [
      ("ann", "1", 10),
      ("bo", "1", 15),
      ("ann", "1", 5),
      ("ann", "10", 7),
    ] {
      _ = submit(player, level, points)
    }

    strike(submit("ann", "1", 99))
    expect points_in(moderator().get("/levels/1/scores")) == ["15", "10"]
    expect points_in(moderator().get("/players/ann/scores")) == ["7", "99", "5", "10"]

    first = moderator().get("/players/ann/scores?level=1&limit=2")
    expect points_in(first) == ["99", "5"] and first.text_at("scores.0.strike.reason") == "false"
    expect points_in(moderator().get("/players/ann/scores?level=1&from={first.text_at("next")}"))
      == ["10"]
  })
}

test "a page has 50 scores, unless it's given a limit from 1 to 200" {
  path = each("/levels/1/scores", "/players/ann/scores")
  with_server(() => {
    _ = sign_up("ann")
    for points in 1..=51 { _ = submit("ann", "1", points) }
    first = moderator().get(path)
    expect points_in(first) == List.filled_by(50, i => "{51 - i}")

    second = moderator().get("{path}?from={first.text_at("next")}")
    expect points_in(second) == ["1"] and second.json_at("next") == "null"
    for (limit, status) in [(0, 400), (201, 400), (200, 200)] {
      expect moderator().get("{path}?limit={limit}").status() == status
    }
  })
}

test "a score that arrives during a strike isn't hidden by the struck one" {
  with_server(() => {
    ann = sign_up("ann")
    id = submit("ann", "1", 9_999)
    simulate(only: [], () => {
      _ = tasks.all(() => strike(id), () => submit("ann", "1", 10))
    })

    expect ranking_seen_by(ann, "1") == ["ann 10"]
  })
}

const hidden_count = max_bests_per_change + 100

// Sends a false score for Ann that hides more than one change can bring back. Returns all the ids.
fn hide_many() -> List<Text> {
  List.filled_by(1 + hidden_count, i => submit("ann", "1", if i == 0 { 9_999 } else { i }))
}

test "a false score can be struck however many others it hides" {
  set_time_limit(2m)
  with_server(() => {
    ann = sign_up("ann")
    strike(hide_many()[0])
    expect ranking_seen_by(ann, "1") == ["ann {hidden_count}"]
  })
}

test "a long strike that's cut off leaves no trace, and can be tried again" {
  set_time_limit(2m)
  strikes_another_first = each(false, true)
  with_server(() => {
    ann = sign_up("ann")
    ids = hide_many()
    call = moderator()
      .with_header("idempotency-key", "one")
      .new_request("PUT", "/scores/{ids[0]}/strike", `{"reason":"made up"}`)
    set_disk_fault(:error_after(1))
    expect call.send().text_at("error") == "unsure"

    kill()
    set_disk_fault(:ok)
    start([])
    expect stored_rows("bests").size == 1 + max_bests_per_change
    _ = submit("ann", "1", 5_000)
    expect ranking_seen_by(ann, "1") == ["ann 9999"]
    expect points_in(moderator().get("/levels/1/scores")) == ["9999"]

    if strikes_another_first { strike(ids[2]) }
    for _ in 0..2 { expect call.send().text_at("strike.reason") == "made up" }
    expect points_in(moderator().get("/levels/1/scores?limit=2")) == ["5000", "{hidden_count}"]
    expect stored_rows("bests").size == hidden_count + if strikes_another_first { 0 } else { 1 }
  })
}

test "a long strike, its twin, another strike and a score can all race" {
  set_time_limit(2m)
  with_server(() => {
    ann = sign_up("ann")
    ids = hide_many()
    _ = tasks.all(
      () => tasks.map([ids[0], ids[0], ids[2], ids[hidden_count]], id => strike(id)),
      () => submit("ann", "1", hidden_count),
    )

    expect ranking_seen_by(ann, "1") == ["ann {hidden_count}"]
    expect stored_rows("bests").size == hidden_count - 1 and stored_rows("preparations").is_empty()
  })
}
