// Tests of the whole server: crashes, retries, and what one player can do to another.

import tasks
import server/access_test { Customer }
import server/request_search
import server/scenarios { Reply, TestClient, anonymous, power_loss, start, stored_rows }
import server/two_worlds
import ./scenes {
  befriend, feed_of, game, log_in, moderator, play, ranking_seen_by, score_body, sign_up, submit,
  with_server, with_two_friends,
}

with scenarios

fn submit_with_key(points: Int) -> Reply {
  game()
    .with_header("idempotency-key", "key-{points}")
    .post("/scores", score_body("ann", "1", points))
}

test "whatever fails, an acknowledged score is kept and a retry doesn't save it twice" {
  with_server(() => {
    ann = sign_up("ann")
    replies = simulate(() => tasks.map_index(3, points => submit_with_key(points)))

    saved = moderator().get("/players/ann/scores")
    for reply in replies {
      if reply.end is :status(201) { expect saved.contains(reply.text_at("id")) }
    }

    retries = tasks.map_index(3, points => submit_with_key(points))
    expect retries.all(reply => reply.status() == 201)
    expect moderator().get("/players/ann/scores").int_at("scores.size") == 3
    expect ranking_seen_by(ann, "1") == ["ann 2"]
  })
}

test "whatever fails, a strike is saved whole or not at all" {
  with_server(() => {
    ann = sign_up("ann")
    ids = [999, 10].map(points => submit("ann", "1", points))
    reply = simulate(() => moderator().put("/scores/{ids[0]}/strike", `{"reason":"made up"}`))

    is_struck = moderator().get("/players/ann/scores").contains("made up")
    if reply.end is :status(200) { expect is_struck }
    expect ranking_seen_by(ann, "1") == [if is_struck { "ann 10" } else { "ann 999" }]
  })
}

type Bond = strangers | ann_asked | friends

// Returns how Ann and Bo stand, and expects all that either of them can see to agree on it. Each
// has a score on level 1.
fn bond_between(ann: TestClient, bo: TestClient) -> Bond {
  (hers, his) = (ann.get("/friends"), bo.get("/friends"))
  (friends, asked) = (hers.int_at("friends.size"), hers.int_at("asked.size"))
  expect friends + asked <= 1
  expect his.int_at("friends.size") == friends and his.int_at("asked.size") == 0
  expect bo.get("/friend-requests").int_at("requests.size") == asked
  expect ann.get("/friend-requests").int_at("requests.size") == 0
  expect [ann, bo].all(player => ranking_seen_by(player, "1").size == 1 + friends)
  if friends == 1 { :friends } else if asked == 1 { :ann_asked } else { :strangers }
}

test "whatever fails, a request or a friendship begins or ends for both players or for neither" {
  set_time_limit(5m)
  (before, caller, method, status, after) = each(
    (Bond.strangers, "ann", "PUT", 200, Bond.ann_asked),
    (Bond.ann_asked, "bo", "PUT", 200, Bond.friends),
    (Bond.ann_asked, "bo", "DELETE", 204, Bond.strangers),
    (Bond.friends, "ann", "DELETE", 204, Bond.strangers),
  )

  with_server(() => {
    (ann, bo) = (sign_up("ann"), sign_up("bo"))
    play("1", [("ann", 1), ("bo", 2)])
    if before != :strangers { _ = ann.put("/friends/bo", "") }
    if before == :friends { _ = bo.put("/friends/ann", "") }
    call = if caller == "ann" {
      ann.new_request(method, "/friends/bo", "")
    } else {
      bo.new_request(method, "/friends/ann", "")
    }

    reply = simulate(() => call.send())
    bond = bond_between(ann, bo)
    expect bond == after or (bond == before and reply.end != :status(status))

    // A retry finishes the job. It's a 404 if there's nothing left to end.
    expect call.send().status()
      == if bond == :strangers and method == "DELETE" { 404 } else { status }

    // The later write and the power loss would show up anything that had only seemed to be saved.
    play("1", [("ann", 3)])
    power_loss()
    start([])
    expect bond_between(ann, bo) == after
    expect feed_of(bo).size == if after == :friends { 1 } else { 0 }
  })
}

test "a request that's accepted just as it's withdrawn leaves no friendship" {
  with_server(() => {
    (ann, bo) = (sign_up("ann"), sign_up("bo"))
    _ = ann.put("/friends/bo", "")
    (withdrawn, accepted) = simulate(only: [], () => {
      tasks.all(() => ann.delete("/friends/bo"), () => bo.put("/friends/ann", ""))
    })

    // If the withdrawal came first, Bo has made a request of his own.
    expect withdrawn.status() == 204
    expect [ann, bo].all(player => player.get("/friends").int_at("friends.size") == 0)
    expect ann.get("/friend-requests").int_at("requests.size")
      == if accepted.text_at("status") == "asked" { 1 } else { 0 }
  })
}

test "friendships and feeds outlast a power loss" {
  with_two_friends((ann, _) => {
    play("1", [("ann", 1), ("bo", 2), ("ann", 3), ("bo", 4)])
    before = ann.get("/feed")

    power_loss()
    start([])
    expect before.int_at("stories.size") == 2 and ann.get("/feed").body == before.body
  })
}

test "when two friends' scores arrive at once, the feeds agree on who passed whom" {
  with_two_friends((ann, bo) => {
    play("1", [("ann", 1), ("bo", 1)])
    simulate(only: [], () => {
      _ = tasks.map_index(2, i => submit(["ann", "bo"][i], "1", 5))
    })

    // The scores tie, so only the one that arrived first overtook.
    ann_was_first = ranking_seen_by(ann, "1") == ["ann 5", "bo 5"]
    (winner, loser) = if ann_was_first { (ann, bo) } else { (bo, ann) }
    expect feed_of(winner).map(text => text.starts_with("You passed")) == [true]
    expect feed_of(loser).map(text => text.contains("passed you")) == [true]
  })
}

type PlayerWrite = join | log_in | log_out | add_friend | remove_friend | open_feed

// Ann and Bo take turns at the writes. Returns the table of each row that's then stored.
fn tables_after(writes: [PlayerWrite], sends_keys: Bool) -> List<Text> {
  var tables = List<Text>()
  with_server(() => {
    _ = (sign_up("ann"), sign_up("bo"))
    for turn, write in writes {
      (name, other) = if turn % 2 == 0 { ("ann", "bo") } else { ("bo", "ann") }
      var client = match write {
        :join => game()
        :log_in => anonymous()
        else => log_in(name)
      }

      if sends_keys { client = client.with_header("idempotency-key", "key-{turn}") }
      reply = match write {
        :join => client.post("/join", "name=p{turn}&password=a+long+password", :form)
        :log_in => client.post("/login", "name={name}&password={name}+password", :form)
        :log_out => client.post("/logout", "")
        :add_friend => client.put("/friends/{other}", "")
        :remove_friend => client.delete("/friends/{other}")
        :open_feed => client.post("/feed/open", "")
      }

      expect reply.status() < 300 or (write == :remove_friend and reply.status() == 404)
    }

    tables = stored_rows().map(row => row.table).sorted()
  })

  tables
}

// Players aren't trusted, so what they can store has to have a limit, and keys have none.
test "no player's write stores more for having an idempotency key" (writes: [PlayerWrite; 8]) {
  expect tables_after(writes, sends_keys: true) == tables_after(writes, sends_keys: false)
}

// A "customer" is a player, with a friend, a request from a stranger and some stories.
fn set_up_customer(name: Str) -> Customer {
  (player, spare) = (sign_up(name), log_in(name))
  friend = "{name}-friend"
  _ = sign_up(friend)
  _ = sign_up("{name}-fan").put("/friends/{name}", "")
  befriend(name, friend)
  play("1", [(name, 1), (friend, 2), (name, 3)])
  scenes.strike(submit(friend, "1", 999))
  Customer {
    people: [player],
    leavers: [(spare, spare.new_request("POST", "/logout", ""))],
    staff: [game(), moderator()],
    staff_only: ["/join", "/alerts", "/scores/*", "/players/*", "/levels/:level/scores"],
  }
}

test "each route keeps circles apart" {
  set_time_limit(5m)

  // Anyone may ask anyone to be friends.
  access_test.run(with_server, set_up_customer, [:shared_input("PUT /friends/:name", "name")])
}

test "no sequence of requests breaks a rule" (seed: request_search.Seed) {
  set_time_limit(5m)
  request_search.run(with_server, seed, set_up_customer)
}

test "only Ann's friends can tell that she has scored" {
  set_time_limit(5m)
  two_worlds.run(with_server, worlds => {
    (ann, _, cy) = (sign_up("ann"), sign_up("bo"), sign_up("cy"))
    befriend("ann", "bo")
    befriend("bo", "cy")
    _ = cy.put("/friends/ann", "")
    play("1", [("bo", 5), ("cy", 1)])
    _ = worlds.secretly(owner: ann, outsiders: [cy, anonymous()], () => {
      game().post("/scores", score_body("ann", "1", 10))
    })

    play("1", [("cy", 7)])
    worlds.also_get(["/levels/1/ranking"])
  })
}
