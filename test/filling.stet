// Fills a small server's memory. For as long as it takes scores, feeds and alerts work, and even
// once it's full, every retry gets its first reply.

import error
import exec
import tasks
import ./built_server {
  alert_count, call_with_key, fill, game, join, join_with_friends, open_feed, start, submit,
}

const friend_count = 100
const level_count = 100
const scores_per_round = 2_000

fn main() {
  var server = start("96M")
  (ann, _) = (join_with_friends("ann", friend_count), join("zed"))
  tasks.each_index(level_count, 16, level => {
    _ = submit(game(), "ann", "{level}", 0)
    for i in 0..friend_count { _ = submit(game(), "p{i}", "{level}", 1 + i) }
  })

  // Each round's reply has another size.
  var replies = List<List<u8>>(), due_count = 0
  loop {
    round = replies.size
    passed_count = 1 + round * 37 % friend_count
    if not pass_friends("r{round}", passed_count) { break }

    has_room = fill(round * scores_per_round, scores_per_round, name_size: 64)
    _ = ann.get("/feed")
    reply = {
      _ = open_feed(ann)
      call_with_key("key-{round}")
    } catch error.Error { code: "507", .. } {
      if has_room and fill(-1, 1) { panic("a request was refused while scores were taken") }
      due_count = passed_count
      break
    }

    if alert_count(reply) != passed_count { panic("the wrong players were alerted") }
    replies.push(reply)
    if not has_room { break }
  }

  expect_retries_to_get(replies)

  // A call that was refused has left its players due, and its key unused.
  _ = exec.stop(server, :kill, 0s)
  server = start("1G")
  expect_retries_to_get(replies)
  if alert_count(call_with_key("key-{replies.size}")) != due_count { panic("alerts were lost") }
  built_server.stop(server)
}

// Ann passes this many of her friends. Returns false if the server is too full.
fn pass_friends(level: Str, count: Int) -> Bool {
  {
    for i in 0..count { _ = submit(game(), "p{i}", level, 1) }
    _ = submit(game(), "ann", level, 2)
    true
  } catch error.Error { code: "507", .. } {
    false
  }
}

fn expect_retries_to_get(replies: [List<u8>]) {
  for round, reply in replies {
    if call_with_key("key-{round}") != reply { panic("a retry got another reply") }
  }
}
