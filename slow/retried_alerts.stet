// A retry gets its alerts on a server whose memory is over half full.

import exec
import tasks
import /test/built_server { alert_count, call_with_key, join, join_with_friends, start, submit }

const friend_count = 20

fn main() {
  var server = start("160M")
  (game, _, _) = (built_server.game(), join_with_friends("bo", friend_count), join("zed"))
  tasks.each_index(600_000, 16, _ => { _ = submit(game, "zed", "z", 0) })
  for i in 0..friend_count { _ = submit(game, "p{i}", "1", 100) }
  _ = submit(game, "bo", "1", 200)

  first = call_with_key("one", `{}`)
  if alert_count(first) != friend_count { panic("the wrong players were alerted") }
  if call_with_key("one", `{}`) != first { panic("the retry got another reply") }

  _ = exec.stop(server, :kill, 0s)
  server = start("160M")
  if call_with_key("one", `{}`) != first { panic("the reply didn't outlast a kill") }
  if alert_count(call_with_key("two")) != 0 { panic("an alert came twice") }
  built_server.stop(server)
}
