// Slow calls for alerts that overlap hold up a score no longer than one of them does.

import tasks
import /test/built_server { alert_count, call_for_alerts, game, join, start, with_traffic }
import ./shared/crowds

fn main() {
  server = start()
  (club, _) = (crowds.join_club(), join("zed"))
  crowds.befriend_all(club)
  _ = crowds.play_every_level()

  var total = 0
  with_traffic(() => {
    loop {
      count = tasks.map_index(8, _ => alert_count(call_for_alerts(game(), 0).body)).sum()
      if count == 0 { break }
      total += count
    }
  })

  if total != club.size { panic("the players weren't each alerted once") }
  built_server.stop(server)
}
