// A club of 300 friends who have passed each other on 1,000 levels all get their alerts, in order,
// and the scores aren't held up.

import /test/built_server { start }
import ./shared/crowds

fn main() {
  server = start()
  club = crowds.join_club()
  crowds.befriend_all(club)

  var waiting = List.filled(club.size, 0)
  for level, scores in crowds.play_every_level() {
    for turn in 0..club.size {
      player = crowds.player_at(turn, level)
      for later in turn + 1..club.size {
        if scores[crowds.player_at(later, level)] > scores[player] { waiting[player] += 1 }
      }
    }
  }

  alerts = crowds.alerts_before_ann(`{"limit":200}`, 2m)
  expected = List.filled_by(club.size, i => ("p{i}", waiting[i]))
  if alerts.map(it => (it.player, it.more + 1)) != expected { panic("the alerts are wrong") }
  built_server.stop(server)
}
