// When one friend overtakes another on a level.

import ./circle { Contender }
import ./state { Best, Points }

// Returns the best that a player had just before the score with this number arrived.
pub fn best_before(bests: [Best], number: Int) -> Best? {
  bests[..bests.partition_point(best => best.number < number)].last()
}

// Returns the other player's points, if `own[index]` went from level or behind to strictly ahead of
// them. A player with no score yet is behind, and there's no overtaking one.
fn points_overtaken(own: [Best], index: Size, other: [Best]) -> Points? {
  mark = (try best_before(other, own[index].number)).points
  was_ahead = index > 0 and own[index - 1].points > mark
  if not was_ahead and own[index].points > mark { mark } else { none }
}

// `player`, with the score `best`, overtook `passed`, who then had `passed_points`.
pub data Overtaking { player: Text, best: Best, passed: Text, passed_points: Points }

fn overtakings_by(own: Contender, other: Contender) -> List<Overtaking> {
  var found = List<Overtaking>()
  for index, best in own.bests {
    if best.number < max(own.first_number, other.first_number) { continue }

    passed_points = points_overtaken(own.bests, index, other.bests) else continue
    found.push(Overtaking { player: own.player, best, passed: other.player, passed_points })
  }

  found
}

// Returns each time that either overtook the other since they became friends, from first to last.
pub fn between(one: Contender, other: Contender) -> List<Overtaking> {
  (overtakings_by(one, other) + overtakings_by(other, one)).sorted_by(it => it.best.number)
}
