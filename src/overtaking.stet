// When one friend overtakes another on a level.

part never_sent/overtaking

import ./circle { Contender }
import ./state { Best, Points }

// `player`, with the score `best`, overtook `passed`, who then had `passed_points`.
pub data Overtaking { player: Text, best: Best, passed: Text, passed_points: Points }

// Returns each time that either overtook the other since they became friends, from first to last.
// It only goes through `other`'s bests, since a circle's owner is compared with every friend.
pub fn between(one: Contender, other: Contender) -> List<Overtaking> {
  claim every event in result { is_true(event, one, other) or is_true(event, other, one) }
  claim has_all(result, one, other) and has_all(result, other, one)
  claim every i in 1..result.size { result[i - 1].best.number <= result[i].best.number }
  claim is_sort_of(result, overtakings_of(other, one) + overtakings_by(other, one), is_earlier)

  (overtakings_of(other, one) + overtakings_by(other, one)).sorted_by(it => it.best.number)
}

// Someone who was overtaken, and their best at the time.
pub data Passed { player: Text, points: Int, is_comeback: Bool }

// Returns who was passed by the last of the overtakings `between` two friends.
pub fn last_passed(events: [Overtaking]) -> Passed {
  require events.size > 0

  index = events.size - 1
  Passed {
    player: events[index].passed,
    points: events[index].passed_points,
    is_comeback: is_comeback(events, index),
  }
}

pub fn is_comeback(events: [Overtaking], index: Size) -> Bool {
  index > 0 and events[index - 1].player != events[index].player
}

fn overtakings_by(own: Contender, other: Contender) -> List<Overtaking> {
  claim every event in result { is_true(event, own, other) }
  claim has_all(result, own, other)

  own.bests.filter_map(best => overtaking_with(own, best, other))
}

// Returns the times that `rival` overtook `passed`, by looking for one at each of the latter's
// bests.
fn overtakings_of(passed: Contender, rival: Contender) -> List<Overtaking> {
  claim every event in result { is_true(event, rival, passed) }
  claim has_all(result, rival, passed)

  passed.bests.filter_map(mark => overtaking_at(passed, mark, rival))
}

fn overtaking_at(passed: Contender, mark: Best, rival: Contender) -> Overtaking? {
  claim if result is some(event) { is_true(event, rival, passed) }
  claim every best in rival.bests {
    if are_friends_at(best, rival, passed) and overtakes(rival, best, passed, mark.points) {
      result is some(event) and event.best == best
    }
  }

  event = try overtaking_with(rival, try rival.first_above(mark.points), passed)
  if event.passed_points == mark.points { event } else { none }
}

fn overtaking_with(own: Contender, best: Best, other: Contender) -> Overtaking? {
  claim if result is some(event) {
    event.best == best and (is_true(event, own, other) or not own.bests.has(best))
  }

  claim if result is none and are_friends_at(best, own, other) {
    every mark in other.bests { not overtakes(own, best, other, mark.points) }
  }

  if best.number < max(own.first_number, other.first_number) { return none }

  mark = (try other.best_before(best.number)).points
  if best.points <= mark { return none }
  if own.best_before(best.number) is some(previous) and previous.points > mark { return none }

  Overtaking { player: own.player, best, passed: other.player, passed_points: mark }
}

// Whether `best` took its player from level or behind to strictly ahead of `other`, who then had
// `points`. A player with no score yet is behind, and there's no overtaking one.
pub spec fn overtakes(own: Contender, best: Best, other: Contender, points: Int) -> Bool {
  (any theirs in other.bests { theirs.number < best.number and theirs.points == points })
    and (every theirs in other.bests {
      if theirs.number < best.number { theirs.points <= points }
    })
    and (every mine in own.bests {
      if mine.number < best.number { mine.points <= points }
    })
    and best.points > points
}

pub spec fn are_friends_at(best: Best, own: Contender, other: Contender) -> Bool {
  best.number >= own.first_number and best.number >= other.first_number
}

spec fn is_true(event: Overtaking, own: Contender, other: Contender) -> Bool {
  event.player == own.player
    and event.passed == other.player
    and own.bests.has(event.best)
    and are_friends_at(event.best, own, other)
    and overtakes(own, event.best, other, event.passed_points)
}

// Whether `best` is among the events, if it overtook.
spec fn is_covered(best: Best, events: [Overtaking], own: Contender, other: Contender) -> Bool {
  if are_friends_at(best, own, other)
      and (any mark in other.bests { overtakes(own, best, other, mark.points) }) {
    any event in events { event.player == own.player and event.best == best }
  }
}

spec fn has_all(events: [Overtaking], own: Contender, other: Contender) -> Bool {
  every best in own.bests { is_covered(best, events, own, other) }
}
