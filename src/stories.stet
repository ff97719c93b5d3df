// Finds the stories in a circle's recent scores.
//
// No story is stored. Each is worked out from the personal bests when a feed is read, which is why
// a struck score leaves no trace.

import ./circle { Circle, Contender }
import ./overtaking
import ./state { Best, State }

// How long a story stays in a feed.
const lifetime = 24h * 14

// Someone who was overtaken, and their best at the time.
pub data Passed { player: Text, points: Int }

// All that one score did in the circle.
pub data Move { player: Text, level: Text, best: Best, passed: List<Passed> = [] }

pub fn find(state: State, owner: Str, now: Moment) -> List<Move> {
  circle = Circle(state, owner)
  since = now - lifetime
  circle.levels_improved(state, since).flat_map(level => {
    moves_on(level, owner, circle.contenders(state, level)).filter(move => move.best.at >= since)
  })
}

// Only the latest overtaking between the owner and each friend is news.
fn moves_on(level: Str, owner: Str, contenders: [Contender]) -> List<Move> {
  own = contenders.first_where(it => it.player == owner) else return []
  var moves = Map<Int, Move>()
  for friend in contenders {
    if friend.player == owner { continue }

    latest = overtaking.between(own, friend).last() else continue
    edit move = moves.get_or_insert(latest.best.number, Move {
      player: latest.player,
      level,
      best: latest.best,
    })

    move.passed.push(Passed { player: latest.passed, points: latest.passed_points })
  }

  moves.values()
}
