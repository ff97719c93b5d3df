// Finds the stories in a circle's recent scores.
//
// No story is stored. Each is worked out from the personal bests when a feed is read, which is why
// a struck score leaves no trace.

import ./circle { Circle, Contender }
import ./lead { Takeover }
import ./overtaking { Overtaking }
import ./ranking { Standing }
import ./state { Best, State }

// How long a story stays in a feed, and how far back a rivalry looks.
const lifetime = 24h * 14

// Someone who was overtaken, and their best at the time.
pub data Passed { player: Text, points: Int, is_comeback: Bool }

// All that one score did in the circle. `passed` has only overtakings of or by the circle's owner.
pub data Move {
  player: Text,
  level: Text,
  best: Best,
  passed: List<Passed> = [],
  took_lead_from: Standing? = none,
}

pub fn Move.is_comeback(self) -> Bool { @passed.any(it => it.is_comeback) }

// The recent overtakings between the circle's owner and one friend, on all levels.
pub data Duel { friend: Text, latest: Best, won: Int = 0, lost: Int = 0, comebacks: Int = 0 }

// It takes comebacks, since two players who each win on different levels aren't trading places.
fn Duel.is_rivalry(self) -> Bool { @comebacks >= 2 and @won > 0 and @lost > 0 }

pub type Story = move(Move) | rivalry(Duel)

// The score that made the story, or last added to it.
pub fn Story.latest(self) -> Best {
  match self {
    :move(move) => move.best
    :rivalry(duel) => duel.latest
  }
}

pub fn find(state: State, owner: Str, now: Moment) -> List<Story> {
  circle = Circle(state, owner)
  var finder = Finder { owner, since: now - lifetime }
  for level in circle.levels_improved(state, finder.since) {
    finder.add_level(level, circle.contenders(state, level))
  }

  rivalries = finder.duels.values().filter(duel => duel.is_rivalry()).sorted_by(duel => duel.friend)
  rivalries.map(duel => Story.rivalry(duel)) + finder.moves.values().map(move => Story.move(move))
}

type Finder {
  owner: Text,
  since: Moment,
  moves: Map<Int, Move> = Map(),   // by the score's number
  duels: Map<Text, Duel> = Map(),  // by friend
}

fn Finder.add_level(edit self, level: Str, contenders: [Contender]) {
  if contenders.first_where(it => it.player == @owner) is some(own) {
    for friend in contenders {
      if friend.player != @owner {
        @add_pair(level, friend.player, overtaking.between(own, friend))
      }
    }
  }

  if lead.latest_takeover(contenders) is some(takeover) { @add_takeover(level, takeover) }
}

fn Finder.add_takeover(edit self, level: Str, takeover: Takeover) {
  if takeover.best.at < @since { return }

  // A lead that the owner won or lost was an overtaking too, and is old news once that is.
  involves_owner = takeover.player == @owner or takeover.former.player == @owner
  if involves_owner and not @moves.has(takeover.best.number) { return }

  @move_of(takeover.player, level, takeover.best).took_lead_from = takeover.former
}

fn Finder.add_pair(edit self, level: Str, friend: Str, overtakings: [Overtaking]) {
  for index, event in overtakings {
    if event.best.at < @since { continue }

    is_comeback = index > 0 and overtakings[index - 1].player != event.player
    edit duel = @duels.get_or_insert(friend, Duel { friend, latest: event.best })
    if event.player == friend { duel.lost += 1 } else { duel.won += 1 }
    if is_comeback { duel.comebacks += 1 }
    if event.best.number > duel.latest.number { duel.latest = event.best }

    // Only the pair's latest overtaking on a level is still news.
    if index == overtakings.size - 1 {
      @move_of(event.player, level, event.best).passed
        .push(Passed { player: event.passed, points: event.passed_points, is_comeback })
    }
  }
}

fn Finder.move_of(edit self, player: Str, level: Str, best: Best) -> edit Move {
  @moves.get_or_insert(best.number, Move { player, level, best })
}
