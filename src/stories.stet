// Finds the stories in a circle's recent scores.
//
// No story is stored. Each is worked out from the personal bests when a feed is read, which is why
// a struck score leaves no trace.

part stories_spec, stories_proofs

import ./bests { standing }
import ./circle { Circle, Contender, are_stored, joined_at }
import ./friends
import ./lead { Takeover }
import ./overtaking { Overtaking, are_friends_at, overtakes }
import ./ranking { Standing }
import ./state { Best, ScoreKey, State }

// How long a story stays in a feed, and how far back a rivalry looks.
const lifetime = 24h * 14

// Someone who was overtaken, and their best at the time.
pub data Passed { player: Text, points: Int, is_comeback: Bool }

// All that one score did in the circle. `passed` has only overtakings of or by the circle's owner.
pub data Move {
  player: Text,
  level: Text,
  best: Best,
  passed: List<Passed> = [],
  took_lead_from: Standing? = none,
}

pub fn Move.is_comeback(self) -> Bool { @passed.any(it => it.is_comeback) }

// The recent overtakings between the circle's owner and one friend, on one level or on all.
pub data Duel { friend: Text, latest: Best, won: Int = 0, lost: Int = 0, comebacks: Int = 0 }

// It takes comebacks, since two players who each win on different levels aren't trading places.
fn Duel.is_rivalry(self) -> Bool { @comebacks >= 2 and @won > 0 and @lost > 0 }

pub type Story = move(Move) | rivalry(Duel)

// The score that made the story, or last added to it.
pub fn Story.latest(self) -> Best {
  match self {
    :move(move) => move.best
    :rivalry(duel) => duel.latest
  }
}

pub fn find(state: State, owner: Str, now: Moment) -> List<Story> {
  claim if state.is_valid() {
    every story in result {
      if story is :move(move) { move.is_true(state, owner) }
    }
  }

  (circle, since) = (Circle(state, owner), now - lifetime)
  news = circle.levels_improved(state, since).map(level => read_news(state, circle, level, since))
  rivalries = rivalries_in(circle, news.flat_map(it => it.duels))
  rivalries.map(duel => Story.rivalry(duel)) + news.flat_map(it => it.stories())
}

// What has happened lately on one level.
data News { moves: List<Move>, duels: List<Duel> }

fn News.stories(self) -> List<Story> { @moves.map(move => Story.move(move)) }

fn read_news(state: State, circle: Circle, level: Str, since: Moment) -> News {
  claim if state.is_valid() and circle.is_stored_in(state) {
    every move in result.moves { move.is_true(state, circle.owner) }
  }

  contenders = circle.contenders(state, level)
  news = news_on(level, contenders, circle.owner, since)
  prove if state.is_valid() and circle.is_stored_in(state) {
    every move in news.moves { move.is_true(state, circle.owner) }
  } by {
    news_are_true(state, circle.owner, level, contenders, since)
  }

  news
}

fn news_on(level: Str, contenders: [Contender], owner: Str, since: Moment) -> News {
  claim every move in result.moves {
    move.level == level
      and move.best.at >= since
      and (move.passed.size > 0 or move.took_lead_from is not none)
      and (if move.took_lead_from is some(former) {
        lead.latest_takeover(contenders) is some(it)
          and it.best.number == move.best.number
          and it.former == former
      })
      and (any mover in contenders { mover.player == move.player and mover.bests.has(move.best) })
      and every passed in move.passed {
        any contest in contests_of(owner, contenders, since) {
          contest.last_number == move.best.number and contest.last_passed == passed
        }
      }
  }

  contests = contests_of(owner, contenders, since)
  passed_by = contests.group_by(it => it.last_number)
  prove every number: Int {
    if passed_by.get(number) is some(group) {
      every it in group { contests.has(it) and it.last_number == number }
    }
  }

  board = Board { owner, level, since, passed_by, takeover: lead.latest_takeover(contenders) }

  moves = contenders.flat_map(it => board.moves_by(it))
  prove every move in moves { board.allows(move) }
  prove every move in moves {
    every passed in move.passed {
      any contest in contests {
        contest.last_number == move.best.number and contest.last_passed == passed
      }
    }
  }

  prove identical(contests, contests_of(owner, contenders, since))
  News { moves, duels: contests.map(it => it.duel) }
}

// How the owner and one friend have fared on one level. Only their last overtaking is still news.
data Contest { duel: Duel, last_number: Int, last_passed: Passed }

fn contests_of(owner: Str, contenders: [Contender], since: Moment) -> List<Contest> {
  claim every contest in result {
    any own in contenders {
      own.player == owner
        and any friend in contenders { friend.player != owner and contest.is_between(own, friend) }
    }
  }

  own = contenders.first_where(it => it.player == owner) else return []
  contenders.filter_map(friend => contest_between(own, friend, since))
}

fn contest_between(own: Contender, friend: Contender, since: Moment) -> Contest? {
  claim if result is some(contest) {
    friend.player != own.player and contest.is_between(own, friend)
  }

  claim if result is none and friend.player != own.player {
    none_since(own, friend, since) and none_since(friend, own, since)
  }

  if friend.player == own.player { return none }

  events = overtaking.between(own, friend)
  duel = try duel_with(friend.player, events, since)
  last = try events.last()
  last_passed = Passed {
    player: last.passed,
    points: last.passed_points,
    is_comeback: is_comeback(events, events.size - 1),
  }

  Contest { duel, last_number: last.best.number, last_passed }
}

fn is_comeback(events: [Overtaking], index: Size) -> Bool {
  index > 0 and events[index - 1].player != events[index].player
}

// Returns none if no overtaking is recent.
fn duel_with(friend: Str, events: [Overtaking], since: Moment) -> Duel? {
  latest = try events.last_where(it => it.best.at >= since)
  comebacks =
    List.filled_by(events.size, i => events[i].best.at >= since and is_comeback(events, i))
  Duel {
    friend,
    latest: latest.best,
    won: events.count(it => it.best.at >= since and it.player != friend),
    lost: events.count(it => it.best.at >= since and it.player == friend),
    comebacks: comebacks.count(it => it),
  }
}

// All that decides whether a score on one level is a story.
data Board {
  owner: Text,
  level: Text,
  since: Moment,
  passed_by: Map<Int, List<Contest>>,  // by `last_number`
  takeover: Takeover?,
}

fn Board.moves_by(self, mover: Contender) -> List<Move> {
  claim every move in result {
    move.player == mover.player and mover.bests.has(move.best) and @allows(move)
  }

  mover.bests.filter_map(best => @move_with(mover.player, best))
}

fn Board.move_with(self, player: Str, best: Best) -> Move? {
  claim if result is some(move) {
    move.player == player and move.best == best and @allows(move)
  }

  if best.at < @since { return none }

  passed = match @passed_by.get(best.number) {
    some(contests) => contests.map(it => it.last_passed)
    none => List<Passed>()
  }

  took_lead_from = if @takeover is some(it) and it.best.number == best.number {
    it.former
  } else {
    none
  }

  if passed.is_empty() {
    // A lead that the owner won or lost was an overtaking too, and is old news once that is.
    former = try took_lead_from
    if player == @owner or former.player == @owner { return none }
  }

  Move { player, level: @level, best, passed, took_lead_from }
}

// `duels` has one for each friend and level.
fn rivalries_in(circle: Circle, duels: [Duel]) -> List<Duel> {
  by_friend = duels.group_by(it => it.friend)
  circle.members.filter_map(member => rivalry_over(try by_friend.get(member.player)))
}

// Adds up one friend's duels, and returns none unless that makes a rivalry.
fn rivalry_over(duels: [Duel]) -> Duel? {
  last = try duels.max_by(it => it.latest.number)
  total = Duel {
    ..last,
    won: duels.sum(it => it.won),
    lost: duels.sum(it => it.lost),
    comebacks: duels.sum(it => it.comebacks),
  }

  if total.is_rivalry() { total } else { none }
}
