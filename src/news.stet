// Works out what has happened lately on one level, from a circle's bests there.

part news_proofs, never_sent/news

import ./bests { best_at, has_improved, standing }
import ./circle { Circle, Contender, are_seats, are_stored, contenders_are_unique, joined_at }
import ./lead { Takeover }
import ./overtaking { Passed, are_friends_at, overtakes }
import ./rivalries { Duel }
import ./state { Best, ScoreKey, State }
import ./stories {
  Move, Story, concerns, had_at_most, is_last_overtaking, is_news, overtook, took_lead,
}

pub data News { moves: List<Move>, contests: List<Contest> }

pub fn News.stories(self) -> List<Story> { @moves.map(move => Story.move(move)) }

pub fn News.duels(self) -> List<Duel> { @contests.map(it => it.duel) }

// Like `read`, but asks every member of the circle whether they've played the level.
pub fn on_level(state: State, circle: Circle, level: Str, since: Moment) -> News {
  read(state, circle, List.filled_by(circle.members.size, seat => seat), level, since)
}

pub fn read(state: State, circle: Circle, seats: [Int], level: Str, since: Moment) -> News {
  spec is_sound = state.is_valid()
    and circle.is_stored_in(state)
    and are_seats(seats, circle.members, state, level)
  claim if is_sound {
    result.is_right(state, circle.owner, level, since) and are_on_level(result.moves, level)
  }

  contenders = circle.contenders_among(seats, state, level)
  contests = contests_of(circle.owner, contenders, since)
  board = Board(circle.owner, level, since, contests, lead.latest_takeover(contenders))
  news = News { moves: board.moves(contenders), contests }
  prove if is_sound { news.is_right(state, circle.owner, level, since) } by {
    news_is_right(state, contenders, board, news)
  }

  news
}

// How the owner and one friend have fared on one level. Only their last overtaking is still news.
pub data Contest { duel: Duel, last_number: Int, last_passed: Passed }

fn contests_of(owner: Str, contenders: [Contender], since: Moment) -> List<Contest> {
  claim if contenders.all_distinct(it => it.player) {
    are_contests(result, owner, contenders, since)
  }

  claim if contenders.first_where(it => it.player == owner) is some(own) {
    every friend in contenders { contest_between(own, friend, since) returns _ }
  }

  own = contenders.first_where(it => it.player == owner) else return []
  contenders.filter_map(friend => contest_between(own, friend, since))
}

fn contest_between(own: Contender, friend: Contender, since: Moment) -> Contest? {
  claim if result is some(contest) {
    friend.player != own.player and contest.is_between(own, friend)
  }

  claim if result is none and friend.player != own.player {
    none_since(own, friend, since) and none_since(friend, own, since)
  }

  if friend.player == own.player { return none }

  events = overtaking.between(own, friend)
  duel = try rivalries.duel_with(friend.player, events, since)
  last = try events.last()
  Contest { duel, last_number: last.best.number, last_passed: overtaking.last_passed(events) }
}

// All that decides whether a score on one level is a story.
data Board {
  owner: Text,
  level: Text,
  since: Moment,
  passed_by: Map<Int, List<Contest>>,  // by `last_number`
  takeover: Takeover?,
}

fn Board.new(
  owner: Str,
  level: Str,
  since: Moment,
  contests: [Contest],
  takeover: Takeover?,
) -> Board {
  claim result.owner == owner and result.level == level and result.since == since
  claim result.takeover == takeover and result.groups(contests)

  Board { owner, level, since, passed_by: contests.group_by(it => it.last_number), takeover }
}

fn Board.moves(self, contenders: [Contender]) -> List<Move> {
  claim @gives(result, contenders)
  claim if contenders.all_distinct(it => it.player) { are_on_level(result, @level) } by {
    distinct_pieces(contenders, it => @moves_by(it), it => (it.player, it.best.number))
  }

  contenders.flat_map(it => @moves_by(it))
}

fn Board.moves_by(self, mover: Contender) -> List<Move> {
  claim every move in result { @allows(move, mover) }
  claim @has_moves_of(mover, result) and result.all_distinct(it => it.best.number)

  prove every j in 0..mover.bests.size {
    every i in 0..j { mover.bests[i].number < mover.bests[j].number }
  }

  mover.bests.filter_map(best => @move_with(mover.player, best))
}

fn Board.move_with(self, player: Str, best: Best) -> Move? {
  if best.at < @since { return none }

  passed = match @passed_by.get(best.number) {
    some(contests) => contests.map(it => it.last_passed)
    none => List<Passed>()
  }

  took_lead_from = if @takeover is some(it) and it.best.number == best.number {
    it.former
  } else {
    none
  }

  if passed.is_empty() {
    // A lead that the owner won or lost was an overtaking too, and is old news once that is.
    former = try took_lead_from
    if player == @owner or former.player == @owner { return none }
  }

  Move { player, level: @level, best, passed, took_lead_from }
}
