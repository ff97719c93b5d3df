// Follows an overtaking from the scores to the contenders' bests, and from those to a story.

part of news

spec fn is_overtaking(mover: Contender, best: Best, other: Contender) -> Bool {
  are_friends_at(best, mover, other)
    and any mark in other.bests { overtakes(mover, best, other, mark.points) }
}

spec fn none_since(mover: Contender, other: Contender, since: Moment) -> Bool {
  every best in mover.bests {
    if is_overtaking(mover, best, other) { best.at < since }
  }
}

spec fn none_after(mover: Contender, other: Contender, number: Int) -> Bool {
  every best in mover.bests {
    if is_overtaking(mover, best, other) { best.number <= number }
  }
}

spec fn Contest.ended_with(self, mover: Contender, other: Contender) -> Bool {
  @last_passed.player == other.player and any best in mover.bests {
    best.number == @last_number
      and are_friends_at(best, mover, other)
      and overtakes(mover, best, other, @last_passed.points)
  }
}

spec fn Contest.is_between(self, own: Contender, friend: Contender) -> Bool {
  (@ended_with(own, friend) or @ended_with(friend, own))
    and none_after(own, friend, @last_number)
    and none_after(friend, own, @last_number)
}

// Whether each contest is the owner's with a friend, and every recent overtaking of theirs has one.
spec fn are_contests(
  contests: [Contest],
  owner: Text,
  contenders: [Contender],
  since: Moment,
) -> Bool {
  (every contest in contests {
    any own in contenders {
      own.player == owner
        and any friend in contenders { friend.player != owner and contest.is_between(own, friend) }
    }
  })
    and every own in contenders {
      every friend in contenders {
        if own.player == owner and friend.player != owner {
          (none_since(own, friend, since) and none_since(friend, own, since))
            or any contest in contests { contest.is_between(own, friend) }
        }
      }
    }
}

// The bests show just the overtakings that the scores do.
proof fn bests_show_overtakings(
  state: State,
  level: Text,
  mover: Contender,
  best: Best,
  other: Contender,
  points: Int,
) {
  require bests.are_right(state),
    mover.has_stored_bests(state, level),
    other.has_stored_bests(state, level)
  require mover.bests.has(best)
  claim overtakes(mover, best, other, points)
    == overtook(state, (mover.player, level, best.number), other.player, points)

  mover.bests_are_scores(state, level)
  other.bests_are_scores(state, level)
}

proof fn no_later_score_overtook(
  state: State,
  level: Text,
  mover: Contender,
  other: Contender,
  number: Int,
) {
  require bests.are_right(state),
    mover.has_stored_bests(state, level),
    other.has_stored_bests(state, level)
  require none_after(mover, other, number), number >= max(mover.first_number, other.first_number)
  claim every later: Int {
    every mark: Int {
      if later > number {
        not overtook(state, (mover.player, level, later), other.player, mark)
      }
    }
  } by {
    if overtook(state, (mover.player, level, later), other.player, mark) {
      // It would be one of the mover's bests, and none of the later ones overtakes.
      overtaking_is_a_best(state, (mover.player, level, later), other.player, mark)
      if best_at(state, (mover.player, level, later)) is some(best) {
        bests_show_overtakings(state, level, mover, best, other, mark)
      }
    }
  }
}

proof fn contest_is_true(
  state: State,
  owner: Text,
  level: Text,
  own: Contender,
  friend: Contender,
  contest: Contest,
) {
  require bests.are_right(state),
    own.has_stored_bests(state, level),
    friend.has_stored_bests(state, level)
  require own.player == owner,
    friend.player != owner,
    joined_at(state, owner, friend.player) == friend.first_number
  require contest.is_between(own, friend)
  claim contest.is_true(state, owner, level)

  no_later_score_overtook(state, level, own, friend, contest.last_number)
  no_later_score_overtook(state, level, friend, own, contest.last_number)
  prove every best in own.bests {
    if overtakes(own, best, friend, contest.last_passed.points) {
      overtook(state, (own.player, level, best.number), friend.player, contest.last_passed.points)
    }
  } by {
    bests_show_overtakings(state, level, own, best, friend, contest.last_passed.points)
  }

  prove every best in friend.bests {
    if overtakes(friend, best, own, contest.last_passed.points) {
      overtook(state, (friend.player, level, best.number), own.player, contest.last_passed.points)
    }
  } by {
    bests_show_overtakings(state, level, friend, best, own, contest.last_passed.points)
  }
}

spec fn Contest.is_true(self, state: State, owner: Text, level: Text) -> Bool {
  any player: Text {
    concerns(state, owner, (player, level, @last_number), @last_passed.player)
      and overtook(state, (player, level, @last_number), @last_passed.player, @last_passed.points)
      and is_last_overtaking(state, (player, level, @last_number), @last_passed.player)
  }
}

proof fn takeover_is_true(
  state: State,
  owner: Text,
  level: Text,
  contenders: [Contender],
  takeover: Takeover,
) {
  require bests.are_right(state),
    are_stored(contenders, state, owner, level),
    takeover.is_true(contenders)
  claim took_lead(
    state,
    owner,
    (takeover.player, level, takeover.best.number),
    takeover.former.player,
    takeover.former.best.points,
  )

  (number, points) = (takeover.best.number, takeover.former.best.points)
  prove every it in contenders {
    if it.first_number <= number { had_at_most(state, it.player, level, number, points) }
  }
}

proof fn contests_are_true(
  state: State,
  owner: Text,
  level: Text,
  contenders: [Contender],
  since: Moment,
  contests: [Contest],
) {
  require bests.are_right(state),
    are_stored(contenders, state, owner, level),
    are_contests(contests, owner, contenders, since)
  claim every contest in contests { contest.is_true(state, owner, level) }

  prove every contest in contests {
    every own in contenders {
      every friend in contenders {
        if own.player == owner and friend.player != owner and contest.is_between(own, friend) {
          contest.is_true(state, owner, level)
        }
      }
    }
  } by {
    contest_is_true(state, owner, level, own, friend, contest)
  }
}

pub proof fn overtaking_is_a_best(state: State, key: ScoreKey, other: Text, points: Int) {
  require bests.are_right(state), overtook(state, key, other, points)
  claim best_at(state, key) is some(best)
    and best.number == key.2
    and standing(state, key)?.at == best.at
  claim any number: Int { best_at(state, (other, key.1, number)) is not none }
}

spec fn Contest.tells(self, key: ScoreKey, other: Text, points: Int) -> Bool {
  @last_number == key.2 and @last_passed.player == other and @last_passed.points == points
}

proof fn contest_tells_news(
  state: State,
  owner: Text,
  mover: Contender,
  other: Contender,
  best: Best,
  level: Text,
  points: Int,
  since: Moment,
  contest: Contest,
) {
  require bests.are_right(state),
    mover.has_stored_bests(state, level),
    other.has_stored_bests(state, level)
  require mover.bests.has(best), is_overtaking(mover, best, other), mover.player != other.player
  require is_news(state, owner, (mover.player, level, best.number), other.player, points, since)
  require contest.is_between(mover, other) or contest.is_between(other, mover)
  claim contest.tells((mover.player, level, best.number), other.player, points)

  mark = contest.last_passed.points
  prove every it in mover.bests {
    if overtakes(mover, it, other, mark) {
      overtook(state, (mover.player, level, it.number), other.player, mark)
    }
  } by {
    bests_show_overtakings(state, level, mover, it, other, mark)
  }

  prove every it in other.bests {
    if overtakes(other, it, mover, mark) {
      overtook(state, (other.player, level, it.number), mover.player, mark)
    }
  } by {
    bests_show_overtakings(state, level, other, it, mover, mark)
  }

  prove contest.last_number == best.number
  prove not contest.ended_with(other, mover)
}

proof fn a_contest_tells_news(
  state: State,
  owner: Text,
  contenders: [Contender],
  since: Moment,
  contests: [Contest],
  key: ScoreKey,
  other: Text,
  points: Int,
) {
  require state.is_valid(),
    are_stored(contenders, state, owner, key.1),
    are_contests(contests, owner, contenders, since)
  require is_news(state, owner, key, other, points, since)
  claim any contest in contests { contest.tells(key, other, points) }
  claim any mover in contenders {
    mover.player == key.0 and any best in mover.bests { best.number == key.2 and best.at >= since }
  }

  overtaking_is_a_best(state, key, other, points)
  mover = contenders.first_where(it => it.player == key.0) else return
  beaten = contenders.first_where(it => it.player == other) else return
  best = best_at(state, key) else return
  bests_show_overtakings(state, key.1, mover, best, beaten, points)
  prove is_overtaking(mover, best, beaten)
  prove not none_since(mover, beaten, since)
  prove any contest in contests {
    contest.is_between(mover, beaten) or contest.is_between(beaten, mover)
  }

  prove every contest in contests {
    if contest.is_between(mover, beaten) or contest.is_between(beaten, mover) {
      contest.tells(key, other, points)
    }
  } by {
    contest_tells_news(state, owner, mover, beaten, best, key.1, points, since, contest)
  }
}

spec fn Board.groups(self, contests: [Contest]) -> Bool {
  every number: Int {
    group = contests.filter(it => it.last_number == number)
    match @passed_by.get(number) {
      some(found) => found == group and group.size > 0
      none => group.size == 0
    }
  }
}

// Whether the move is one of this player's recent bests, and says only what the board does.
spec fn Board.allows(self, move: Move, mover: Contender) -> Bool {
  move.player == mover.player
    and move.level == @level
    and mover.bests.has(move.best)
    and move.best.at >= @since
    and (move.passed.size > 0 or move.took_lead_from is not none)
    and (every passed in move.passed {
      @passed_by.get(move.best.number) is some(group)
        and any it in group { it.last_passed == passed }
    })
    and if move.took_lead_from is some(former) {
      @takeover is some(it) and it.best.number == move.best.number and it.former == former
    }
}

spec fn Board.has_moves_of(self, mover: Contender, moves: [Move]) -> Bool {
  every best in mover.bests {
    if best.at >= @since and @passed_by.get(best.number) is some(group) {
      every it in group {
        any move in moves {
          move.player == mover.player
            and move.level == @level
            and move.best == best
            and move.passed.has(it.last_passed)
        }
      }
    }
  }
}

spec fn Board.gives(self, moves: [Move], contenders: [Contender]) -> Bool {
  (every move in moves {
    any mover in contenders { @allows(move, mover) }
  }) and every mover in contenders { @has_moves_of(mover, moves) }
}

pub spec fn News.is_right(self, state: State, owner: Text, level: Text, since: Moment) -> Bool {
  (every move in @moves { move.is_true(state, owner) and move.best.at >= since })
    and every key: ScoreKey {
      every other: Text {
        every points: Int {
          if key.1 == level and is_news(state, owner, key, other, points, since) {
            any move in @moves { move.tells(key, other, points) }
          }
        }
      }
    }
}

proof fn a_move_tells_contest(
  board: Board,
  moves: [Move],
  contenders: [Contender],
  contest: Contest,
  key: ScoreKey,
) {
  require every mover in contenders { board.has_moves_of(mover, moves) }
  require key.1 == board.level, board.passed_by.get(key.2) is some(group) and group.has(contest)
  require any mover in contenders {
    mover.player == key.0
      and any best in mover.bests { best.number == key.2 and best.at >= board.since }
  }

  claim any move in moves {
    (move.player, move.level, move.best.number) == key and move.passed.has(contest.last_passed)
  }
}

proof fn news_is_right(state: State, contenders: [Contender], board: Board, news: News) {
  require state.is_valid(), are_stored(contenders, state, board.owner, board.level)
  require are_contests(news.contests, board.owner, contenders, board.since)
  require if board.takeover is some(takeover) { takeover.is_true(contenders) }
  require board.groups(news.contests), board.gives(news.moves, contenders)
  claim news.is_right(state, board.owner, board.level, board.since)

  Board { owner, level, since, .. } = board
  contests_are_true(state, owner, level, contenders, since, news.contests)
  if board.takeover is some(takeover) {
    takeover_is_true(state, owner, level, contenders, takeover)
  }

  prove every number: Int {
    if board.passed_by.get(number) is some(group) {
      every it in group { news.contests.has(it) and it.last_number == number }
    }
  }

  prove every move in news.moves { move.is_true(state, owner) }
  prove every key: ScoreKey {
    every other: Text {
      every points: Int {
        if key.1 == level and is_news(state, owner, key, other, points, since) {
          any move in news.moves { move.tells(key, other, points) }
        }
      }
    }
  } by {
    a_contest_tells_news(state, owner, contenders, since, news.contests, key, other, points)
    if news.contests.first_where(it => it.tells(key, other, points)) is some(contest) {
      a_move_tells_contest(board, news.moves, contenders, contest, key)
    }
  }
}

pub proof fn a_move_is_an_improvement(move: Move, state: State, circle: Circle) {
  require state.is_valid(), circle.is_stored_in(state), move.is_true(state, circle.owner)
  claim any member in circle.members {
    has_improved(state, member.player, move.level, move.best.at)
  }

  // It overtook either a player whom it passed or the former leader.
  key = (move.player, move.level, move.best.number)
  if move.passed.first() is some(it) {
    overtaking_is_a_best(state, key, it.player, it.points)
  } else if move.took_lead_from is some(it) {
    overtaking_is_a_best(state, key, it.player, it.best.points)
  }
}

pub proof fn seats_make_no_difference(
  state: State,
  circle: Circle,
  seats: [Int],
  level: Text,
  since: Moment,
) {
  require state.is_valid(),
    circle.is_stored_in(state),
    are_seats(seats, circle.members, state, level)
  require read(state, circle, seats, level, since) returns _,
    on_level(state, circle, level, since) returns _
  claim read(state, circle, seats, level, since).moves
    == on_level(state, circle, level, since).moves

  all = List.filled_by(circle.members.size, seat => seat)
  xs = circle.contenders_among(seats, state, level)
  ys = circle.contenders_among(all, state, level)
  contenders_are_unique(xs, ys, state, circle.owner, level)
}

proof fn distinct_pieces<T: Exact, U: Exact, K: Exact>(
  xs: [T],
  f: fn(T) -> List<U>,
  key: fn(U) -> K,
) {
  require every x in xs { f(x).all_distinct(key) }
  require every j in 0..xs.size {
    every i in 0..j {
      every a in f(xs[i]) {
        every b in f(xs[j]) { key(a) != key(b) }
      }
    }
  }

  claim xs.flat_map(f).all_distinct(key)
  decreases xs.size

  if xs.size > 0 {
    n = xs.size - 1
    distinct_pieces(xs[..n], f, key)
    prove every a in xs[..n].flat_map(f) {
      any i in 0..n {
        any b in f(xs[i]) { identical(a, b) }
      }
    }
  }
}

pub spec fn are_on_level(moves: [Move], level: Text) -> Bool {
  moves.all_distinct(it => (it.player, it.best.number))
    and every move in moves { move.level == level }
}
