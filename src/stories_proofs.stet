// Follows an overtaking from the scores to the contenders' bests, and from those to a story.

part of stories

spec fn is_overtaking(mover: Contender, best: Best, other: Contender) -> Bool {
  are_friends_at(best, mover, other)
    and any mark in other.bests { overtakes(mover, best, other, mark.points) }
}

spec fn none_since(mover: Contender, other: Contender, since: Moment) -> Bool {
  every best in mover.bests {
    if is_overtaking(mover, best, other) { best.at < since }
  }
}

spec fn none_after(mover: Contender, other: Contender, number: Int) -> Bool {
  every best in mover.bests {
    if is_overtaking(mover, best, other) { best.number <= number }
  }
}

spec fn Contest.ended_with(self, mover: Contender, other: Contender) -> Bool {
  @last_passed.player == other.player and any best in mover.bests {
    best.number == @last_number
      and are_friends_at(best, mover, other)
      and overtakes(mover, best, other, @last_passed.points)
  }
}

spec fn Contest.is_between(self, own: Contender, friend: Contender) -> Bool {
  (@ended_with(own, friend) or @ended_with(friend, own))
    and none_after(own, friend, @last_number)
    and none_after(friend, own, @last_number)
}

proof fn bests_are_scores(state: State, level: Text, contender: Contender) {
  require bests.are_right(state), contender.has_stored_bests(state, level)
  claim every best in contender.bests {
    standing(state, (contender.player, level, best.number)) is some(score)
      and score.points == best.points
      and score.at == best.at
  }

  claim every number: Int {
    if standing(state, (contender.player, level, number)) is some(score) {
      any best in contender.bests { best.number <= number and best.points >= score.points }
    }
  }
}

// The bests show just the overtakings that the scores do.
proof fn bests_show_overtakings(
  state: State,
  level: Text,
  mover: Contender,
  best: Best,
  other: Contender,
  points: Int,
) {
  require bests.are_right(state),
    mover.has_stored_bests(state, level),
    other.has_stored_bests(state, level)
  require mover.bests.has(best)
  claim overtakes(mover, best, other, points)
    == overtook(state, (mover.player, level, best.number), other.player, points)

  bests_are_scores(state, level, mover)
  bests_are_scores(state, level, other)
}

proof fn contest_is_true(
  state: State,
  owner: Text,
  level: Text,
  own: Contender,
  friend: Contender,
  contest: Contest,
) {
  require bests.are_right(state),
    own.has_stored_bests(state, level),
    friend.has_stored_bests(state, level)
  require own.player == owner,
    friend.player != owner,
    joined_at(state, owner, friend.player) == friend.first_number
  require contest.is_between(own, friend)
  claim contest.is_true(state, owner, level)

  prove every best in own.bests {
    if overtakes(own, best, friend, contest.last_passed.points) {
      overtook(state, (own.player, level, best.number), friend.player, contest.last_passed.points)
    }
  } by {
    bests_show_overtakings(state, level, own, best, friend, contest.last_passed.points)
  }

  prove every best in friend.bests {
    if overtakes(friend, best, own, contest.last_passed.points) {
      overtook(state, (friend.player, level, best.number), own.player, contest.last_passed.points)
    }
  } by {
    bests_show_overtakings(state, level, friend, best, own, contest.last_passed.points)
  }
}

spec fn Contest.is_true(self, state: State, owner: Text, level: Text) -> Bool {
  any player: Text {
    concerns(state, owner, (player, level, @last_number), @last_passed.player)
      and overtook(state, (player, level, @last_number), @last_passed.player, @last_passed.points)
  }
}

proof fn takeover_is_true(
  state: State,
  owner: Text,
  level: Text,
  contenders: [Contender],
  takeover: Takeover,
) {
  require bests.are_right(state),
    are_stored(contenders, state, owner, level),
    takeover.is_true(contenders)
  claim took_lead(
    state,
    owner,
    (takeover.player, level, takeover.best.number),
    takeover.former.player,
    takeover.former.best.points,
  )

  (number, points) = (takeover.best.number, takeover.former.best.points)
  prove every it in contenders {
    if it.first_number <= number { had_at_most(state, it.player, level, number, points) }
  } by {
    bests_are_scores(state, level, it)
  }

  prove every player: Text {
    if is_in_circle_at(state, owner, player, number) {
      had_at_most(state, player, level, number, points)
    }
  } by {
    prove every earlier: Int {
      if standing(state, (player, level, earlier)) is not none {
        any it in contenders { it.player == player }
      }
    }
  }
}

proof fn news_are_true(
  state: State,
  owner: Text,
  level: Text,
  contenders: [Contender],
  since: Moment,
) {
  require bests.are_right(state), are_stored(contenders, state, owner, level)
  claim if news_on(level, contenders, owner, since) returns news {
    every move in news.moves { move.is_true(state, owner) and move.best.at >= since }
  }

  if lead.latest_takeover(contenders) returns some(takeover) {
    takeover_is_true(state, owner, level, contenders, takeover)
  }

  if contests_of(owner, contenders, since) returns contests {
    prove every contest in contests { contest.is_true(state, owner, level) } by {
      prove every own in contenders {
        every friend in contenders {
          if own.player == owner and friend.player != owner and contest.is_between(own, friend) {
            contest.is_true(state, owner, level)
          }
        }
      } by {
        contest_is_true(state, owner, level, own, friend, contest)
      }
    }
  }
}

spec fn Board.allows(self, move: Move) -> Bool {
  (move.passed.size > 0 or move.took_lead_from is not none)
    and (if move.took_lead_from is some(former) {
      @takeover is some(it) and it.best.number == move.best.number and it.former == former
    })
    and move.level == @level
    and move.best.at >= @since
    and every passed in move.passed {
      @passed_by.get(move.best.number) is some(group)
        and any contest in group { contest.last_passed == passed }
    }
}
