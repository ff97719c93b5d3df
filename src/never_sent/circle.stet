// A circle is the same without a score that it can't see, but for the numbers.

part of circle

import ../alike { are_alike, both_or_neither }
import ../never_sent { is_without, same_best, same_bests, shifted }

// Whether the score that's gone has been struck, or is from outside the owner's circle.
pub spec fn is_hidden_from(owner: Text, real: State, honest: State, gone: Int) -> Bool {
  is_without(real, honest, gone) and every key: ScoreKey {
    if key.2 == gone {
      bests.standing(real, key) is none or joined_at(real, owner, key.0) is none
    }
  }
}

pub spec fn same_member(real: Member, honest: Member, gone: Int) -> Bool {
  honest.player == real.player and honest.first_number == shifted(real.first_number, gone)
}

pub spec fn same_circle(real: Circle, honest: Circle, gone: Int) -> Bool {
  real.owner == honest.owner
    and are_alike(real.members, honest.members, (a, b) => same_member(a, b, gone))
}

pub spec fn same_contender(real: Contender, honest: Contender, gone: Int) -> Bool {
  honest.player == real.player
    and honest.first_number == shifted(real.first_number, gone)
    and are_alike(real.bests, honest.bests, (a, b) => same_best(a, b, gone))
}

pub spec fn same_contenders(real: [Contender], honest: [Contender], gone: Int) -> Bool {
  are_alike(real, honest, (a, b) => same_contender(a, b, gone))
}

// Whether these are one player's circles on the two servers, and can't see the score that's gone.
pub spec fn are_blind(one: Circle, other: Circle, real: State, honest: State, gone: Int) -> Bool {
  one.owner == other.owner
    and one.is_stored_in(real)
    and other.is_stored_in(honest)
    and is_hidden_from(one.owner, real, honest, gone)
}

pub proof fn circles_agree(one: Circle, other: Circle, real: State, honest: State, gone: Int) {
  require are_blind(one, other, real, honest, gone)
  claim same_circle(one, other, gone)

  (xs, ys) = (one.members[1..], other.members[1..])

  alike.when_sorted(xs, ys, (a, b) => a.player < b.player, (a, b) => same_member(a, b, gone))
}

proof fn improvements_agree(
  real: State,
  honest: State,
  gone: Int,
  player: Text,
  level: Text,
  since: Moment,
) {
  require is_without(real, honest, gone), bests.standing(real, (player, level, gone)) is none
  claim has_improved(real, player, level, since) == has_improved(honest, player, level, since)

  never_sent.bests_are_renumbered(real, honest, gone, player, level)
}

pub proof fn levels_agree(
  one: Circle,
  other: Circle,
  real: State,
  honest: State,
  gone: Int,
  since: Moment,
) {
  require are_blind(one, other, real, honest, gone)
  claim one.levels_improved(real, since) == other.levels_improved(honest, since)

  circles_agree(one, other, real, honest, gone)
  prove every member in one.members {
    every level: Text {
      has_improved(real, member.player, level, since)
        == has_improved(honest, member.player, level, since)
    }
  } by {
    improvements_agree(real, honest, gone, member.player, level, since)
  }

  same_members_sorted(
    one.levels_improved(real, since),
    other.levels_improved(honest, since),
    (a, b) => a < b,
  )
}

proof fn one_contender_agrees(
  one: Contender,
  other: Contender,
  real: State,
  honest: State,
  gone: Int,
  level: Text,
) {
  require is_without(real, honest, gone), bests.standing(real, (one.player, level, gone)) is none
  require one.player == other.player
  require one.has_stored_bests(real, level), other.has_stored_bests(honest, level)
  claim are_alike(one.bests, other.bests, (a, b) => same_best(a, b, gone))

  never_sent.bests_are_renumbered(real, honest, gone, one.player, level)
  alike.when_sorted(
    one.bests,
    other.bests,
    (a, b) => a.number < b.number,
    (a, b) => same_best(a, b, gone),
  )
}

pub proof fn contenders_agree(
  xs: [Contender],
  ys: [Contender],
  owner: Text,
  real: State,
  honest: State,
  gone: Int,
  level: Text,
) {
  require is_hidden_from(owner, real, honest, gone)
  require are_stored(xs, real, owner, level), are_stored(ys, honest, owner, level)
  require are_in_order(xs, owner), are_in_order(ys, owner)
  claim same_contenders(xs, ys, gone)

  prove every x in xs {
    any y in ys { x.player == y.player }
  } by {
    // Their first best has its like on the other server, so they're a contender there too.
    never_sent.bests_are_renumbered(real, honest, gone, x.player, level)
    prove best_at(honest, (x.player, level, shifted(x.bests[0].number, gone))) is not none
  }

  prove every y in ys {
    any x in xs { x.player == y.player }
  } by {
    never_sent.bests_are_renumbered(real, honest, gone, y.player, level)
    prove best_at(honest, (y.player, level, y.bests[0].number)) is not none
  }

  alike.when_sorted(
    xs,
    ys,
    (a, b) => comes_before(a.player, b.player, owner),
    (a, b) => a.player == b.player,
  )
  prove every i in 0..xs.size { same_contender(xs[i], ys[i], gone) } by {
    one_contender_agrees(xs[i], ys[i], real, honest, gone, level)
  }
}

pub proof fn bests_before_agree(
  real: Contender,
  honest: Contender,
  number: Int,
  honest_number: Int,
  gone: Int,
) {
  require same_contender(real, honest, gone), honest_number == shifted(number, gone)
  claim both_or_neither(
    real.best_before(number),
    honest.best_before(honest_number),
    (a, b) => same_best(a, b, gone),
  )
}

pub proof fn firsts_above_agree(real: Contender, honest: Contender, points: Int, gone: Int) {
  require same_contender(real, honest, gone)
  claim both_or_neither(
    real.first_above(points),
    honest.first_above(points),
    (a, b) => same_best(a, b, gone),
  )
}
