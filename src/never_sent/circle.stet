// A circle is the same without a score that it can't see, but for the numbers.

part of circle

import ../alike { are_alike, both_or_neither }
import ../never_sent { is_without, same_best, same_bests, shifted }

// Whether the score that's gone has been struck, or is from outside the owner's circle.
pub spec fn is_hidden_from(owner: Text, real: State, honest: State, gone: Int) -> Bool {
  is_without(real, honest, gone) and every key: ScoreKey {
    if key.2 == gone {
      bests.standing(real, key) is none or joined_at(real, owner, key.0) is none
    }
  }
}

pub spec fn same_member(real: Member, honest: Member, gone: Int) -> Bool {
  honest.player == real.player and honest.first_number == shifted(real.first_number, gone)
}

pub spec fn same_circle(real: Circle, honest: Circle, gone: Int) -> Bool {
  real.owner == honest.owner
    and are_alike(real.members, honest.members, (a, b) => same_member(a, b, gone))
}

pub spec fn same_contender(real: Contender, honest: Contender, gone: Int) -> Bool {
  honest.player == real.player
    and honest.first_number == shifted(real.first_number, gone)
    and are_alike(real.bests, honest.bests, (a, b) => same_best(a, b, gone))
}

pub spec fn same_contenders(real: [Contender], honest: [Contender], gone: Int) -> Bool {
  are_alike(real, honest, (a, b) => same_contender(a, b, gone))
}

// Whether these are one player's circles on the two servers, and can't see the score that's gone.
pub spec fn are_blind(one: Circle, other: Circle, real: State, honest: State, gone: Int) -> Bool {
  one.owner == other.owner
    and one.is_stored_in(real)
    and other.is_stored_in(honest)
    and is_hidden_from(one.owner, real, honest, gone)
}

pub proof fn circles_agree(one: Circle, other: Circle, real: State, honest: State, gone: Int) {
  require are_blind(one, other, real, honest, gone)
  claim same_circle(one, other, gone)

  (xs, ys) = (one.members[1..], other.members[1..])

  alike.when_sorted(xs, ys, (a, b) => a.player < b.player, (a, b) => same_member(a, b, gone))
}

proof fn improvements_agree(
  real: State,
  honest: State,
  gone: Int,
  player: Text,
  level: Text,
  since: Moment,
) {
  require is_without(real, honest, gone), bests.standing(real, (player, level, gone)) is none
  claim has_improved(real, player, level, since) == has_improved(honest, player, level, since)

  never_sent.bests_are_renumbered(real, honest, gone, player, level)
}

pub proof fn levels_agree(
  one: Circle,
  other: Circle,
  real: State,
  honest: State,
  gone: Int,
  since: Moment,
) {
  require are_blind(one, other, real, honest, gone)
  claim one.levels_improved(real, since) == other.levels_improved(honest, since)

  circles_agree(one, other, real, honest, gone)
  prove every member in one.members {
    every level: Text {
      has_improved(real, member.player, level, since)
        == has_improved(honest, member.player, level, since)
    }
  } by {
    improvements_agree(real, honest, gone, member.player, level, since)
  }

  same_members_sorted(
    one.levels_improved(real, since),
    other.levels_improved(honest, since),
    (a, b) => a < b,
  )
}

proof fn one_contender_agrees(
  one: Member,
  other: Member,
  real: State,
  honest: State,
  gone: Int,
  level: Text,
) {
  require is_without(real, honest, gone),
    same_member(one, other, gone),
    bests.standing(real, (one.player, level, gone)) is none
  require one.on_level(real, level) returns _, other.on_level(honest, level) returns _
  claim both_or_neither(
    one.on_level(real, level),
    other.on_level(honest, level),
    (a, b) => same_contender(a, b, gone),
  )

  never_sent.bests_are_renumbered(real, honest, gone, one.player, level)
  if one.on_level(real, level) returns some(x) and other.on_level(honest, level) returns some(y) {
    alike.when_sorted(
      x.bests,
      y.bests,
      (a, b) => a.number < b.number,
      (a, b) => same_best(a, b, gone),
    )
  }
}

pub proof fn contenders_agree(
  one: Circle,
  other: Circle,
  real: State,
  honest: State,
  gone: Int,
  level: Text,
) {
  require are_blind(one, other, real, honest, gone)
  require one.contenders(real, level) returns _, other.contenders(honest, level) returns _
  claim same_contenders(one.contenders(real, level), other.contenders(honest, level), gone)

  circles_agree(one, other, real, honest, gone)
  (xs, ys) = (one.contenders(real, level), other.contenders(honest, level))
  prove are_stored(xs, real, one.owner, level) and are_stored(ys, honest, one.owner, level)
  prove every i in 0..one.members.size {
    both_or_neither(
      one.members[i].on_level(real, level),
      other.members[i].on_level(honest, level),
      (a, b) => same_contender(a, b, gone),
    )
  } by {
    one_contender_agrees(one.members[i], other.members[i], real, honest, gone, level)
  }

  alike.after_filter_map(
    one.members,
    it => it.on_level(real, level),
    other.members,
    it => it.on_level(honest, level),
    (a, b) => same_contender(a, b, gone),
  )
}

pub proof fn bests_before_agree(
  real: Contender,
  honest: Contender,
  number: Int,
  honest_number: Int,
  gone: Int,
) {
  require same_contender(real, honest, gone), number != gone, honest_number == shifted(number, gone)
  claim both_or_neither(
    real.best_before(number),
    honest.best_before(honest_number),
    (a, b) => same_best(a, b, gone),
  )
}
