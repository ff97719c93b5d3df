// Renumbering the overtakings only renumbers the rivalries.

part of rivalries

import ../alike { are_alike, both_or_neither }
import ../circle { same_circle }
import ../never_sent { same_best }

pub spec fn same_duel(real: Duel, honest: Duel, gone: Int) -> Bool {
  same_best(real.latest, honest.latest, gone) and honest == Duel { ..real, latest: honest.latest }
}

pub spec fn same_duels(real: [Duel], honest: [Duel], gone: Int) -> Bool {
  are_alike(real, honest, (a, b) => same_duel(a, b, gone))
}

pub proof fn duels_agree(
  friend: Text,
  real: [Overtaking],
  honest: [Overtaking],
  since: Moment,
  gone: Int,
) {
  require overtaking.same_overtakings(real, honest, gone)
  claim both_or_neither(
    duel_with(friend, real, since),
    duel_with(friend, honest, since),
    (a, b) => same_duel(a, b, gone),
  )
}

spec fn same_sum(real: Sum?, honest: Sum?, gone: Int) -> Bool {
  both_or_neither(real, honest, (a, b) => {
    same_best(a.latest, b.latest, gone)
      and (a.won, a.lost, a.comebacks) == (b.won, b.lost, b.comebacks)
  })
}

pub spec fn same_tallies(real: Tallies, honest: Tallies, gone: Int) -> Bool {
  every friend: Text { same_sum(real.sum_for(friend), honest.sum_for(friend), gone) }
}

proof fn sums_agree(
  start: Sum?,
  start2: Sum?,
  real: [Duel],
  honest: [Duel],
  friend: Text,
  gone: Int,
) {
  require same_sum(start, start2, gone), same_duels(real, honest, gone)
  claim same_sum(sum_of(start, real, friend), sum_of(start2, honest, friend), gone)
  decreases real.size

  if real.size > 0 {
    n = real.size - 1
    sums_agree(start, start2, real[..n], honest[..n], friend, gone)
  }
}

pub proof fn tallies_agree(
  before: Tallies,
  before2: Tallies,
  real: [Duel],
  honest: [Duel],
  after: Tallies,
  after2: Tallies,
  gone: Int,
) {
  require same_tallies(before, before2, gone), same_duels(real, honest, gone)
  require after.are_sums(before, real), after2.are_sums(before2, honest)
  claim same_tallies(after, after2, gone)

  prove every friend: Text {
    same_sum(after.sum_for(friend), after2.sum_for(friend), gone)
  } by {
    sums_agree(before.sum_for(friend), before2.sum_for(friend), real, honest, friend, gone)
  }
}

pub spec fn same_rivalry(real: Rivalry, honest: Rivalry, gone: Int) -> Bool {
  same_best(real.latest, honest.latest, gone)
    and honest == Rivalry { ..real, latest: honest.latest }
}

pub proof fn rivalries_agree(
  one: Circle,
  other: Circle,
  real: Tallies,
  honest: Tallies,
  gone: Int,
) {
  require same_circle(one, other, gone), same_tallies(real, honest, gone)
  claim are_alike(
    real.rivalries_in(one),
    honest.rivalries_in(other),
    (a, b) => same_rivalry(a, b, gone),
  )

  alike.after_filter_map(
    one.members,
    it => real.rivalry_with(it.player),
    other.members,
    it => honest.rivalry_with(it.player),
    (a, b) => same_rivalry(a, b, gone),
  )
}
