// Renumbering two friends' bests only renumbers their overtakings.

part of overtaking

import ../alike { are_alike, both_or_neither, is_sort_of }
import ../circle { same_contender }
import ../never_sent { same_best }

pub spec fn same_overtakings(real: [Overtaking], honest: [Overtaking], gone: Int) -> Bool {
  are_alike(real, honest, (a, b) => same_overtaking(a, b, gone))
}

spec fn same_overtaking(real: Overtaking, honest: Overtaking, gone: Int) -> Bool {
  (real.player, real.passed, real.passed_points)
      == (honest.player, honest.passed, honest.passed_points)
    and same_best(real.best, honest.best, gone)
}

spec fn is_earlier(one: Overtaking, other: Overtaking) -> Bool {
  one.best.number < other.best.number
}

proof fn overtakings_by_agree(
  own: Contender,
  own2: Contender,
  other: Contender,
  other2: Contender,
  gone: Int,
) {
  require same_contender(own, own2, gone), same_contender(other, other2, gone)
  claim same_overtakings(overtakings_by(own, other), overtakings_by(own2, other2), gone)

  prove every i in 0..own.bests.size {
    both_or_neither(
      overtaking_with(own, own.bests[i], other),
      overtaking_with(own2, own2.bests[i], other2),
      (a, b) => same_overtaking(a, b, gone),
    )
  } by {
    // Both servers see the same best just before this one.
    circle.bests_before_agree(own, own2, own.bests[i].number, own2.bests[i].number, gone)
  }

  alike.after_filter_map(
    own.bests,
    best => overtaking_with(own, best, other),
    own2.bests,
    best => overtaking_with(own2, best, other2),
    (a, b) => same_overtaking(a, b, gone),
  )
}

proof fn overtakings_of_agree(
  own: Contender,
  own2: Contender,
  rival: Contender,
  rival2: Contender,
  gone: Int,
) {
  require same_contender(own, own2, gone), same_contender(rival, rival2, gone)
  claim same_overtakings(overtakings_of(own, rival), overtakings_of(own2, rival2), gone)

  prove every i in 0..own.bests.size {
    both_or_neither(
      overtaking_at(own, own.bests[i], rival),
      overtaking_at(own2, own2.bests[i], rival2),
      (a, b) => same_overtaking(a, b, gone),
    )
  } by {
    points = own.bests[i].points
    circle.firsts_above_agree(rival, rival2, points, gone)
    if rival.first_above(points) is some(best) and rival2.first_above(points) is some(best2) {
      circle.bests_before_agree(own, own2, best.number, best2.number, gone)
      circle.bests_before_agree(rival, rival2, best.number, best2.number, gone)
    }
  }

  alike.after_filter_map(
    own.bests,
    mark => overtaking_at(own, mark, rival),
    own2.bests,
    mark => overtaking_at(own2, mark, rival2),
    (a, b) => same_overtaking(a, b, gone),
  )
}

pub proof fn overtakings_agree(
  own: Contender,
  own2: Contender,
  other: Contender,
  other2: Contender,
  gone: Int,
) {
  require same_contender(own, own2, gone), same_contender(other, other2, gone)
  claim same_overtakings(between(own, other), between(own2, other2), gone)

  overtakings_of_agree(other, other2, own, own2, gone)
  overtakings_by_agree(other, other2, own, own2, gone)
  alike.after_sorting(
    overtakings_of(other, own) + overtakings_by(other, own),
    between(own, other),
    overtakings_of(other2, own2) + overtakings_by(other2, own2),
    between(own2, other2),
    is_earlier,
    (a, b) => same_overtaking(a, b, gone),
  )
}
