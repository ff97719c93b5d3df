// Renumbering a circle's bests only renumbers its latest takeover.

part of lead

import ../alike { both_or_neither }
import ../circle { same_contender, same_contenders }
import ../never_sent { same_best, shifted }
import ../ranking { same_standing }

pub spec fn same_takeover(real: Takeover?, honest: Takeover?, gone: Int) -> Bool {
  both_or_neither(real, honest, (a, b) => {
    a.player == b.player
      and same_best(a.best, b.best, gone)
      and same_standing(a.former, b.former, gone)
  })
}

proof fn leaders_agree(
  real: [Contender],
  honest: [Contender],
  number: Int,
  honest_number: Int,
  gone: Int,
) {
  require same_contenders(real, honest, gone),
    number != gone,
    honest_number == shifted(number, gone)
  claim both_or_neither(
    leader_before(real, number),
    leader_before(honest, honest_number),
    (a, b) => same_standing(a, b, gone),
  )

  prove every i in 0..real.size {
    both_or_neither(
      standing_before(real[i], number),
      standing_before(honest[i], honest_number),
      (a, b) => same_standing(a, b, gone),
    )
  } by {
    circle.bests_before_agree(real[i], honest[i], number, honest_number, gone)
  }

  alike.after_filter_map(
    real,
    it => standing_before(it, number),
    honest,
    it => standing_before(it, honest_number),
    (a, b) => same_standing(a, b, gone),
  )
  ranking.first_places_agree(
    real.filter_map(it => standing_before(it, number)),
    honest.filter_map(it => standing_before(it, honest_number)),
    gone,
  )
}

proof fn one_climb_agrees(
  own: Contender,
  own2: Contender,
  rival: Contender,
  rival2: Contender,
  mark: Best,
  mark2: Best,
  gone: Int,
) {
  require same_contender(own, own2, gone), same_contender(rival, rival2, gone)
  require same_best(mark, mark2, gone)
  claim climb_past(own, rival, mark) == climb_past(own2, rival2, mark2)
}

proof fn climbs_agree(
  own: Contender,
  own2: Contender,
  rival: Contender,
  rival2: Contender,
  gone: Int,
) {
  require same_contender(own, own2, gone), same_contender(rival, rival2, gone)
  claim last_climb_past(own, rival) == last_climb_past(own2, rival2)

  prove every i in 0..rival.bests.size {
    climb_past(own, rival, rival.bests[i]) == climb_past(own2, rival2, rival2.bests[i])
  } by {
    one_climb_agrees(own, own2, rival, rival2, rival.bests[i], rival2.bests[i], gone)
  }
}

proof fn last_climbs_agree(
  real: [Contender],
  honest: [Contender],
  leader: Contender,
  leader2: Contender,
  gone: Int,
) {
  require same_contenders(real, honest, gone), same_contender(leader, leader2, gone)
  claim last_climb(leader, real) == last_climb(leader2, honest)

  prove every i in 0..real.size {
    last_climb_past(leader, real[i]) == last_climb_past(leader2, honest[i])
  } by {
    climbs_agree(leader, leader2, real[i], honest[i], gone)
  }
}

pub proof fn takeovers_agree(real: [Contender], honest: [Contender], gone: Int) {
  require same_contenders(real, honest, gone)
  require latest_takeover(real) returns _, latest_takeover(honest) returns _
  claim same_takeover(latest_takeover(real), latest_takeover(honest), gone)

  ranking.first_places_agree(ranking.standings(real), ranking.standings(honest), gone)
  top = ranking.first_place(ranking.standings(real)) else return
  at = real.find_where(it => it.player == top.player) else return
  prove honest.find_where(it => it.player == top.player) == at
  last_climbs_agree(real, honest, real[at], honest[at], gone)
  prove every i in 0..real[at].bests.size {
    both_or_neither(
      leader_before(real, real[at].bests[i].number),
      leader_before(honest, honest[at].bests[i].number),
      (a, b) => same_standing(a, b, gone),
    )
  } by {
    leaders_agree(real, honest, real[at].bests[i].number, honest[at].bests[i].number, gone)
  }
}
