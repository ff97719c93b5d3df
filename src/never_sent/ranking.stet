// A ranking is the same without a score that its circle can't see.

part of ranking

import ../alike { are_alike, both_or_neither }
import ../circle { is_hidden_from, same_contenders }
import ../never_sent { same_best, shifted }

pub spec fn same_standing(real: Standing, honest: Standing, gone: Int) -> Bool {
  real.player == honest.player and same_best(real.best, honest.best, gone)
}

pub proof fn standings_agree(real: [Contender], honest: [Contender], gone: Int) {
  require same_contenders(real, honest, gone)
  claim are_alike(standings(real), standings(honest), (a, b) => same_standing(a, b, gone))
}

pub proof fn first_places_agree(real: [Standing], honest: [Standing], gone: Int) {
  require are_alike(real, honest, (a, b) => same_standing(a, b, gone))
  claim both_or_neither(first_place(real), first_place(honest), (a, b) => same_standing(a, b, gone))
}

proof fn ranked_agrees(real: [Standing], honest: [Standing], gone: Int) {
  require are_alike(real, honest, (a, b) => same_standing(a, b, gone))
  claim are_alike(ranked(real), ranked(honest), (a, b) => same_standing(a, b, gone))

  alike.after_sorting(
    real,
    ranked(real),
    honest,
    ranked(honest),
    (a, b) => outranks(a.best, b.best),
    (a, b) => same_standing(a, b, gone),
  )
}

proof fn fields_after_agree(
  real: [Contender],
  honest: [Contender],
  number: Int?,
  honest_number: Int?,
  gone: Int,
) {
  require same_contenders(real, honest, gone)
  require both_or_neither(number, honest_number, (a, b) => a != gone and b == shifted(a, gone))
  require (number else 0) < Int.max_value()
  claim are_alike(
    standings_after(real, number),
    standings_after(honest, honest_number),
    (a, b) => same_standing(a, b, gone),
  )

  last = number else return
  last2 = honest_number else return
  prove every i in 0..real.size {
    both_or_neither(
      standing_after(real[i], last),
      standing_after(honest[i], last2),
      (a, b) => same_standing(a, b, gone),
    )
  } by {
    circle.bests_before_agree(real[i], honest[i], last + 1, last2 + 1, gone)
  }

  alike.after_filter_map(
    real,
    it => standing_after(it, last),
    honest,
    it => standing_after(it, last2),
    (a, b) => same_standing(a, b, gone),
  )
}

// The reader gets the very same ranking as if the score had never been sent.
pub proof fn replies_agree(
  reader: Text,
  level: Text,
  real: State,
  honest: State,
  gone: Int,
  names: Members,
) {
  require is_hidden_from(reader, real, honest, gone)
  require reply_to(reader, level, real, names) returns _,
    reply_to(reader, level, honest, names) returns _
  claim reply_to(reader, level, real, names) == reply_to(reader, level, honest, names)

  (one, other) = (Circle(real, reader), Circle(honest, reader))
  (xs, ys) = (one.contenders(real, level), other.contenders(honest, level))
  circle.contenders_agree(xs, ys, reader, real, honest, gone, level)
  ranked_agrees(standings(xs), standings(ys), gone)
  (latest, latest2) =
    (bests.latest_number(real, reader, level), bests.latest_number(honest, reader, level))
  never_sent.latest_is_renumbered(real, honest, gone, reader, level, latest, latest2)
  fields_after_agree(xs, ys, latest, latest2, gone)
  ranked_agrees(standings_after(xs, latest), standings_after(ys, latest2), gone)
  (ranking, ranking2) = (of_circle(real, reader, level), of_circle(honest, reader, level))
  prove are_alike(ranking.present, ranking2.present, (a, b) => same_standing(a, b, gone))
  prove are_alike(ranking.previous, ranking2.previous, (a, b) => same_standing(a, b, gone))
}
