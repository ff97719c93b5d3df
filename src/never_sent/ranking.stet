// A ranking is the same without a score that its circle can't see.

part of ranking

import ../alike { are_alike, both_or_neither }
import ../circle { is_hidden_from, same_contenders }
import ../never_sent { same_best }

pub spec fn same_standing(real: Standing, honest: Standing, gone: Int) -> Bool {
  real.player == honest.player and same_best(real.best, honest.best, gone)
}

pub proof fn standings_agree(real: [Contender], honest: [Contender], gone: Int) {
  require same_contenders(real, honest, gone)
  claim are_alike(standings(real), standings(honest), (a, b) => same_standing(a, b, gone))
}

pub proof fn first_places_agree(real: [Standing], honest: [Standing], gone: Int) {
  require are_alike(real, honest, (a, b) => same_standing(a, b, gone))
  claim both_or_neither(first_place(real), first_place(honest), (a, b) => same_standing(a, b, gone))
}

proof fn ranked_agrees(real: [Standing], honest: [Standing], gone: Int) {
  require are_alike(real, honest, (a, b) => same_standing(a, b, gone))
  claim are_alike(ranked(real), ranked(honest), (a, b) => same_standing(a, b, gone))

  alike.after_sorting(
    real,
    ranked(real),
    honest,
    ranked(honest),
    (a, b) => outranks(a.best, b.best),
    (a, b) => same_standing(a, b, gone),
  )
}

// The reader gets the very same ranking as if the score had never been sent.
pub proof fn replies_agree(
  reader: Text,
  level: Text,
  real: State,
  honest: State,
  gone: Int,
  names: Members,
) {
  require is_hidden_from(reader, real, honest, gone)
  require reply_to(reader, level, real, names) returns _,
    reply_to(reader, level, honest, names) returns _
  claim reply_to(reader, level, real, names) == reply_to(reader, level, honest, names)

  (one, other) = (Circle(real, reader), Circle(honest, reader))
  (xs, ys) = (one.contenders(real, level), other.contenders(honest, level))
  circle.contenders_agree(xs, ys, reader, real, honest, gone, level)
  ranked_agrees(standings(xs), standings(ys), gone)
  prove are_alike(
    of_circle(real, reader, level).present,
    of_circle(honest, reader, level).present,
    (a, b) => same_standing(a, b, gone),
  )
}
