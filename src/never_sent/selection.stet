// Renumbering the stories doesn't change which are chosen, or their order.

part of selection

import ../alike { is_sort_of }
import ../never_sent { same_best, shifted }
import ../stories { same_stories, same_story }

proof fn shares_agree(real: [Story], honest: [Story], is_within: Bool, gone: Int) {
  require same_stories(real, honest, gone)
  claim same_stories(share_of(real, is_within), share_of(honest, is_within), gone)
  decreases real.size

  if real.size > 0 {
    n = real.size - 1
    shares_agree(real[..n], honest[..n], is_within, gone)
    prove every i in 0..n {
      share_a_subject(real[i], real[n]) == share_a_subject(honest[i], honest[n])
    }
  }
}

proof fn orders_agree(real: [Story], honest: [Story], reader: Text, gone: Int) {
  require same_stories(real, honest, gone)
  require in_order(real, reader) returns _, in_order(honest, reader) returns _
  claim same_stories(in_order(real, reader), in_order(honest, reader), gone)

  (xs, ys) = (by_weight(real, reader), by_weight(honest, reader))
  prove every i in 0..real.size {
    weight(real[i], reader) == weight(honest[i], reader)
      and same_best(real[i].latest(), honest[i].latest(), gone)
  }

  alike.after_sorting(
    real,
    xs,
    honest,
    ys,
    (a, b) => outweighs(a, b, reader),
    (a, b) => same_story(a, b, gone),
  )
  shares_agree(xs, ys, true, gone)
  shares_agree(xs, ys, false, gone)
  prove same_stories(spread(xs), spread(ys), gone)
}

pub proof fn choices_agree(
  real: [Story],
  honest: [Story],
  reader: Text,
  unseen: Int,
  unseen2: Int,
  gone: Int,
) {
  require same_stories(real, honest, gone), unseen2 == shifted(unseen, gone)
  require choose(real, reader, unseen) returns _, choose(honest, reader, unseen2) returns _
  claim same_stories(choose(real, reader, unseen), choose(honest, reader, unseen2), gone)

  prove every i in 0..real.size { real[i].is_new(unseen) == honest[i].is_new(unseen2) }

  alike.after_filter(
    real,
    it => it.is_new(unseen),
    honest,
    it => it.is_new(unseen2),
    (a, b) => same_story(a, b, gone),
  )
  alike.after_filter(
    real,
    it => not it.is_new(unseen),
    honest,
    it => not it.is_new(unseen2),
    (a, b) => same_story(a, b, gone),
  )
  orders_agree(
    real.filter(it => it.is_new(unseen)),
    honest.filter(it => it.is_new(unseen2)),
    reader,
    gone,
  )
  orders_agree(
    real.filter(it => not it.is_new(unseen)),
    honest.filter(it => not it.is_new(unseen2)),
    reader,
    gone,
  )
  prove same_stories(new_first(real, reader, unseen), new_first(honest, reader, unseen2), gone)
}
