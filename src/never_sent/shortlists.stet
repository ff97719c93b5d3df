// A shortlist is the same without a score that its circle can't see, but for the numbers.
//
// Some steps only repeat something about `xs` and `ys`. Mentioning those calls brings in their
// claims, which say that the calls inside them return.

part of shortlists

import ../circle { are_blind, same_circle }
import ../never_sent { shifted }
import ../news { news_agree, same_news }
import ../rivalries { same_tallies }
import ../stories { same_stories }

pub spec fn same_shortlist(real: Shortlist, honest: Shortlist, gone: Int) -> Bool {
  same_stories(real.stories, honest.stories, gone)
    and same_tallies(real.tallies, honest.tallies, gone)
}

pub proof fn shortlists_agree(
  one: Circle,
  other: Circle,
  real: State,
  honest: State,
  gone: Int,
  unseen: Int,
  unseen2: Int,
  since: Moment,
) {
  require are_blind(one, other, real, honest, gone), unseen2 == shifted(unseen, gone)
  require draw_up(real, one, unseen, since) returns _,
    draw_up(honest, other, unseen2, since) returns _
  claim same_shortlist(
    draw_up(real, one, unseen, since),
    draw_up(honest, other, unseen2, since),
    gone,
  )

  (xs, ys) = (draw_up(real, one, unseen, since), draw_up(honest, other, unseen2, since))
  (reading, reading2) =
    (reading_of(real, one, unseen, since), reading_of(honest, other, unseen2, since))
  prove reading.is_covered_by(xs.stories, reading.levels.size)
  prove reading2.is_covered_by(ys.stories, reading2.levels.size)
  circle.levels_agree(one, other, real, honest, gone, since)
  first_levels_agree(reading, reading2, reading.levels.size, gone)
}

proof fn first_levels_agree(real: Reading, honest: Reading, count: Int, gone: Int) {
  require are_blind(real.circle, honest.circle, real.state, honest.state, gone)
  require real.levels == honest.levels, real.since == honest.since
  require honest.first_unseen == shifted(real.first_unseen, gone)
  require count >= 0, real.gets_through(count), honest.gets_through(count)
  claim same_shortlist(real.shortlist_after(count), honest.shortlist_after(count), gone)
  decreases count

  if count == 0 { return }

  i = count - 1
  first_levels_agree(real, honest, i, gone)
  circle.circles_agree(real.circle, honest.circle, real.state, honest.state, gone)
  news_agree(
    real.circle,
    honest.circle,
    real.state,
    honest.state,
    gone,
    real.seats_at(i),
    honest.seats_at(i),
    real.levels[i],
    real.since,
  )
  one_more_level_agrees(
    real.shortlist_after(i),
    honest.shortlist_after(i),
    real.news_at(i),
    honest.news_at(i),
    real.circle,
    honest.circle,
    real.first_unseen,
    honest.first_unseen,
    gone,
  )
}

proof fn one_more_level_agrees(
  real: Shortlist,
  honest: Shortlist,
  news: News,
  news2: News,
  one: Circle,
  other: Circle,
  unseen: Int,
  unseen2: Int,
  gone: Int,
) {
  require same_shortlist(real, honest, gone), same_news(news, news2, gone)
  require real.has_room_for(news)
  require same_circle(one, other, gone), unseen2 == shifted(unseen, gone)
  require real.with_news(news, one, unseen) returns _,
    honest.with_news(news2, other, unseen2) returns _
  claim same_shortlist(
    real.with_news(news, one, unseen),
    honest.with_news(news2, other, unseen2),
    gone,
  )

  (xs, ys) = (real.with_news(news, one, unseen), honest.with_news(news2, other, unseen2))
  (found, found2) = (real.stories + news.stories(), honest.stories + news2.stories())
  prove same_stories(xs.stories, ys.stories, gone) by {
    if found.size > 2 * selection.max_stories {
      selection.choices_agree(found, found2, one.owner, unseen, unseen2, gone)
    }
  }

  rivalries.tallies_agree(
    real.tallies,
    honest.tallies,
    news.duels(),
    news2.duels(),
    xs.tallies,
    ys.tallies,
    gone,
  )
}

pub proof fn stories_agree(
  one: Circle,
  other: Circle,
  real: Shortlist,
  honest: Shortlist,
  gone: Int,
) {
  require same_circle(one, other, gone), same_shortlist(real, honest, gone)
  require real.stories_for(one) returns _, honest.stories_for(other) returns _
  claim same_stories(real.stories_for(one), honest.stories_for(other), gone)

  rivalries.rivalries_agree(one, other, real.tallies, honest.tallies, gone)
}
