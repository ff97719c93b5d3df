// A circle's stories are the same without a score that it can't see, but for the numbers.
//
// Some steps only say something plain about `xs` and `ys`. Mentioning those calls brings in their
// claims, which say that the calls inside them return.

part of stories

import ../alike { are_alike, both_or_neither }
import ../circle { are_blind, is_hidden_from, same_circle }
import ../news { news_agree, same_news }
import ../never_sent { same_best, shifted }
import ../ranking { same_standing }
import ../rivalries { same_rivalry, same_tallies }

pub spec fn same_move(real: Move, honest: Move, gone: Int) -> Bool {
  (real.player, real.level) == (honest.player, honest.level)
    and real.passed == honest.passed
    and same_best(real.best, honest.best, gone)
    and both_or_neither(
      real.took_lead_from,
      honest.took_lead_from,
      (a, b) => same_standing(a, b, gone),
    )
}

pub spec fn same_moves(real: [Move], honest: [Move], gone: Int) -> Bool {
  are_alike(real, honest, (a, b) => same_move(a, b, gone))
}

pub spec fn same_story(real: Story, honest: Story, gone: Int) -> Bool {
  match (real, honest) {
    (:move(one), :move(other)) => same_move(one, other, gone)
    (:rivalry(one), :rivalry(other)) => same_rivalry(one, other, gone)
    else => false
  }
}

pub spec fn same_stories(real: [Story], honest: [Story], gone: Int) -> Bool {
  are_alike(real, honest, (a, b) => same_story(a, b, gone))
}

pub proof fn stories_agree(
  owner: Text,
  real: State,
  honest: State,
  gone: Int,
  unseen: Int,
  unseen2: Int,
  now: Moment,
) {
  require is_hidden_from(owner, real, honest, gone), unseen2 == shifted(unseen, gone)
  require find(real, owner, unseen, now) returns _, find(honest, owner, unseen2, now) returns _
  claim same_stories(find(real, owner, unseen, now), find(honest, owner, unseen2, now), gone)

  (one, other, since) = (Circle(real, owner), Circle(honest, owner), now - lifetime)
  circle.circles_agree(one, other, real, honest, gone)
  (xs, ys) = (read_all_news(real, one, unseen, since), read_all_news(honest, other, unseen2, since))
  circle.levels_agree(one, other, real, honest, gone, since)
  (reading, reading2) =
    (reading_of(real, one, unseen, since), reading_of(honest, other, unseen2, since))
  shortlists_agree(reading, reading2, reading.levels.size, gone)
  stories_in_agree(one, other, xs, ys, gone)
}

spec fn Reading.seats_at(self, index: Int) -> [Int] {
  level = @levels.get(index) else return []
  @by_level.get(level) else []
}

spec fn Reading.news_at(self, index: Int) -> News {
  news.read(@state, @circle, @seats_at(index), @levels.get(index) else "", @since)
}

spec fn Reading.shortlist_after(self, count: Int) -> Shortlist {
  decreases count

  if count <= 0 { return Shortlist {} }
  @shortlist_after(count - 1).with_news(@news_at(count - 1), @circle, @first_unseen)
}

spec fn Shortlist.has_room_for(self, news: News) -> Bool {
  @stories.size + news.moves.size <= Size.max_items()
}

// Whether the calls for the first `count` levels return.
spec fn Reading.gets_through(self, count: Int) -> Bool {
  count <= @levels.size and every i in 0..count {
    news.read(@state, @circle, @seats_at(i), @levels[i], @since) returns _
      and @shortlist_after(i).with_news(@news_at(i), @circle, @first_unseen) returns _
      and @shortlist_after(i).has_room_for(@news_at(i))
      and are_seats(@seats_at(i), @circle.members, @state, @levels[i])
  }
}

spec fn same_shortlist(real: Shortlist, honest: Shortlist, gone: Int) -> Bool {
  same_stories(real.stories, honest.stories, gone)
    and same_tallies(real.tallies, honest.tallies, gone)
}

proof fn shortlists_agree(real: Reading, honest: Reading, count: Int, gone: Int) {
  require are_blind(real.circle, honest.circle, real.state, honest.state, gone)
  require real.levels == honest.levels, real.since == honest.since
  require honest.first_unseen == shifted(real.first_unseen, gone)
  require count >= 0, real.gets_through(count), honest.gets_through(count)
  claim same_shortlist(real.shortlist_after(count), honest.shortlist_after(count), gone)
  decreases count

  if count == 0 { return }

  i = count - 1
  shortlists_agree(real, honest, i, gone)
  circle.circles_agree(real.circle, honest.circle, real.state, honest.state, gone)
  news_agree(
    real.circle,
    honest.circle,
    real.state,
    honest.state,
    gone,
    real.seats_at(i),
    honest.seats_at(i),
    real.levels[i],
    real.since,
  )
  one_more_level_agrees(
    real.shortlist_after(i),
    honest.shortlist_after(i),
    real.news_at(i),
    honest.news_at(i),
    real.circle,
    honest.circle,
    real.first_unseen,
    honest.first_unseen,
    gone,
  )
}

proof fn one_more_level_agrees(
  real: Shortlist,
  honest: Shortlist,
  news: News,
  news2: News,
  one: Circle,
  other: Circle,
  unseen: Int,
  unseen2: Int,
  gone: Int,
) {
  require same_shortlist(real, honest, gone), same_news(news, news2, gone)
  require real.has_room_for(news)
  require same_circle(one, other, gone), unseen2 == shifted(unseen, gone)
  require real.with_news(news, one, unseen) returns _,
    honest.with_news(news2, other, unseen2) returns _
  claim same_shortlist(
    real.with_news(news, one, unseen),
    honest.with_news(news2, other, unseen2),
    gone,
  )

  (xs, ys) = (real.with_news(news, one, unseen), honest.with_news(news2, other, unseen2))
  (found, found2) = (real.stories + news.stories(), honest.stories + news2.stories())
  prove same_stories(xs.stories, ys.stories, gone) by {
    if found.size > 2 * selection.max_stories {
      selection.choices_agree(found, found2, one.owner, unseen, unseen2, gone)
    }
  }

  rivalries.tallies_agree(
    real.tallies,
    honest.tallies,
    news.duels(),
    news2.duels(),
    xs.tallies,
    ys.tallies,
    gone,
  )
}

proof fn stories_in_agree(
  one: Circle,
  other: Circle,
  real: Shortlist,
  honest: Shortlist,
  gone: Int,
) {
  require same_circle(one, other, gone), same_shortlist(real, honest, gone)
  require stories_in(one, real) returns _, stories_in(other, honest) returns _
  claim same_stories(stories_in(one, real), stories_in(other, honest), gone)

  (xs, ys) = (stories_in(one, real), stories_in(other, honest))
  prove xs.size >= real.stories.size and ys.size >= honest.stories.size
  rivalries.rivalries_agree(one, other, real.tallies, honest.tallies, gone)
}
