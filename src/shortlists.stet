// Goes through a circle's levels, and keeps just the stories that may reach its owner's feed. A
// server that's nearly full lets a request have too little memory to hold them all.

part shortlists_proofs, never_sent/shortlists

import ./bests { has_improved }
import ./circle { Circle, are_seats }
import ./news { News, are_on_level, overtaking_is_a_best }
import ./rivalries { Tallies }
import ./selection
import ./state { ScoreKey, State }
import ./stories { Story, account_for, are_true, is_news, miss_no_news, miss_nothing_new, topic_of }

// All that a feed needs from the levels that have been read so far.
pub data Shortlist { stories: List<Story> = [], tallies: Tallies = Tallies() }

// Reads the news of each level on which the circle has set a best since that time.
pub fn draw_up(state: State, circle: Circle, first_unseen: Int, since: Moment) -> Shortlist {
  spec is_sound = state.is_valid() and circle.is_stored_in(state)
  spec reading = reading_of(state, circle, first_unseen, since)
  spec count = reading.levels.size
  claim if is_sound { reading.is_covered_by(result.stories, count) }
  claim if is_sound {
    miss_no_news(result.stories, state, circle.owner, first_unseen, since)
  }

  claim if is_sound {
    miss_nothing_new(result.stories, state, circle, first_unseen, since)
  }

  claim circle.levels_improved(state, since) returns _
  claim reading.gets_through(count) and identical(result, reading.shortlist_after(count))

  levels = circle.levels_improved(state, since)
  by_level = circle.seats_by_level(state, levels)
  var shortlist = Shortlist {}
  for done, level in levels {
    invariant if is_sound { reading.is_covered_by(shortlist.stories, done) }
    invariant reading.has_all_new(shortlist.stories, done)
    invariant reading.gets_through(done) and identical(shortlist, reading.shortlist_after(done))

    seats = by_level.get(level) else panic("every level has its seats")
    latest = news.read(state, circle, seats, level, since)
    spec before = shortlist.stories
    shortlist = shortlist.with_news(latest, circle, first_unseen)
    proof if is_sound {
      one_more_level_is_covered(reading, done, before, latest, shortlist.stories)
    }
  }

  proof if is_sound {
    levels_have_all_news(reading, shortlist.stories)
    levels_have_all_that_is_new(reading, shortlist.stories)
  }

  shortlist
}

// A story that isn't chosen from some of the stories wouldn't be chosen from them all.
fn Shortlist.with_news(take self, news: News, circle: Circle, first_unseen: Int) -> Shortlist {
  claim is_shortlist_of(result.stories, old @stories + news.stories(), first_unseen)
  claim result.tallies.are_sums(old @tallies, news.duels())
  claim (old self).has_room_for(news)

  var kept = take @stories, tallies = take @tallies
  kept.append(news.stories())
  if kept.size > 2 * selection.max_stories {
    kept = selection.choose(kept, circle.owner, first_unseen)
  }

  tallies.add(news.duels())
  Shortlist { stories: kept, tallies }
}

// Returns the rivalries, and then the stories that were kept.
pub fn Shortlist.stories_for(self, circle: Circle) -> List<Story> {
  claim if circle.members.all_distinct(it => it.player)
      and @stories.all_distinct(it => topic_of(it))
      and (every it in @stories { it is :move(_) }) {
    result.all_distinct(it => topic_of(it))
  }

  spec found = @tallies.rivalries_in(circle)
  claim result == found.map(it => Story.rivalry(it)) + @stories

  @tallies.rivalries_in(circle).map(it => Story.rivalry(it)) + @stories
}
