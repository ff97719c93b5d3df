// Finds the stories in a circle's recent scores.
//
// No story is stored. Each is worked out from the personal bests when a feed is read, which is why
// a struck score leaves no trace.
//
// `find`'s claims are the ones that matter, and stories_spec.stet has their terms. A claim that a
// call `returns _` lets the lemmas in never_sent/ rely on that call.

part stories_spec, stories_proofs, never_sent/stories

import ./bests { has_improved, standing }
import ./circle { Circle, are_seats, joined_at }
import ./news { News, are_on_level, overtaking_is_a_best }
import ./overtaking { Passed }
import ./ranking { Standing }
import ./rivalries { Rivalry, Tallies }
import ./selection
import ./state { Best, ScoreKey, State }

// How long a story stays in a feed, and how far back a rivalry looks.
pub const lifetime = 24h * 14

// All that one score did in the circle. `passed` has only overtakings of or by the circle's owner.
pub data Move {
  player: Text,
  level: Text,
  best: Best,
  passed: List<Passed> = [],
  took_lead_from: Standing? = none,
}

pub fn Move.is_comeback(self) -> Bool { @passed.any(it => it.is_comeback) }

pub fn Move.passes(self, player: Str) -> Bool { @passed.any(it => it.player == player) }

pub type Story = move(Move) | rivalry(Rivalry)

// The score that made the story, or last added to it.
pub fn Story.latest(self) -> Best {
  match self {
    :move(move) => move.best
    :rivalry(rivalry) => rivalry.latest
  }
}

pub fn Story.is_new(self, first_unseen: Int) -> Bool { @latest().number >= first_unseen }

// Returns the stories that the owner's feed is chosen from. If there are many, it leaves out most
// of those that won't be chosen.
pub fn find(state: State, owner: Str, first_unseen: Int, now: Moment) -> List<Story> {
  claim if state.is_valid() { are_true(result, state, owner, now - 24h * 14) }
  claim if state.is_valid() {
    miss_no_news(result, state, owner, first_unseen, now - 24h * 14)
  }

  claim if state.is_valid() { result.all_distinct(story => topic_of(story)) }

  circle = Circle(state, owner)
  stories_in(circle, read_all_news(state, circle, first_unseen, now - lifetime))
}

// All that a feed needs from the levels that have been read so far. It's kept short, since a server
// that's nearly full lets a request have little memory.
data Shortlist { stories: List<Story> = [], tallies: Tallies = Tallies() }

fn read_all_news(state: State, circle: Circle, first_unseen: Int, since: Moment) -> Shortlist {
  spec is_sound = state.is_valid() and circle.is_stored_in(state)
  spec reading = reading_of(state, circle, first_unseen, since)
  spec count = reading.levels.size
  claim if is_sound { reading.is_covered_by(result.stories, count) }
  claim if is_sound {
    miss_no_news(result.stories, state, circle.owner, first_unseen, since)
  }

  claim circle.levels_improved(state, since) returns _
  claim reading.gets_through(count) and identical(result, reading.shortlist_after(count))

  levels = circle.levels_improved(state, since)
  by_level = circle.seats_by_level(state, levels)
  var shortlist = Shortlist {}
  for done, level in levels {
    invariant if is_sound { reading.is_covered_by(shortlist.stories, done) }
    invariant reading.gets_through(done) and identical(shortlist, reading.shortlist_after(done))

    seats = by_level.get(level) else panic("every level has its seats")
    on_level = news.read(state, circle, seats, level, since)
    spec before = shortlist.stories
    shortlist = shortlist.with_news(on_level, circle, first_unseen)
    proof if is_sound {
      one_more_level_is_covered(reading, done, before, on_level, shortlist.stories)
    }
  }

  proof if is_sound { levels_have_all_news(reading, shortlist.stories) }
  shortlist
}

// A story that isn't chosen from some of the stories wouldn't be chosen from them all.
fn Shortlist.with_news(take self, news: News, circle: Circle, first_unseen: Int) -> Shortlist {
  claim is_shortlist_of(result.stories, old @stories + news.stories(), first_unseen)
  claim result.tallies.are_sums(old @tallies, news.duels())
  claim (old self).has_room_for(news)

  var stories = take @stories, tallies = take @tallies
  stories.append(news.stories())
  if stories.size > 2 * selection.max_stories {
    stories = selection.choose(stories, circle.owner, first_unseen)
  }

  tallies.add(news.duels())
  Shortlist { stories, tallies }
}

fn stories_in(circle: Circle, shortlist: Shortlist) -> List<Story> {
  claim if circle.members.all_distinct(it => it.player)
      and shortlist.stories.all_distinct(it => topic_of(it))
      and (every it in shortlist.stories { it is :move(_) }) {
    result.all_distinct(it => topic_of(it))
  }

  spec found = shortlist.tallies.rivalries_in(circle)
  claim result == found.map(it => Story.rivalry(it)) + shortlist.stories

  shortlist.tallies.rivalries_in(circle).map(it => Story.rivalry(it)) + shortlist.stories
}
