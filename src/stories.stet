// Finds the stories in a circle's recent scores.
//
// No story is stored. Each is worked out from the personal bests when a feed is read, which is why
// a struck score leaves no trace. news.stet does that for one level, rivalries.stet adds the levels
// up, and shortlists.stet goes through them.
//
// `find`'s claims are the ones that matter, and stories_spec.stet has their terms. A claim that a
// call `returns _` lets the lemmas in never_sent/ rely on that call.

part stories_spec, never_sent/stories

import ./bests { standing }
import ./circle { Circle, joined_at }
import ./news
import ./overtaking { Passed }
import ./ranking { Standing }
import ./rivalries { Rivalry }
import ./shortlists
import ./state { Best, ScoreKey, State }

// How long a story stays in a feed, and how far back a rivalry looks.
pub const lifetime = 24h * 14

// All that one score did in the circle. `passed` has only overtakings of or by the circle's owner.
pub data Move {
  player: Text,
  level: Text,
  best: Best,
  passed: List<Passed> = [],
  took_lead_from: Standing? = none,
}

pub fn Move.is_comeback(self) -> Bool { @passed.any(it => it.is_comeback) }

pub fn Move.passes(self, player: Str) -> Bool { @passed.any(it => it.player == player) }

pub type Story = move(Move) | rivalry(Rivalry)

// The score that made the story, or last added to it.
pub fn Story.latest(self) -> Best {
  match self {
    :move(move) => move.best
    :rivalry(rivalry) => rivalry.latest
  }
}

pub fn Story.is_new(self, first_unseen: Int) -> Bool { @latest().number >= first_unseen }

// Returns the stories that the owner's feed is chosen from. If there are many, it leaves out most
// of those that won't be chosen.
pub fn find(state: State, owner: Str, first_unseen: Int, now: Moment) -> List<Story> {
  claim if state.is_valid() { are_true(result, state, owner, now - 24h * 14) }
  claim if state.is_valid() {
    miss_no_news(result, state, owner, first_unseen, now - 24h * 14)
  }

  claim if state.is_valid() {
    miss_nothing_new(result, state, Circle(state, owner), first_unseen, now - 24h * 14)
  }

  claim if state.is_valid() { result.all_distinct(story => topic_of(story)) }

  circle = Circle(state, owner)
  shortlists.draw_up(state, circle, first_unseen, now - lifetime).stories_for(circle)
}
