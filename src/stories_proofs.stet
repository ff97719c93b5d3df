// Why a shortlist misses nothing that a feed needs.

part of stories

// All that `read_all_news` works from.
data Reading {
  state: State,
  circle: Circle,
  first_unseen: Int,
  since: Moment,
  levels: List<Text>,
  by_level: Map<Text, List<Int>>,
}

spec fn reading_of(state: State, circle: Circle, first_unseen: Int, since: Moment) -> Reading {
  levels = circle.levels_improved(state, since)
  by_level = circle.seats_by_level(state, levels)
  Reading { state, circle, first_unseen, since, levels, by_level }
}

// Whether these stories are true, repeat nothing, and do for the first `count` levels.
spec fn Reading.is_covered_by(self, found: [Story], count: Int) -> Bool {
  0 <= count <= @levels.size
    and are_true(found, @state, @circle.owner, @since)
    and found.all_distinct(it => topic_of(it))
    and (every story in found {
      story is :move(move) and any i in 0..count { @levels[i] == move.level }
    })
    and every key: ScoreKey {
      every other: Text {
        every points: Int {
          if is_news(@state, @circle.owner, key, other, points, @since)
              and (any i in 0..count { @levels[i] == key.1 }) {
            account_for(found, @first_unseen, key, other, points)
          }
        }
      }
    }
}

// Whether `kept` is all of the stories, or else enough for a feed, and has the new ones first.
spec fn is_shortlist_of(kept: [Story], found: [Story], first_unseen: Int) -> Bool {
  (every story in kept { found.has(story) })
    and (if found.all_distinct(it => topic_of(it)) { kept.all_distinct(it => topic_of(it)) })
    and (kept == found or kept.size >= 10)
    and (kept.count(it => it.is_new(first_unseen)) >= 10
      or (found.count(it => it.is_new(first_unseen)) < 10 and every story in found {
        if story.is_new(first_unseen) { kept.has(story) }
      }))
}

proof fn one_more_level_is_covered(
  reading: Reading,
  count: Int,
  before: [Story],
  news: News,
  kept: [Story],
) {
  require reading.is_covered_by(before, count), count < reading.levels.size
  require reading.levels.strictly_sorted((one, other) => one < other)
  require news.is_right(reading.state, reading.circle.owner, reading.levels[count], reading.since)
  require are_on_level(news.moves, reading.levels[count])
  require is_shortlist_of(kept, before + news.stories(), reading.first_unseen)
  claim reading.is_covered_by(kept, count + 1)

  Reading { state, circle, first_unseen, since, levels, .. } = reading
  found = before + news.stories()
  prove found.all_distinct(it => topic_of(it))
  prove are_true(found, state, circle.owner, since)
  prove every key: ScoreKey {
    every other: Text {
      every points: Int {
        if is_news(state, circle.owner, key, other, points, since)
            and (any i in 0..count + 1 { levels[i] == key.1 }) {
          account_for(kept, first_unseen, key, other, points)
        }
      }
    }
  } by {
    prove account_for(found, first_unseen, key, other, points)
  }
}

proof fn levels_have_all_news(reading: Reading, found: [Story]) {
  spec state = reading.state
  spec circle = reading.circle

  require state.is_valid(), circle.is_stored_in(state)
  require every level: Text {
    reading.levels.has(level)
      == any member in circle.members { has_improved(state, member.player, level, reading.since) }
  }

  require reading.is_covered_by(found, reading.levels.size)

  claim miss_no_news(found, state, circle.owner, reading.first_unseen, reading.since)

  prove every key: ScoreKey {
    every other: Text {
      every points: Int {
        if is_news(state, circle.owner, key, other, points, reading.since) {
          reading.levels.has(key.1)
        }
      }
    }
  } by {
    overtaking_is_a_best(state, key, other, points)
    prove has_improved(state, key.0, key.1, reading.since)
  }
}

pub proof fn Move.ignores_inboxes(self, one: State, other: State, owner: Text) {
  require identical(one, State { ..other, inboxes: one.inboxes, bookmark: one.bookmark }),
    @is_true(one, owner)
  claim @is_true(other, owner)
}
