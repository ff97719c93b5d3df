// Why a shortlist misses nothing that a feed needs.

part of shortlists

// All that `draw_up` works from.
data Reading {
  state: State,
  circle: Circle,
  first_unseen: Int,
  since: Moment,
  levels: List<Text>,
  by_level: Map<Text, List<Int>>,
}

spec fn reading_of(state: State, circle: Circle, first_unseen: Int, since: Moment) -> Reading {
  levels = circle.levels_improved(state, since)
  by_level = circle.seats_by_level(state, levels)
  Reading { state, circle, first_unseen, since, levels, by_level }
}

spec fn Reading.seats_at(self, index: Int) -> [Int] {
  level = @levels.get(index) else return []
  @by_level.get(level) else []
}

spec fn Reading.news_at(self, index: Int) -> News {
  news.read(@state, @circle, @seats_at(index), @levels.get(index) else "", @since)
}

spec fn Reading.shortlist_after(self, count: Int) -> Shortlist {
  decreases count

  if count <= 0 { return Shortlist {} }
  @shortlist_after(count - 1).with_news(@news_at(count - 1), @circle, @first_unseen)
}

spec fn Shortlist.has_room_for(self, news: News) -> Bool {
  @stories.size + news.moves.size <= Size.max_items()
}

// Whether the calls for the first `count` levels return.
spec fn Reading.gets_through(self, count: Int) -> Bool {
  count <= @levels.size and every i in 0..count {
    news.read(@state, @circle, @seats_at(i), @levels[i], @since) returns _
      and @shortlist_after(i).with_news(@news_at(i), @circle, @first_unseen) returns _
      and @shortlist_after(i).has_room_for(@news_at(i))
      and are_seats(@seats_at(i), @circle.members, @state, @levels[i])
  }
}

// Whether these stories are true, repeat nothing, and do for the first `count` levels.
spec fn Reading.is_covered_by(self, found: [Story], count: Int) -> Bool {
  0 <= count <= @levels.size
    and are_true(found, @state, @circle.owner, @since)
    and found.all_distinct(it => topic_of(it))
    and (every story in found {
      story is :move(move) and any i in 0..count { @levels[i] == move.level }
    })
    and every key: ScoreKey {
      every other: Text {
        every points: Int {
          if is_news(@state, @circle.owner, key, other, points, @since)
              and (any i in 0..count { @levels[i] == key.1 }) {
            account_for(found, @first_unseen, key, other, points)
          }
        }
      }
    }
}

// Whether `kept` is all of the stories, or else enough for a feed, and has the new ones first.
spec fn is_shortlist_of(kept: [Story], found: [Story], first_unseen: Int) -> Bool {
  (every story in kept { found.has(story) })
    and (if found.all_distinct(it => topic_of(it)) { kept.all_distinct(it => topic_of(it)) })
    and (kept == found or kept.size >= 10)
    and (kept.count(it => it.is_new(first_unseen)) >= 10
      or (found.count(it => it.is_new(first_unseen)) < 10 and every story in found {
        if story.is_new(first_unseen) { kept.has(story) }
      }))
}

proof fn one_more_level_is_covered(
  reading: Reading,
  count: Int,
  before: [Story],
  news: News,
  kept: [Story],
) {
  require reading.is_covered_by(before, count), count < reading.levels.size
  require reading.levels.strictly_sorted((one, other) => one < other)
  require news.is_right(reading.state, reading.circle.owner, reading.levels[count], reading.since)
  require are_on_level(news.moves, reading.levels[count])
  require is_shortlist_of(kept, before + news.stories(), reading.first_unseen)
  claim reading.is_covered_by(kept, count + 1)

  Reading { state, circle, first_unseen, since, levels, .. } = reading
  found = before + news.stories()
  prove found.all_distinct(it => topic_of(it))
  prove are_true(found, state, circle.owner, since)
  prove every key: ScoreKey {
    every other: Text {
      every points: Int {
        if is_news(state, circle.owner, key, other, points, since)
            and (any i in 0..count + 1 { levels[i] == key.1 }) {
          account_for(kept, first_unseen, key, other, points)
        }
      }
    }
  } by {
    prove account_for(found, first_unseen, key, other, points)
  }
}

proof fn levels_have_all_news(reading: Reading, found: [Story]) {
  spec state = reading.state
  spec circle = reading.circle

  require state.is_valid(), circle.is_stored_in(state)
  require every level: Text {
    reading.levels.has(level)
      == any member in circle.members { has_improved(state, member.player, level, reading.since) }
  }

  require reading.is_covered_by(found, reading.levels.size)

  claim miss_no_news(found, state, circle.owner, reading.first_unseen, reading.since)

  prove every key: ScoreKey {
    every other: Text {
      every points: Int {
        if is_news(state, circle.owner, key, other, points, reading.since) {
          reading.levels.has(key.1)
        }
      }
    }
  } by {
    overtaking_is_a_best(state, key, other, points)
    prove has_improved(state, key.0, key.1, reading.since)
  }
}

// Whether these have every new story from the first `count` levels, or else enough to fill a feed.
spec fn Reading.has_all_new(self, found: [Story], count: Int) -> Bool {
  found.count(it => it.is_new(@first_unseen)) >= 10 or every i in 0..count {
    every move in @news_at(i).moves {
      if move.best.number >= @first_unseen { found.has(:move(move)) }
    }
  }
}

proof fn levels_have_all_that_is_new(reading: Reading, found: [Story]) {
  spec state = reading.state
  spec circle = reading.circle

  require state.is_valid(), circle.is_stored_in(state)
  require every level: Text {
    reading.levels.has(level)
      == any member in circle.members { has_improved(state, member.player, level, reading.since) }
  }

  require reading.gets_through(reading.levels.size), reading.has_all_new(found, reading.levels.size)

  claim miss_nothing_new(found, state, circle, reading.first_unseen, reading.since)

  prove every level: Text {
    if news.on_level(state, circle, level, reading.since) returns all and all.moves.size > 0 {
      any i in 0..reading.levels.size { reading.news_at(i).moves == all.moves }
    }
  } by {
    if news.on_level(state, circle, level, reading.since) returns all and all.moves.size > 0 {
      news.a_move_is_an_improvement(all.moves[0], state, circle)
      if reading.levels.find(level) is some(i) {
        news.seats_make_no_difference(state, circle, reading.seats_at(i), level, reading.since)
      }
    }
  }
}
