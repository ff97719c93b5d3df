// A player's feed, as it's sent to them.

part never_sent/feed

import json { Json }
import server/http { Request, Response }
import server/members { Members }
import server/verbs { Verbs }
import ./access { Player }
import ./accounts
import ./changes
import ./circle { Circle }
import ./news
import ./selection
import ./state { database, State }
import ./stories { Story }
import ./visits
import ./wording { StoryReply }

pub fn add_routes(edit router: http.Router<Text>) {
  // Without a `time_limit`, a read gets only 250 ms of CPU time once memory is 70% full.
  router.with(http.Options { time_limit: 30s, memory: 2 << 30 }, group => {
    group.read("GET /feed", show_feed)
    group.write("POST /feed/open", open_feed)
  })
}

pub data FeedReply is Json { stories: List<StoryReply> }

fn show_feed(player: Player, request: Request) -> FeedReply {
  (reader, now) = (player.caller.id, Clock.now())
  accounts.read_with_names(request, (state, names) => reply_to(reader, state, names, now))
}

// The feed is made before the write, since the game's scores would wait for it there.
fn open_feed(player: Player, request: Request) -> Response {
  (reader, now) = (player.caller.id, Clock.now())
  (reply, next_number) = accounts.read_with_names(request, (state, names) => {
    (reply_to(reader, state, names, now), state.next_number)
  })

  database.write(request, player.author(), (state, tx) => {
    changes.record_visit(edit state, tx.user_id, next_number)
    http.json_of(200, reply)
  })
}

pub fn reply_to(reader: Str, state: State, names: Members, now: Moment) -> FeedReply {
  spec since = now - 24h * 14
  spec unseen = state.visits.row(reader) else 0
  spec found = stories.find(state, reader, unseen, now)
  claim result.stories.size == min(found.size, 10)

  // All that a feed tells of a score happened, in the last two weeks and in the reader's own
  // circle.
  claim every reply in result.stories {
    any story in found {
      reply.says(story, names, unseen)
        and if state.is_valid() and story is :move(move) {
          move.is_true(state, reader) and move.best.at >= since
        }
    }
  }

  // The replies are those of the chosen stories, in order, and none of those is there twice.
  spec told = selection.choose(found, reader, unseen)
  claim (every i, reply in result.stories { reply.says(told[i], names, unseen) })
    and if state.is_valid() { told.all_distinct(story => stories.topic_of(story)) }

  // A story is only left out of a full feed.
  claim result.stories.size == 10 or every story in found {
    any reply in result.stories { reply.says(story, names, unseen) }
  }

  // No story that has been seen takes the place of a new one, be it an overtaking, a lead or a
  // rivalry.
  spec is_all_new = told.size == 10 and every story in told { story.is_new(unseen) }
  claim is_all_new or every story in found {
    if story.is_new(unseen) { told.has(story) }
  }

  claim is_all_new or every level: Text {
    if state.is_valid() and news.on_level(state, Circle(state, reader), level, since) returns all {
      every move in all.moves {
        if move.best.number >= unseen { told.has(:move(move)) }
      }
    }
  }

  first_unseen = visits.first_unseen(state, reader)
  chosen = selection.choose(stories.find(state, reader, first_unseen, now), reader, first_unseen)
  FeedReply { stories: tell_all(chosen, reader, names, first_unseen) }
}

fn tell_all(chosen: [Story], reader: Str, names: Members, first_unseen: Int) -> List<StoryReply> {
  claim result.size == chosen.size
  claim every i, story in chosen {
    wording.tell(story, reader, names, first_unseen) returns _
      and result[i] == wording.tell(story, reader, names, first_unseen)
  }

  chosen.map(story => wording.tell(story, reader, names, first_unseen))
}
