// A player's feed, as it's sent to them.

part never_sent/feed

import json { Json }
import server/http { Request }
import server/members { Members }
import server/verbs { Verbs }
import ./access { Player }
import ./accounts
import ./selection
import ./state { State }
import ./stories { Story }
import ./wording { StoryReply }

pub fn add_routes(edit router: http.Router<Text>) {
  // All of a circle's stories are held until ten are chosen, at about a kilobyte each.
  router.with(http.Options { memory: 2 << 30 }, group => group.read("GET /feed", show_feed))
}

pub data FeedReply is Json { stories: List<StoryReply> }

fn show_feed(player: Player, request: Request) -> FeedReply {
  (reader, now) = (player.caller.id, Clock.now())
  accounts.read_with_names(request, (state, names) => reply_to(reader, state, names, now))
}

pub fn reply_to(reader: Str, state: State, names: Members, now: Moment) -> FeedReply {
  spec found = stories.find(state, reader, now)
  spec since = now - 24h * 14
  claim result.stories.size == min(found.size, 10)

  // All that a feed tells of a score happened, in the last two weeks and in the reader's own
  // circle.
  claim every reply in result.stories {
    any story in found {
      reply.says(story, names)
        and if state.is_valid() and story is :move(move) {
          move.is_true(state, reader) and move.best.at >= since
        }
    }
  }

  // The replies are those of the chosen stories, in order, and none of those is there twice.
  spec told = selection.choose(found, reader)
  claim (every i, reply in result.stories { reply.says(told[i], names) })
    and if state.is_valid() { told.all_distinct(story => stories.topic_of(story)) }

  // A story is only left out of a full feed.
  claim result.stories.size == 10 or every story in found {
    any reply in result.stories { reply.says(story, names) }
  }

  chosen = selection.choose(stories.find(state, reader, now), reader)
  FeedReply { stories: tell_all(chosen, reader, names) }
}

fn tell_all(chosen: [Story], reader: Str, names: Members) -> List<StoryReply> {
  claim result.size == chosen.size
  claim every i, story in chosen {
    wording.tell(story, reader, names) returns _ and result[i] == wording.tell(story, reader, names)
  }

  chosen.map(story => wording.tell(story, reader, names))
}
