// A player's feed, as it's sent to them.

import json { Json }
import server/http { Request }
import server/verbs { Verbs }
import ./access { Player }
import ./accounts
import ./stories
import ./wording { StoryReply }

pub fn add_routes(edit router: http.Router<Text>) { router.read("GET /feed", show_feed) }

const max_stories = 10

data FeedReply is Json { stories: List<StoryReply> }

fn show_feed(player: Player, request: Request) -> FeedReply {
  (reader, now) = (player.caller.id, Clock.now())
  accounts.read_with_names(request, (state, names) => {
    chosen = stories.find(state, reader, now).sorted_by(story => -story.latest().number)
    FeedReply {
      stories: chosen.first_items(max_stories).map(story => wording.tell(story, reader, names)),
    }
  })
}
