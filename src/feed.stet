// A player's feed, as it's sent to them.

import json { Json }
import server/http { Request }
import server/verbs { Verbs }
import ./access { Player }
import ./accounts
import ./selection
import ./stories
import ./wording { StoryReply }

pub fn add_routes(edit router: http.Router<Text>) { router.read("GET /feed", show_feed) }

data FeedReply is Json { stories: List<StoryReply> }

fn show_feed(player: Player, request: Request) -> FeedReply {
  (reader, now) = (player.caller.id, Clock.now())
  accounts.read_with_names(request, (state, names) => {
    chosen = selection.choose(stories.find(state, reader, now), reader)
    FeedReply { stories: chosen.map(story => wording.tell(story, reader, names)) }
  })
}
