// A player's feed, as it's sent to them.

import json { Json }
import server/http { Request }
import server/members { Members }
import server/verbs { Verbs }
import ./access { Player }
import ./accounts
import ./stories { Move }

pub fn add_routes(edit router: http.Router<Text>) { router.read("GET /feed", show_feed) }

const max_stories = 10

data PassedReply is Json { player: Text, points: Int }

data MoveReply {
  text: Text,
  at: Moment,
  player: Text,
  level: Text,
  points: Int,
  passed: List<PassedReply>,
}

type StoryReply = overtaking(MoveReply)
StoryReply is Json { tag = :member("kind") }

data FeedReply is Json { stories: List<StoryReply> }

fn show_feed(player: Player, request: Request) -> FeedReply {
  now = Clock.now()
  accounts.read_with_names(request, (state, names) => {
    newest = stories.find(state, player.caller.id, now).sorted_by(move => -move.best.number)
    FeedReply {
      stories: newest.first_items(max_stories)
        .map(move => tell_move(move, player.caller.id, names)),
    }
  })
}

fn tell_move(move: Move, reader: Str, names: Members) -> StoryReply {
  passed = move.passed
    .map(it => PassedReply { player: accounts.name_of(names, it.player), points: it.points })
    .sorted_by(it => (-it.points, it.player))

  player = accounts.name_of(names, move.player)
  (who, whom) = if move.player == reader {
    ("You", listed(passed.map(it => it.player)))
  } else {
    (player, "you")
  }

  text = "{who} passed {whom} on level {move.level} with {move.best.points.with_commas()}."
  :overtaking(MoveReply {
    text,
    at: move.best.at,
    player,
    level: move.level,
    points: move.best.points,
    passed,
  })
}

// Names three players at most.
fn listed(names: [Text]) -> Text {
  match names {
    [first, second, third] => "{first}, {second} and {third}"
    [first, second, _, ..] => "{first}, {second} and {names.size - 2} others"
    else => names.join(" and ")
  }
}
