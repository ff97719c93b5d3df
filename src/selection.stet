// Chooses the stories that matter most to their reader.

import ./stories { Story }

const max_stories = 10

// More stories about one player than this, or more rivalries, only fill the room that's left.
const fair_share = 3

// A story ranks as if it had happened this much later than it did. So what matters more stays on
// top for a few days, and then gives way to fresh news.
table Kind          | head_start: Duration {
  rivalry           | 120h
  friend_came_back  | 96h
  friend_passed_you | 72h
  you_came_back     | 48h
  you_passed_friend | 24h
  friend_took_lead  | 0h
}

fn kind_of(story: Story, reader: Str) -> Kind {
  :move(move) = story else return :rivalry
  if move.passed.is_empty() { return :friend_took_lead }
  match (move.player == reader, move.is_comeback()) {
    (false, true) => :friend_came_back
    (false, false) => :friend_passed_you
    (true, true) => :you_came_back
    (true, false) => :you_passed_friend
  }
}

type Subject = player(Text) | rivalries

fn subject_of(story: Story) -> Subject {
  match story {
    :move(move) => :player(move.player)
    :rivalry(_) => :rivalries
  }
}

pub fn choose(found: [Story], reader: Str) -> List<Story> {
  claim result.size == min(found.size, 10)

  by_weight = found.sorted_by(story => {
    latest = story.latest()
    (-(latest.at + kind_of(story, reader).head_start).ms(), -latest.number)
  })

  var chosen = List<Story>(), overflow = List<Story>(), counts = Map<Subject, Int>()
  for story in by_weight {
    edit count = counts.get_or_insert(subject_of(story), 0)
    count += 1
    if count <= fair_share { chosen.push(story) } else { overflow.push(story) }
  }

  chosen.append(overflow)
  chosen.truncate(max_stories)
  chosen
}
