// Chooses the stories that matter most to their reader.

part never_sent/selection

import ./stories { Move, Story, topic_of }

pub const max_stories = 10

// More stories about one player than this, or more rivalries, only fill the room that's left.
const fair_share = 3

// A story ranks as if it had happened this much later than it did. So what matters more stays on
// top for a few days, and then gives way to fresh news.
table Kind          | head_start: Duration {
  rivalry           | 120h
  friend_came_back  | 96h
  friend_passed_you | 72h
  you_came_back     | 48h
  you_passed_friend | 24h
  friend_took_lead  | 0h
}

fn kind_of(story: Story, reader: Str) -> Kind {
  :move(move) = story else return :rivalry
  if move.passed.is_empty() { return :friend_took_lead }
  match (move.player == reader, move.is_comeback()) {
    (false, true) => :friend_came_back
    (false, false) => :friend_passed_you
    (true, true) => :you_came_back
    (true, false) => :you_passed_friend
  }
}

type Subject = player(Text) | rivalries

fn subject_of(story: Story) -> Subject {
  match story {
    :move(move) => :player(move.player)
    :rivalry(_) => :rivalries
  }
}

// The new stories come first. They and the others each have their own order and fair shares.
pub fn choose(found: [Story], reader: Str, first_unseen: Int) -> List<Story> {
  claim result.size == min(found.size, 10)

  // No story is made up or repeated, and none is left out while there's room.
  claim every story in result {
    found.has(story) and result.count_of(story) <= found.count_of(story)
  }

  claim if found.all_distinct(it => topic_of(it)) { result.all_distinct(it => topic_of(it)) }
  claim if found.size <= 10 { is_permutation(result, found) }

  // No story that has been seen goes before a new one, or takes its place.
  claim result.sorted((one, other) => one.is_new(first_unseen) and not other.is_new(first_unseen))
  claim every story in found {
    if story.is_new(first_unseen) {
      result.has(story) or every it in result { it.is_new(first_unseen) }
    }
  }

  claim result.count(it => it.is_new(first_unseen))
    == min(found.count(it => it.is_new(first_unseen)), 10)

  var chosen = new_first(found, reader, first_unseen)
  chosen.truncate(max_stories)
  chosen
}

fn new_first(found: [Story], reader: Str, first_unseen: Int) -> List<Story> {
  claim is_permutation(result, found)
  claim result.sorted((one, other) => one.is_new(first_unseen) and not other.is_new(first_unseen))

  var ordered = in_order(found.filter(it => it.is_new(first_unseen)), reader)
  ordered.append(in_order(found.filter(it => not it.is_new(first_unseen)), reader))
  ordered
}

fn in_order(group: [Story], reader: Str) -> List<Story> {
  claim is_permutation(result, group)

  spread(by_weight(group, reader))
}

fn by_weight(found: [Story], reader: Str) -> List<Story> {
  claim is_permutation(result, found)
  claim is_sort_of(result, found, (one, other) => outweighs(one, other, reader))

  found.sorted_by(story => sort_key(story, reader))
}

// Returns the story that's first after the head starts.
pub fn weightiest(moves: [Move], reader: Str) -> Move? {
  claim (result is none) == moves.is_empty()
  claim if result is some(first) {
    moves.has(first) and every move in moves { not outweighs(:move(move), :move(first), reader) }
  }

  moves.min_by(move => sort_key(:move(move), reader))
}

fn sort_key(story: Story, reader: Str) -> (Int, Int) {
  (-weight(story, reader), -story.latest().number)
}

fn weight(story: Story, reader: Str) -> Int {
  (story.latest().at + kind_of(story, reader).head_start).ms()
}

spec fn outweighs(one: Story, other: Story, reader: Text) -> Bool {
  (weight(one, reader), one.latest().number) > (weight(other, reader), other.latest().number)
}

// Moves the stories that are beyond their subject's fair share below the rest.
fn spread(stories: [Story]) -> List<Story> {
  claim is_permutation(result, stories)
  claim result == share_of(stories, is_within: true) + share_of(stories, is_within: false)

  var within = List<Story>(), beyond = List<Story>(), counts = Map<Subject, Int>()
  for done, story in stories {
    invariant within == share_of(stories[..done], true)
      and beyond == share_of(stories[..done], false)
    invariant is_permutation(within + beyond, stories[..done])
    invariant every subject: Subject {
      (counts.get(subject) else 0) == stories[..done].count(it => is_about(it, subject))
    }

    edit count = counts.get_or_insert(subject_of(story), 0)
    count += 1
    if count <= fair_share { within.push(story) } else { beyond.push(story) }
  }

  within.append(beyond)
  within
}

spec fn is_about(story: Story, subject: Subject) -> Bool {
  match story {
    :move(move) => subject is :player(player) and player == move.player
    :rivalry(_) => subject is :rivalries
  }
}

spec fn share_a_subject(one: Story, other: Story) -> Bool {
  match (one, other) {
    (:move(a), :move(b)) => a.player == b.player
    (:rivalry(_), :rivalry(_)) => true
    else => false
  }
}

// Returns the stories that are among the first three on their subject, or else those that aren't.
spec fn share_of(stories: [Story], is_within: Bool) -> [Story] {
  last = stories.last() else return []
  earlier = stories[..stories.size - 1]
  is_kept = (earlier.count(it => share_a_subject(it, last)) < 3) == is_within
  share_of(earlier, is_within) + if is_kept { [last] } else { [] }
}
