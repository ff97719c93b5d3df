// What the stories have to say, in terms of the scores that were sent and haven't been struck.

part of stories

// Whether none of the player's scores on the level was above `points` before that number.
pub spec fn had_at_most(state: State, player: Text, level: Text, number: Int, points: Int) -> Bool {
  every earlier: Int {
    if earlier < number and standing(state, (player, level, earlier)) is some(score) {
      score.points <= points
    }
  }
}

// Whether the player's highest score on the level was `points` before that number.
spec fn had_best(state: State, player: Text, level: Text, number: Int, points: Int) -> Bool {
  had_at_most(state, player, level, number, points) and any earlier: Int {
    earlier < number and standing(state, (player, level, earlier))?.points == points
  }
}

// Whether this score took its player from level or behind to strictly ahead of `other`, who then
// had `points`.
pub spec fn overtook(state: State, key: ScoreKey, other: Text, points: Int) -> Bool {
  had_best(state, other, key.1, key.2, points)
    and had_at_most(state, key.0, key.1, key.2, points)
    and standing(state, key) is some(score)
    and score.points > points
}

// Whether the score is the owner's and `other` was then their friend, or the other way round.
pub spec fn concerns(state: State, owner: Text, key: ScoreKey, other: Text) -> Bool {
  friend = if key.0 == owner { other } else { key.0 }
  (key.0 == owner) != (other == owner)
    and state.friendships.row((owner, friend)) is some(friendship)
    and friendship.first_number <= key.2
}

spec fn is_in_circle_at(state: State, owner: Text, player: Text, number: Int) -> Bool {
  joined_at(state, owner, player) is some(first_number) and first_number <= number
}

// Whether this score overtook `former`, whose `points` nobody who was then in the circle had
// beaten.
pub spec fn took_lead(state: State, owner: Text, key: ScoreKey, former: Text, points: Int) -> Bool {
  is_in_circle_at(state, owner, key.0, key.2)
    and is_in_circle_at(state, owner, former, key.2)
    and former != key.0
    and overtook(state, key, former, points)
    and every player: Text {
      if is_in_circle_at(state, owner, player, key.2) {
        had_at_most(state, player, key.1, key.2, points)
      }
    }
}

// Whether neither this score's player nor `other` has overtaken the other on its level since.
pub spec fn is_last_overtaking(state: State, key: ScoreKey, other: Text) -> Bool {
  every later: Int {
    every mark: Int {
      if later > key.2 {
        not overtook(state, (key.0, key.1, later), other, mark)
          and not overtook(state, (other, key.1, later), key.0, mark)
      }
    }
  }
}

// Whether the move is a score that stands, which overtook somebody and did all that it's said to
// have.
pub spec fn Move.is_true(self, state: State, owner: Text) -> Bool {
  key = (@player, @level, @best.number)
  standing(state, key) is some(score)
    and score.points == @best.points
    and score.at == @best.at
    and (@passed.size > 0 or @took_lead_from is not none)
    and (every it in @passed {
      concerns(state, owner, key, it.player)
        and overtook(state, key, it.player, it.points)
        and is_last_overtaking(state, key, it.player)
    })
    and if @took_lead_from is some(former) {
      took_lead(state, owner, key, former.player, former.best.points)
    }
}

// Whether a move is true depends on nothing but the scores and the friendships.
pub proof fn Move.stays_true(self, one: State, other: State, owner: Text) {
  require identical(one.scores, other.scores), identical(one.friendships, other.friendships)
  require @is_true(one, owner)
  claim @is_true(other, owner)
}

pub spec fn are_true(found: [Story], state: State, owner: Text, since: Moment) -> Bool {
  every story in found {
    if story is :move(move) { move.is_true(state, owner) and move.best.at >= since }
  }
}

// Whether this is the last overtaking between the owner and a friend on its level, and is recent.
pub spec fn is_news(
  state: State,
  owner: Text,
  key: ScoreKey,
  other: Text,
  points: Int,
  since: Moment,
) -> Bool {
  concerns(state, owner, key, other)
    and overtook(state, key, other, points)
    and standing(state, key) is some(score)
    and score.at >= since
    and is_last_overtaking(state, key, other)
}

pub spec fn Move.tells(self, key: ScoreKey, other: Text, points: Int) -> Bool {
  (@player, @level, @best.number) == key
    and any it in @passed { it.player == other and it.points == points }
}

// Whether one of the stories tells of this overtaking, or there are enough to fill a feed without
// it. If it's new, those have to be new too.
pub spec fn account_for(
  found: [Story],
  first_unseen: Int,
  key: ScoreKey,
  other: Text,
  points: Int,
) -> Bool {
  (any story in found { story is :move(move) and move.tells(key, other, points) })
    or found.count(it => it.is_new(first_unseen)) >= 10
    or (found.size >= 10 and key.2 < first_unseen)
}

pub spec fn miss_no_news(
  found: [Story],
  state: State,
  owner: Text,
  first_unseen: Int,
  since: Moment,
) -> Bool {
  every key: ScoreKey {
    every other: Text {
      every points: Int {
        if is_news(state, owner, key, other, points, since) {
          account_for(found, first_unseen, key, other, points)
        }
      }
    }
  }
}

// Whether these have every new story of a score, on any level, or else enough new stories to fill a
// feed. That includes the new leads, which `miss_no_news` says nothing of.
pub spec fn miss_nothing_new(
  found: [Story],
  state: State,
  circle: Circle,
  first_unseen: Int,
  since: Moment,
) -> Bool {
  found.count(it => it.is_new(first_unseen)) >= 10 or every level: Text {
    if news.on_level(state, circle, level, since) returns all {
      every move in all.moves {
        if move.best.number >= first_unseen { found.has(:move(move)) }
      }
    }
  }
}

// What a story is about: one score, or the rivalry with one friend.
pub spec type Topic = score(Text, Text, Int) | rival(Text)

pub spec fn topic_of(story: Story) -> Topic {
  match story {
    :move(move) => :score(move.player, move.level, move.best.number)
    :rivalry(rivalry) => :rival(rivalry.friend)
  }
}
