// A player's circle, which is all that their feed and their rankings may look at.

import ./state { Best, State }

// `first_number` is the number of the first score that arrived with this player in the circle.
data Member { player: Text, first_number: Int }

pub type Circle { pub readonly owner: Text, members: List<Member> }

pub fn Circle.new(state: State, owner: Str) -> Circle {
  claim every member in result.members {
    member.player == owner or state.friendships.row((owner, member.player)) is not none
  }

  var members: List<Member> = [Member { player: owner, first_number: 0 }]
  for ((_, friend), friendship) in state.friendships.all().under(owner).to_list() {
    members.push(Member { player: friend, first_number: friendship.first_number })
  }

  Circle { owner, members }
}

// Returns the levels on which a member has set a personal best since that time.
pub fn Circle.levels_improved(self, state: State, since: Moment) -> List<Text> {
  var levels = Set<Text>()
  for member in @members {
    for row in state.bests
        .all_by(it => it.recent)
        .under(member.player)
        .from((member.player, since)) {
      levels.add(row.key().1)
    }
  }

  levels.keys()
}

// A member who has a score on some level, with their personal bests there from first to last.
pub data Contender { player: Text, first_number: Int, bests: List<Best> }
  where bests.size > 0 and every i in 1..bests.size {
    bests[i - 1].number < bests[i].number and bests[i - 1].points < bests[i].points
  }

pub fn Contender.best(self) -> Best {
  claim @bests.has(result) and every best in @bests { best.points <= result.points }

  @bests[@bests.size - 1]
}

// Returns the best that they had just before the score with this number arrived.
pub fn Contender.best_before(self, number: Int) -> Best? {
  claim if result is some(found) { @bests.has(found) and found.number < number }
  claim every best in @bests {
    if best.number < number { result is some(found) and best.points <= found.points }
  }

  @bests[..@bests.partition_point(best => best.number < number)].last()
}

pub fn Circle.contenders(self, state: State, level: Str) -> List<Contender> {
  claim every found in result {
    any member in @members { member.player == found.player }
  }

  @members.filter_map(member => {
    bests = state.bests.all().under((member.player, level)).values()
    if bests.is_empty() { return none }
    Contender { player: member.player, first_number: member.first_number, bests }
  })
}
