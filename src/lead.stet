// Who took first place in a circle, and from whom.

part never_sent/lead

import ./circle { Contender }
import ./ranking { Standing, outranks }
import ./state { Best }

pub data Takeover { player: Text, best: Best, former: Standing }

// Returns the score with which the present leader took the lead. It's none if they took it from
// nobody: they were first to play the level, or were already ahead when they joined the circle.
pub fn latest_takeover(contenders: [Contender]) -> Takeover? {
  claim if result is some(takeover) and contenders.all_distinct(it => it.player) {
    takeover.is_true(contenders)
  }

  top = try ranking.first_place(ranking.standings(contenders))
  leader =
    contenders.first_where(it => it.player == top.player) else panic("the leader is a contender")
  index = try last_from_behind(leader, contenders)
  best = leader.bests[index]
  if best.number < leader.first_number { return none }

  former = try leader_before(contenders, best.number)

  // With this best, the leader led until their next one, or else leads now.
  prove every j in 0..leader.bests.size {
    every i in 0..j {
      leader.bests[i].number < leader.bests[j].number
        and leader.bests[i].points < leader.bests[j].points
    }
  }

  if index + 1 < leader.bests.size {
    spec next = leader_before(contenders, leader.bests[index + 1].number)
    prove next is some(first)
      and first.player == leader.player
      and led_before(first, contenders, leader.bests[index + 1].number)
  } else {
    // This is the leader's last best, which nobody outranks.
    prove every it in contenders { not outranks(it.best(), top.best) }
  }

  Takeover { player: leader.player, best, former }
}

// Returns the index of the last of this player's bests that they set while they weren't leading.
fn last_from_behind(own: Contender, contenders: [Contender]) -> Int? {
  own.bests.find_last_where(it => leader_before(contenders, it.number)?.player != own.player)
}

// Returns who led the circle just before the score with this number arrived.
fn leader_before(contenders: [Contender], number: Int) -> Standing? {
  claim if result is some(first) { led_before(first, contenders, number) }
  claim if result is none {
    every it in contenders {
      if it.first_number <= number {
        every best in it.bests { best.number >= number }
      }
    }
  }

  ranking.first_place(contenders.filter_map(it => standing_before(it, number)))
}

fn standing_before(contender: Contender, number: Int) -> Standing? {
  if contender.first_number > number { return none }
  Standing { player: contender.player, best: try contender.best_before(number) }
}

spec fn led_before(first: Standing, contenders: [Contender], number: Int) -> Bool {
  first.best.number < number
    and (any it in contenders {
      it.player == first.player and it.first_number <= number and it.bests.has(first.best)
    })
    and every it in contenders {
      every best in it.bests {
        if it.first_number <= number and best.number < number { not outranks(best, first.best) }
      }
    }
}

// Whether the score beat the one that led the circle until then, which was another player's.
pub spec fn Takeover.is_true(self, contenders: [Contender]) -> Bool {
  (any it in contenders {
    it.player == @player and it.first_number <= @best.number and it.bests.has(@best)
  })
    and @former.player != @player
    and led_before(@former, contenders, @best.number)
    and @best.points > @former.best.points
}
