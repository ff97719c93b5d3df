// Who took first place in a circle, and from whom.

part never_sent/lead

import ./circle { Contender }
import ./ranking { Standing, outranks }
import ./state { Best }

pub data Takeover { player: Text, best: Best, former: Standing }

// Returns the score with which the present leader took the lead. It's none if they took it from
// nobody: they were first to play the level, or were already ahead when they joined the circle.
pub fn latest_takeover(contenders: [Contender]) -> Takeover? {
  claim if result is some(takeover) and contenders.all_distinct(it => it.player) {
    takeover.is_true(contenders)
  }

  top = try ranking.first_place(ranking.standings(contenders))
  leader =
    contenders.first_where(it => it.player == top.player) else panic("the leader is a contender")
  index = try last_climb(leader, contenders)
  best = leader.bests[index]
  former = try leader_before(contenders, best.number)
  prove if contenders.all_distinct(it => it.player) {
    Takeover { player: leader.player, best, former }.is_true(contenders)
  } by {
    last_climb_takes_lead(leader, index, former, contenders)
  }

  Takeover { player: leader.player, best, former }
}

// Returns the index of the last of this player's bests that moved them above someone in the circle.
fn last_climb(own: Contender, contenders: [Contender]) -> Int? {
  claim if result is some(index) {
    any rival in contenders {
      any mark in rival.bests { climbs(own, index, rival, mark) }
    }
  }

  claim every rival in contenders {
    every mark in rival.bests {
      every index in 0..own.bests.size {
        if climbs(own, index, rival, mark) { result is some(last) and index <= last }
      }
    }
  }

  contenders.filter_map(rival => last_climb_past(own, rival)).max()
}

fn last_climb_past(own: Contender, rival: Contender) -> Int? {
  claim if result is some(index) {
    any mark in rival.bests { climbs(own, index, rival, mark) }
  }

  claim every mark in rival.bests {
    every index in 0..own.bests.size {
      if climbs(own, index, rival, mark) { result is some(last) and index <= last }
    }
  }

  rival.bests.filter_map(mark => climb_past(own, rival, mark)).max()
}

// Returns the index of the first of `own`'s bests to outrank this one of the rival's, if it came
// later than that, and while both were in the circle.
fn climb_past(own: Contender, rival: Contender, mark: Best) -> Int? {
  claim if result is some(found) { climbs(own, found, rival, mark) }
  claim every i in 0..own.bests.size {
    if climbs(own, i, rival, mark) { result == i }
  }

  index = own.bests.partition_point(best => ranking.is_above(mark, best))
  best = try own.bests.get(index)
  if best.number <= mark.number { return none }
  if best.number < max(own.first_number, rival.first_number) { return none }
  index
}

// Returns who led the circle just before the score with this number arrived.
fn leader_before(contenders: [Contender], number: Int) -> Standing? {
  claim if result is some(first) { led_before(first, contenders, number) }
  claim if result is none {
    every it in contenders {
      if it.first_number <= number {
        every best in it.bests { best.number >= number }
      }
    }
  }

  ranking.first_place(contenders.filter_map(it => standing_before(it, number)))
}

fn standing_before(contender: Contender, number: Int) -> Standing? {
  if contender.first_number > number { return none }
  Standing { player: contender.player, best: try contender.best_before(number) }
}

spec fn led_before(first: Standing, contenders: [Contender], number: Int) -> Bool {
  first.best.number < number
    and (any it in contenders {
      it.player == first.player and it.first_number <= number and it.bests.has(first.best)
    })
    and every it in contenders {
      every best in it.bests {
        if it.first_number <= number and best.number < number { not outranks(best, first.best) }
      }
    }
}

// Whether the score beat the one that led the circle until then, which was another player's.
pub spec fn Takeover.is_true(self, contenders: [Contender]) -> Bool {
  (any it in contenders {
    it.player == @player and it.first_number <= @best.number and it.bests.has(@best)
  })
    and @former.player != @player
    and led_before(@former, contenders, @best.number)
    and @best.points > @former.best.points
}

spec fn climbs(own: Contender, index: Int, rival: Contender, mark: Best) -> Bool {
  0 <= index < own.bests.size
    and own.bests[index].points > mark.points
    and own.bests[index].number > mark.number
    and own.bests[index].number >= max(own.first_number, rival.first_number)
    and every i in 0..index { outranks(mark, own.bests[i]) }
}

// Had the leader's last climb left anyone above them, they'd have had to climb again.
proof fn last_climb_takes_lead(
  leader: Contender,
  index: Int,
  former: Standing,
  contenders: [Contender],
) {
  require contenders.all_distinct(it => it.player), contenders.has(leader)
  require every it in contenders { not outranks(it.best(), leader.best()) }
  require any rival in contenders {
    any mark in rival.bests { climbs(leader, index, rival, mark) }
  }

  require every rival in contenders {
    every mark in rival.bests {
      every later in index + 1..leader.bests.size { not climbs(leader, later, rival, mark) }
    }
  }

  require led_before(former, contenders, leader.bests[index].number)
  claim former.player != leader.player and leader.bests[index].points > former.best.points

  prove every j in 0..leader.bests.size {
    every i in 0..j {
      leader.bests[i].number < leader.bests[j].number
        and leader.bests[i].points < leader.bests[j].points
    }
  }

  // The leader is above `former` in the end, and a later best that got them there would be a climb.
  rival = contenders.first_where(it => it.player == former.player) else return
  next = leader.bests.find_where(it => not outranks(former.best, it)) else return
  prove if next > index { climbs(leader, next, rival, former.best) }
}
