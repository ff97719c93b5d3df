// Who took first place in a circle, and from whom.

import ./circle { Contender }
import ./ranking { Standing }
import ./state { Best }

pub data Takeover { player: Text, best: Best, former: Standing }

// Returns the score with which the present leader took the lead. It's none if they took it from
// nobody: they were first to play the level, or were already ahead when they joined the circle.
pub fn latest_takeover(contenders: [Contender]) -> Takeover? {
  top = try ranking.first_place(ranking.standings(contenders))
  leader =
    contenders.first_where(it => it.player == top.player) else panic("the leader is a contender")
  best =
    try leader.bests.last_where(it => leader_before(contenders, it.number)?.player != leader.player)
  if best.number < leader.first_number { return none }

  Takeover { player: leader.player, best, former: try leader_before(contenders, best.number) }
}

// Returns who led the circle just before the score with this number arrived.
fn leader_before(contenders: [Contender], number: Int) -> Standing? {
  ranking.first_place(contenders.filter_map(it => {
    if it.first_number > number { return none }
    Standing { player: it.player, best: try it.best_before(number) }
  }))
}
