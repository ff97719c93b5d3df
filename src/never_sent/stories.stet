// A circle's stories are the same without a score that it can't see, but for the numbers.

part of stories

import ../alike { are_alike, both_or_neither }
import ../circle { is_hidden_from }
import ../never_sent { same_best, shifted }
import ../ranking { same_standing }
import ../rivalries { same_rivalry }

pub spec fn same_move(real: Move, honest: Move, gone: Int) -> Bool {
  (real.player, real.level) == (honest.player, honest.level)
    and real.passed == honest.passed
    and same_best(real.best, honest.best, gone)
    and both_or_neither(
      real.took_lead_from,
      honest.took_lead_from,
      (a, b) => same_standing(a, b, gone),
    )
}

pub spec fn same_moves(real: [Move], honest: [Move], gone: Int) -> Bool {
  are_alike(real, honest, (a, b) => same_move(a, b, gone))
}

pub spec fn same_story(real: Story, honest: Story, gone: Int) -> Bool {
  match (real, honest) {
    (:move(one), :move(other)) => same_move(one, other, gone)
    (:rivalry(one), :rivalry(other)) => same_rivalry(one, other, gone)
    else => false
  }
}

pub spec fn same_stories(real: [Story], honest: [Story], gone: Int) -> Bool {
  are_alike(real, honest, (a, b) => same_story(a, b, gone))
}

pub proof fn stories_agree(
  owner: Text,
  real: State,
  honest: State,
  gone: Int,
  unseen: Int,
  unseen2: Int,
  now: Moment,
) {
  require is_hidden_from(owner, real, honest, gone), unseen2 == shifted(unseen, gone)
  require find(real, owner, unseen, now) returns _, find(honest, owner, unseen2, now) returns _
  claim same_stories(find(real, owner, unseen, now), find(honest, owner, unseen2, now), gone)

  (one, other, since) = (Circle(real, owner), Circle(honest, owner), now - lifetime)
  circle.circles_agree(one, other, real, honest, gone)
  xs = shortlists.draw_up(real, one, unseen, since)
  ys = shortlists.draw_up(honest, other, unseen2, since)
  shortlists.shortlists_agree(one, other, real, honest, gone, unseen, unseen2, since)
  shortlists.stories_agree(one, other, xs, ys, gone)
}
