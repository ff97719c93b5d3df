// Plays a season's steps on a plain State, with no server.

import ./changes
import ./friends
import ./inboxes { Notice }
import ./seasons { Step }
import ./state { Score, ScoreKey, State, Strike }
import ./strikes

pub data World {
  state: State = State {},
  day: Int = 0,
  keys: Map<Int, ScoreKey> = Map(),
  last_notices: List<Notice> = [],
}

pub fn World.now(self) -> Moment { Moment.epoch() + 24h * @day }

pub fn World.apply(edit self, turn: Int, step: Step) {
  now = @now()
  match step {
    :score(player, level, points) => {
      @keys[turn] = (player, level, @state.next_number)
      changes.add_score(edit @state, player, level, Score { id: "{turn}", points, at: now })
    }
    :strike(target) => if @keys.get(target) is some(key) {
      while not changes.try_strike(edit @state, key, Strike {
        by: "mo",
        reason: "false",
        at: now,
      }) {
        if strikes.prepare(edit @state, key) == :blocked {
          _ = strikes.undo_batch(edit @state, key.0, key.1)
        }
      }
    }
    :befriend(one, other) => {
      _ = friends.befriend(edit @state, one, other, now)
      _ = friends.befriend(edit @state, other, one, now)
    }
    :unfriend(one, other) => _ = friends.unfriend(edit @state, one, other)
    :visit(player) => changes.record_visit(edit @state, player, @state.next_number)
    :call(limit, quiet) =>
      @last_notices = inboxes.hand_over(edit @state, limit, quiet, now, () => 0s)
    :pass_days(days) => @day += days
  }
}
