// One call's way along the line of inboxes that are waiting to be searched.
//
// Others may mark the first inboxes in line again and again, with nothing waiting in them. So that
// those can't use up every call, a round that runs out of time with no alert leaves a bookmark. The
// next skips to there, if it has found nothing in half of its time.

import ./state { State, Turn }

// How long a call goes on searching. The game's scores wait for it meanwhile.
pub const search_time = 800ms

pub type Round {
  bookmark: Turn?,  // the one that the last round left
  reached: Turn? = none,
  is_over: Bool = false,
  pub readonly next_bookmark: Turn? = none,
}

pub fn Round.new(bookmark: Turn?) -> Round { Round { bookmark } }

// Returns the turn of the next player who is due an alert if a story is waiting for them.
pub fn Round.next_turn(self, state: State, quiet: Duration, now: Moment) -> Turn? {
  if @is_over { return none }

  var line = state.inboxes.all_by(it => it.unsearched)
  if @reached is some(turn) { line = line.after(turn) }
  if quiet > 0s { line = line.through(now - quiet) }
  line.next()?.walk_key()
}

// Call this once the inbox at `turn` has been searched.
pub fn Round.move_past(edit self, turn: Turn, time_used: Duration, has_alerts: Bool) {
  // However late it is, a round searches one inbox after it skips, so the bookmark moves on.
  if not has_alerts and @should_skip(turn, time_used) {
    @reached = @bookmark
    return
  }

  @reached = turn
  @is_over = time_used >= search_time
  if @is_over and not has_alerts { @next_bookmark = turn }
}

fn Round.should_skip(self, turn: Turn, time_used: Duration) -> Bool {
  time_used >= search_time / 2 and @bookmark is some(it) and turn <= it
}
