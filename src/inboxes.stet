// Decides who is due an alert.
//
// No story is stored. A score or a strike marks the inboxes in which it may leave one waiting, and
// a call for alerts searches just those. changes.stet calls the `note_…` functions that do that.

import ./bests
import ./passes
import ./rounds { Round }
import ./selection
import ./state { Alert, Inbox, Points, State, first_uncovered }
import ./stories { Move }
import ./visits

// How many of a player's waiting stories a search holds in memory at once.
const max_held = 100

// An alert to hand over. `more` counts the player's other stories that were waiting.
pub data Notice { player: Text, move: Move, more: Int }

spec fn last_alert(state: State, player: Text) -> Alert? { state.inboxes.row(player)?.last_alert }

// Whether a friend passed the player in the last two weeks, and neither has passed the other on
// that level since. The score came after the player's last visit and their last alert, and once the
// server had alerts.
spec fn Notice.is_fair(self, state: State, now: Moment) -> Bool {
  @move.is_true(state, @player)
    and (any it in @move.passed { it.player == @player })
    and @move.best.at >= now - 24h * 14
    and @move.best.number >= (state.visits.row(@player) else 0)
    and @move.best.number >= (last_alert(state, @player)?.next_number else 0)
    and @move.best.number >= (state.alerts_from else state.next_number)
}

// Whether this is its player's last alert, and covers its own score. `State.rules` keeps that
// covered, so no later alert about it could be fair.
spec fn Notice.is_recorded(self, state: State, now: Moment) -> Bool {
  last_alert(state, @player) == Alert { at: now, next_number: state.next_number }
    and @move.best.number < state.next_number
}

// Returns the alerts to send now, and records each as its player's last. If time runs out, the
// players who are left stay due.
pub fn hand_over(
  edit state: State,
  limit: Size,
  quiet: Duration,
  now: Moment,
  time_used: fn() -> Duration,
) -> List<Notice> {
  claim identical(state, State { ..old state, inboxes: state.inboxes, bookmark: state.bookmark })
  claim result.size <= limit
  claim if (old state).is_valid() {
    result.all_distinct(it => it.player) and every notice in result {
      notice.is_fair(old state, now) and notice.is_recorded(state, now)
    }
  }

  claim keeps_other_alerts(old state, state, result)

  revive(edit state, now)
  var notices = List<Notice>(), round = Round(state.bookmark)
  while notices.size < limit {
    invariant notices.size <= limit and keeps_other_alerts(old state, state, notices)

    // An alert covers every score so far, so its player can't have a second in this call.
    invariant if (old state).is_valid() {
      notices.all_distinct(it => it.player) and every notice in notices {
        notice.is_fair(old state, now) and notice.is_recorded(state, now)
      }
    }

    turn = round.next_turn(state, quiet, now) else break
    spec before = state
    if collect(edit state, turn.1, now) is some(notice) {
      prove if (old state).is_valid() {
        before.is_valid() and notice.move.is_true(old state, turn.1)
      } by {
        prove before.is_valid()
        notice.move.stays_true(before, old state, turn.1)
      }

      notices.push(notice)
    }

    round.move_past(turn, time_used(), has_alerts: not notices.is_empty())
  }

  state.bookmark = round.next_bookmark
  notices
}

spec fn keeps_alerts(before: State, after: State) -> Bool {
  every player: Text { last_alert(after, player) == last_alert(before, player) }
}

spec fn keeps_other_alerts(before: State, after: State, notices: [Notice]) -> Bool {
  every player: Text {
    last_alert(after, player) == last_alert(before, player)
      or any it in notices { it.player == player }
  }
}

// Puts back in line the inboxes that were found empty before the clock was set back.
fn revive(edit state: State, now: Moment) {
  claim identical(state, State { ..old state, inboxes: state.inboxes })
  claim keeps_alerts(old state, state)

  for player in state.inboxes.all_by(it => it.empty).after(now).keys() {
    _ = state.inboxes.update(player, inbox => { inbox.found_empty_at = none })
  }
}

// Empties the player's inbox. Returns none if no story was waiting.
fn collect(edit state: State, player: Str, now: Moment) -> Notice? {
  claim identical(state, State { ..old state, inboxes: state.inboxes })
  claim state.inboxes.differs_only_at(old state.inboxes, player)
  claim match result {
    some(notice) => notice.player == player
      and if (old state).is_valid() {
        notice.is_fair(old state, now) and notice.is_recorded(state, now)
      }
    none => last_alert(state, player) == last_alert(old state, player)
  }

  var shortlist = List<Move>(), count = 0
  each_waiting(state, player, now, move => {
    invariant every it in shortlist { it.best.number >= first_alertable(state, player) }

    count += 1
    shortlist.push(move)
    if shortlist.size == max_held and selection.weightiest(shortlist, player) is some(kept) {
      shortlist = [kept]
    }
  })

  first = selection.weightiest(shortlist, player) else {
    _ = state.inboxes.update(player, inbox => { inbox.found_empty_at = now })
    return none
  }

  move = passes.in_full(first, state, player, now)
  state.inboxes.put(player, Inbox { last_alert: Alert { at: now, next_number: state.next_number } })
  Notice { player, move, more: count - 1 }
}

// Returns the number of the first score that the player may be alerted to.
fn first_alertable(state: State, player: Str) -> Int {
  after_alert = first_uncovered(state.inboxes.get(player))
  after_upgrade = state.alerts_from else state.next_number
  max(visits.first_unseen(state, player), max(after_alert, after_upgrade))
}

fn each_waiting(state: State, player: Str, now: Moment, visit: fn(take Move)) {
  from = state.inboxes.get(player)?.search_from else return
  passes.each_since(state, player, max(from, first_alertable(state, player)), now, visit)
}

// Marks the friends whom the next score overtakes. It mustn't have been added yet.
pub fn note_score(edit state: State, player: Str, level: Str, points: Points) {
  claim identical(state, State {
    ..old state,
    inboxes: state.inboxes,
    alerts_from: state.alerts_from,
  })

  if state.alerts_from is none { state.alerts_from = state.next_number }
  own = bests.best_points(state, player, level)
  if not bests.beats(points, own) { return }

  for (_, friend) in state.friendships.all().under(player).keys() {
    theirs = bests.best_points(state, friend, level) else continue
    was_ahead = own is some(it) and it > theirs
    if not was_ahead and points > theirs { mark(edit state, friend, state.next_number) }
  }
}

// Without the best that was struck, its player may have been overtaken, or their later scores may
// have overtaken a friend.
pub fn note_strike(edit state: State, player: Str, level: Str) {
  claim identical(state, State { ..old state, inboxes: state.inboxes })
  claim keeps_alerts(old state, state)

  mark(edit state, player, 0)
  for (_, friend) in state.friendships.all().under(player).keys() {
    if bests.has_played(state, friend, level) { mark(edit state, friend, 0) }
  }
}

// Saves a later call the search, if the player has seen every score.
pub fn note_visit(edit state: State, player: Str) {
  claim identical(state, State { ..old state, inboxes: state.inboxes })

  inbox = state.inboxes.get(player) else return
  if inbox.search_from is not none and visits.first_unseen(state, player) == state.next_number {
    state.inboxes.put(player, Inbox { last_alert: inbox.last_alert })
  }
}

// Notes that a score with this number, or a later one, may have a story waiting for the player.
fn mark(edit state: State, player: Str, number: Int) {
  claim identical(state, State { ..old state, inboxes: state.inboxes })
  claim keeps_alerts(old state, state)

  inbox = state.inboxes.get(player) else Inbox {}
  search_from = min(number, inbox.search_from else number)
  marked = Inbox { ..inbox, search_from, found_empty_at: none }
  if marked != inbox { state.inboxes.put(player, marked) }
}
