// Keeps track of the players for whom a story may be waiting, so that a call for alerts needn't
// look at the others. No story is stored: a mark only says that it's worth searching.

import ./bests
import ./state { Inbox, ScoreKey, State }
import ./stories { Move }
import ./visits

// Returns the number of the first score that the player may be alerted to.
pub fn first_alertable(state: State, player: Str) -> Int {
  after_alert = state.inboxes.get(player)?.last_alert?.next_number else 0
  after_upgrade = state.alerts_from else state.next_number
  max(visits.first_unseen(state, player), max(after_alert, after_upgrade))
}

pub fn waiting_for(state: State, player: Str, now: Moment) -> List<Move> {
  from = state.inboxes.get(player)?.search_from else return []
  stories.find_passes(state, player, max(from, first_alertable(state, player)), now)
}

// Marks the friends whom the next score overtakes. Call it just before `bests.add_score`.
pub fn note_score(edit state: State, player: Str, level: Str, points: Int) {
  claim identical(state, State {
    ..old state,
    inboxes: state.inboxes,
    alerts_from: state.alerts_from,
  })

  if state.alerts_from is none { state.alerts_from = state.next_number }
  own = bests.best_points(state, player, level)
  if points <= own { return }

  for (_, friend) in state.friendships.all().under(player).keys() {
    theirs = bests.best_points(state, friend, level)
    if max(own, 0) <= theirs < points { mark(edit state, friend, state.next_number) }
  }
}

// Without a best, its player may have been overtaken, or their later scores may have overtaken a
// friend. Call it just before `bests.strike_score`.
pub fn note_strike(edit state: State, key: ScoreKey) {
  claim identical(state, State { ..old state, inboxes: state.inboxes })

  if not state.bests.has(key) { return }

  (player, level, _) = key
  mark(edit state, player, 0)
  for (_, friend) in state.friendships.all().under(player).keys() {
    if state.bests.count_under((friend, level)) > 0 { mark(edit state, friend, 0) }
  }
}

// Notes that a score with this number, or a later one, may have a story waiting for the player.
fn mark(edit state: State, player: Str, number: Int) {
  claim identical(state, State { ..old state, inboxes: state.inboxes })

  inbox = state.inboxes.get(player) else Inbox {}
  search_from = min(number, inbox.search_from else number)
  marked = Inbox { ..inbox, search_from, found_empty_at: none }
  if marked != inbox { state.inboxes.put(player, marked) }
}
