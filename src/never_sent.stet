// What it means for a score never to have been sent.
//
// `real` is a server that was sent the score with the number `gone`, and `honest` is one that got
// all the same requests but that one. So every later score, friendship and visit has a lower number
// there.
//
// This file shows that the two stay alike through any requests. The files in never_sent/ follow
// them through each step of making a reply, to `feed.replies_agree` and `ranking.replies_agree`.
// For several struck scores, take them away one at a time. In those files, a name that ends in 2
// is the honest server's.

import ./alike { both_or_neither }
import ./bests { best_at, standing }
import ./changes
import ./circle
import ./friends
import ./inboxes
import ./state { Best, Friendship, KeptReply, Score, ScoreKey, State, Strike }
import ./strikes

pub spec fn shifted(number: Int, gone: Int) -> Int {
  if number > gone { number - 1 } else { number }
}

spec fn shifted_key(key: ScoreKey, gone: Int) -> ScoreKey { (key.0, key.1, shifted(key.2, gone)) }

// The ids are left out, since they're random.
spec fn same_score(real: Score, honest: Score) -> Bool {
  (real.points, real.at) == (honest.points, honest.at)
    and (real.strike is none) == (honest.strike is none)
}

spec fn same_friendship(real: Friendship, honest: Friendship, gone: Int) -> Bool {
  honest.since == real.since and honest.first_number == shifted(real.first_number, gone)
}

pub spec fn same_friendships(real: State, honest: State, gone: Int) -> Bool {
  every pair: (Text, Text) {
    both_or_neither(
      real.friendships.row(pair),
      honest.friendships.row(pair),
      (a, b) => same_friendship(a, b, gone),
    )
  }
}

spec fn same_visits(real: State, honest: State, gone: Int) -> Bool {
  every player: Text {
    (honest.visits.row(player) else 0) == shifted(real.visits.row(player) else 0, gone)
  }
}

spec fn same_scores(real: State, honest: State, gone: Int) -> Bool {
  every key: ScoreKey {
    key.2 == gone
      or both_or_neither(
        real.scores.row(key),
        honest.scores.row(shifted_key(key, gone)),
        same_score,
      )
  }
}

spec fn same_requests_and_quotas(real: State, honest: State) -> Bool {
  (every pair: (Text, Text) { real.requests.row(pair) == honest.requests.row(pair) })
    and every player: Text {
      real.requests.count_in(:under(player)) == honest.requests.count_in(:under(player))
        and real.friendships.count_in(:under(player)) == honest.friendships.count_in(:under(player))
    }
}

pub spec fn is_without(real: State, honest: State, gone: Int) -> Bool {
  real.is_valid()
    and honest.is_valid()
    and 0 <= gone < real.next_number
    and honest.next_number == real.next_number - 1
    and same_scores(real, honest, gone)
    and same_friendships(real, honest, gone)
    and same_requests_and_quotas(real, honest)
    and same_visits(real, honest, gone)
}

pub spec fn same_best(real: Best, honest: Best, gone: Int) -> Bool {
  real.number != gone
    and honest.number == shifted(real.number, gone)
    and (real.points, real.at) == (honest.points, honest.at)
}

// Whether each of the player's bests on this level has its like on the other server.
pub spec fn same_bests(real: State, honest: State, gone: Int, player: Text, level: Text) -> Bool {
  (every number: Int {
    if best_at(real, (player, level, number)) is some(best) {
      best_at(honest, (player, level, shifted(number, gone))) is some(other)
        and same_best(best, other, gone)
    }
  })
    and every number: Int {
      if best_at(honest, (player, level, number)) is some(other) {
        any was: Int {
          best_at(real, (player, level, was)) is some(best) and same_best(best, other, gone)
        }
      }
    }
}

proof fn same_personal_best(
  real: State,
  honest: State,
  gone: Int,
  player: Text,
  level: Text,
  number: Int,
) {
  require is_without(real, honest, gone), standing(real, (player, level, gone)) is none
  require number != gone, 0 <= number < real.next_number
  claim both_or_neither(
    best_at(real, (player, level, number)),
    best_at(honest, (player, level, shifted(number, gone))),
    (a, b) => same_best(a, b, gone),
  )

  key = (player, level, number)

  // On both servers, whether it's a best depends only on the earlier scores that stand.
  bests.are_just_the_personal_bests(real, key)
  bests.are_just_the_personal_bests(honest, shifted_key(key, gone))
  prove every earlier: Int {
    if 0 <= earlier < shifted(number, gone)
        and standing(honest, (player, level, earlier)) is some(score) {
      was = if earlier >= gone { earlier + 1 } else { earlier }
      was < number and standing(real, (player, level, was))?.points == score.points
    }
  }
}

// A score that doesn't stand makes no difference to the bests, but for their numbers.
pub proof fn bests_are_renumbered(
  real: State,
  honest: State,
  gone: Int,
  player: Text,
  level: Text,
) {
  require is_without(real, honest, gone), standing(real, (player, level, gone)) is none
  claim same_bests(real, honest, gone, player, level)

  prove every number: Int {
    if best_at(real, (player, level, number)) is some(best) {
      best_at(honest, (player, level, shifted(number, gone))) is some(other)
        and same_best(best, other, gone)
    }
  } by {
    same_personal_best(real, honest, gone, player, level, number)
  }

  prove every number: Int {
    if best_at(honest, (player, level, number)) is some(other) {
      any was: Int {
        best_at(real, (player, level, was)) is some(best) and same_best(best, other, gone)
      }
    }
  } by {
    same_personal_best(
      real,
      honest,
      gone,
      player,
      level,
      if number >= gone { number + 1 } else { number },
    )
  }
}

// Nor does it make a difference to which score is its player's latest.
pub proof fn latest_is_renumbered(
  real: State,
  honest: State,
  gone: Int,
  player: Text,
  level: Text,
  latest: Int?,
  honest_latest: Int?,
) {
  require is_without(real, honest, gone), standing(real, (player, level, gone)) is none
  require bests.is_latest_score(latest, real, player, level)
  require bests.is_latest_score(honest_latest, honest, player, level)
  claim both_or_neither(latest, honest_latest, (a, b) => a != gone and b == shifted(a, gone))

  prove if honest_latest is some(number) {
    standing(real, (player, level, if number >= gone { number + 1 } else { number })) is not none
  }
}

// Each function below plays one request on both servers, and returns whether they're still alike.

// The servers part when just one of them is sent a score.
pub fn when_sent(edit real: State, player: Str, level: Str, score: Score) -> ProofOnly<Bool>
    fails nothing {
  require score.strike is none
  proved require real.is_valid()
  claim result

  spec honest = real
  changes.add_score(edit real, player, level, score)
  proof_only(is_without(real, honest, honest.next_number))
}

pub fn after_a_score(
  edit real: State,
  edit honest: State,
  gone: Int,
  player: Str,
  level: Str,
  score: Score,
  other_id: Str,
) -> ProofOnly<Bool> fails nothing {
  require score.strike is none
  proved require is_without(real, honest, gone)
  claim result

  changes.add_score(edit real, player, level, score)
  changes.add_score(edit honest, player, level, Score { ..score, id: other_id })
  proof_only(is_without(real, honest, gone))
}

// Only the real server can be asked to strike the score that's gone, which hides it from everyone.
// One server may need more batches than the other, so this is the try that succeeds on both.
pub fn after_a_strike(
  edit real: State,
  edit honest: State,
  gone: Int,
  key: ScoreKey,
  strike: Strike,
) -> ProofOnly<Bool> fails nothing {
  proved require is_without(real, honest, gone)
  claim result

  var is_struck = changes.try_strike(edit real, key, strike)
  if is_struck and key.2 != gone {
    honest_key = (key.0, key.1, if key.2 > gone { key.2 - 1 } else { key.2 })
    is_struck = changes.try_strike(edit honest, honest_key, strike)
  }

  proof_only(
    if is_struck {
      is_without(real, honest, gone) and every reader: Text {
        if key.2 == gone { circle.is_hidden_from(reader, real, honest, gone) }
      }
    }
  )
}

// A strike that's only been prepared, or partly abandoned, makes no difference on either server.
pub fn after_a_batch(
  edit real: State,
  edit honest: State,
  gone: Int,
  is_to_real: Bool,
  is_abandoned: Bool,
  key: ScoreKey,
  size: strikes.BatchSize,
) -> ProofOnly<Bool> fails nothing {
  proved require is_without(real, honest, gone)
  claim result

  match (is_to_real, is_abandoned) {
    (true, false) => _ = strikes.prepare(edit real, key, size)
    (true, true) => _ = strikes.undo_batch(edit real, key.0, key.1, size)
    (false, false) => _ = strikes.prepare(edit honest, key, size)
    (false, true) => _ = strikes.undo_batch(edit honest, key.0, key.1, size)
  }

  proof_only(is_without(real, honest, gone))
}

pub fn after_befriending(
  edit real: State,
  edit honest: State,
  gone: Int,
  player: Str,
  other: Str,
  now: Moment,
) -> ProofOnly<Bool> fails nothing {
  proved require is_without(real, honest, gone)
  claim result

  real_status = some(friends.befriend(edit real, player, other, now)) catch _ { none }
  honest_status = some(friends.befriend(edit honest, player, other, now)) catch _ { none }

  // Taking these one at a time keeps the search short.
  prove real.is_valid() and honest.is_valid()
  prove same_friendships(real, honest, gone)
  prove same_requests_and_quotas(real, honest)
  proof_only(real_status == honest_status and is_without(real, honest, gone))
}

pub fn after_unfriending(
  edit real: State,
  edit honest: State,
  gone: Int,
  player: Str,
  other: Str,
) -> ProofOnly<Bool> fails nothing {
  proved require is_without(real, honest, gone)
  claim result

  had_any = friends.unfriend(edit real, player, other)
  honest_had_any = friends.unfriend(edit honest, player, other)
  proof_only(had_any == honest_had_any and is_without(real, honest, gone))
}

// The feed that was opened may be from any earlier time, when `next_number` was the real server's.
pub fn after_a_visit(
  edit real: State,
  edit honest: State,
  gone: Int,
  player: Str,
  next_number: Int,
) -> ProofOnly<Bool> fails nothing {
  require next_number <= real.next_number
  proved require is_without(real, honest, gone)
  claim result

  changes.record_visit(edit real, player, next_number)
  changes.record_visit(
    edit honest,
    player,
    if next_number > gone { next_number - 1 } else { next_number },
  )
  proof_only(is_without(real, honest, gone))
}

// The two may hand over different alerts, so this calls just one of them. That makes no difference.
pub fn after_a_call(
  edit real: State,
  edit honest: State,
  gone: Int,
  is_to_real: Bool,
  limit: Size,
  quiet: Duration,
  now: Moment,
  time_used: fn() -> Duration,
) -> ProofOnly<Bool> fails nothing {
  proved require is_without(real, honest, gone)
  claim result

  if is_to_real {
    _ = inboxes.hand_over(edit real, limit, quiet, now, time_used)
  } else {
    _ = inboxes.hand_over(edit honest, limit, quiet, now, time_used)
  }

  proof_only(is_without(real, honest, gone))
}

// Nor does it matter which replies either keeps for retries, or sweeps away.
pub fn after_a_receipt(
  edit real: State,
  edit honest: State,
  gone: Int,
  is_to_real: Bool,
  id: Str,
  reply: KeptReply?,
) -> ProofOnly<Bool> fails nothing {
  proved require is_without(real, honest, gone)
  claim result

  edit replies = if is_to_real { real.replies } else { honest.replies }
  match reply {
    some(kept) => replies.put(id, kept)
    none => replies.remove(id)
  }

  proof_only(is_without(real, honest, gone))
}
