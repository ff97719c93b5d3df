// The stored data, and the rules that every change to it has to follow.

import json { Json }
import server/saved_state { Tx }
import server/store
import ./bests
import ./friends
import ./visits

// These aren't ranks: no role may do what another may.
pub const player_role = 0
pub const game_role = 1
pub const moderator_role = 2

// Every JSON reader can hold a number of this size exactly.
pub type Points = Int where 0 <= it <= 999_999_999_999_999

pub type Level = Text
  where 1 <= it.size <= 64
      and it.bytes.all(b => b.is_letter() or b.is_digit() or b == '-' or b == '_'),
    "must be 1 to 64 ASCII letters, digits, hyphens or underscores"

// A score's player, its level and its number. Scores are numbered as they arrive, so a lower number
// is an earlier score, whatever the clock said. Numbers are never shown to players, since their
// gaps would tell of other scores.
pub type ScoreKey = (Text, Text, Int)

pub type Reason = Text
  where not it.is_blank() and it.char_count() <= 500, "must be 1 to 500 characters"

pub data Strike is Json { by: Text, reason: Reason, at: Moment }
pub data Score { id: Text, points: Points, at: Moment, strike: Strike? = none }

// An id begins with the time when it was made, which is seldom shared. To save memory, only that
// part is indexed, so it takes one of `State.rules` to keep ids unique.
const id_time_size = 14

// `standing` has the scores that haven't been struck.
pub data ScoreIndexes { id: store.Index<Text>, standing: store.Index<ScoreKey> }

pub ScoreIndexes is store.Indexes<ScoreKey, Score> {
  fn add_keys(edit self, key: ScoreKey, score: Score) {
    @id.add(score.id.first_bytes(id_time_size))
    if score.strike is none { @standing.add(key) }
  }
}

// A personal best: a score that's higher than all of its player's earlier ones on that level.
// Struck scores don't count.
pub data Best { number: Int, points: Points, at: Moment }

pub data BestIndexes {
  rank: store.Index<(Text, Int, Int)>,
  recent: store.Index<(Text, Moment)>,
  arrival: store.Index<(Text, Int)>,
}

pub BestIndexes is store.Indexes<ScoreKey, Best> {
  fn add_keys(edit self, key: ScoreKey, best: Best) {
    @rank.add((key.1, -best.points, best.number))
    @recent.add((key.0, best.at))
    @arrival.add((key.0, key.2))
  }
}

// A strike that's being prepared, of the best with this number. Its player's rows of `bests` on
// that level, after it and before `until`, are held back: they'll only be bests once it's struck.
pub data Preparation { number: Int, until: Int }

pub fn Preparation.holds(self, number: Int) -> Bool { @number < number < @until }

// Other writes wait for a change, and the store drops one that keeps them waiting for long.
pub const max_bests_per_change = 1_000

pub const max_friends = 500
pub const max_sent_requests = 500

// `first_number` is the number of the first score that can make a story for the two friends.
pub data Friendship { since: Moment, first_number: Int }

pub data RequestIndexes { received: store.Index<(Text, Moment)> }

pub RequestIndexes is store.Indexes<(Text, Text), Moment> {
  fn add_keys(edit self, key: (Text, Text), sent_at: Moment) { @received.add((key.1, sent_at)) }
}

// `next_number` is the number of the first score that arrived after the alert.
pub data Alert { at: Moment, next_number: Int }

pub data Inbox {
  last_alert: Alert? = none,

  // No story of an earlier score is waiting. It's none if no story at all is.
  search_from: Int? = none,

  // When a search found nothing, if nobody has passed the player since. That holds from then on,
  // but a clock that's set back may revive a story that was too old.
  found_empty_at: Moment? = none,
}

const before_any_clock = Moment.from_seconds(-500_000_000_000)

// A place in the line for alerts: when the player last had one, and their id. Ids are in the order
// in which players signed up.
pub type Turn = (Moment, Text)

// A player who has never had an alert has gone the longest without one.
fn Inbox.alerted_at(self) -> Moment { @last_alert?.at else before_any_clock }

// Returns the number of the first score that arrived after the last alert.
pub fn first_uncovered(inbox: Inbox?) -> Int { inbox?.last_alert?.next_number else 0 }

// Those still to be searched are found by their turn, and the others by `found_empty_at`.
pub data InboxIndexes { unsearched: store.Index<Turn>, empty: store.Index<Moment> }

pub InboxIndexes is store.Indexes<Text, Inbox> {
  fn add_keys(edit self, player: Text, inbox: Inbox) {
    if inbox.search_from is none { return }
    match inbox.found_empty_at {
      some(at) => @empty.add(at)
      none => @unsearched.add((inbox.alerted_at(), player))
    }
  }
}

// The JSON of a reply, for a retry of its request.
pub data KeptReply { body: Text, at: Moment }

pub data ReplyIndexes { age: store.Index<Moment> }

pub ReplyIndexes is store.Indexes<Text, KeptReply> {
  fn add_keys(edit self, _id: Text, reply: KeptReply) { @age.add(reply.at) }
}

pub type State {
  pub scores: store.Table<ScoreKey, Score, store.InMemory, ScoreIndexes> = store.Table(),
  pub bests: store.Table<ScoreKey, Best, store.InMemory, BestIndexes> = store.Table(),
  pub next_number: Int = 0,

  // By player and level.
  pub preparations: store.Table<(Text, Text), Preparation> = store.Table(),

  // By who asked, and whom.
  pub requests: store.Table<(Text, Text), Moment, store.InMemory, RequestIndexes> = store.Table(),

  // By player and friend, so each friendship has two rows.
  pub friendships: store.Table<(Text, Text), Friendship> = store.Table(),

  // By player, the number of the first score that arrived after their last visit.
  pub visits: store.Table<Text, Int> = store.Table(),

  // By player.
  pub inboxes: store.Table<Text, Inbox, store.InMemory, InboxIndexes> = store.Table(),

  // The number of the first score that arrived once the server had alerts.
  pub alerts_from: Int? = none,

  // How far the last call for alerts got, if it ran out of time before it found any.
  pub bookmark: Turn? = none,

  // By the id on their receipts.
  pub replies: store.Table<Text, KeptReply, store.InMemory, ReplyIndexes> = store.Table(),
}

pub State is store.Tables

pub fn State.key_of(self, score_id: Str) -> ScoreKey? {
  @keys_near(score_id).first_where(key => @scores.get(key)?.id == score_id)
}

fn State.is_id_shared(self, score_id: Str) -> Bool {
  keys = @keys_near(score_id)
  keys.size > 1 and keys.count(key => @scores.get(key)?.id == score_id) > 1
}

// Returns the keys of the scores whose ids begin as this one does.
fn State.keys_near(self, score_id: Str) -> List<ScoreKey> {
  @scores.all_with_key(it => it.id, score_id.first_bytes(id_time_size)).keys()
}

// A new server starts out valid, and `rules` has every change keep it so.
pub spec fn State.is_valid(self) -> Bool {
  bests.are_right(self) and friends.are_right(self) and visits.are_right(self)
}

pub const database = saved_state.Database<State>.new()

pub State is saved_state.Stored {
  keeps_members = true

  fn rules(before: State, after: State, edit tx: Tx) {
    // A new table won't compile until it's listed here.
    State {
      scores,
      bests: _,
      next_number: _,
      preparations: _,
      requests,
      friendships,
      visits: _,
      inboxes: _,
      alerts_from: _,
      bookmark: _,
      replies: _,
    } = after

    only_game_adds = scores.all_changes(before.scores, (_, old_score, score) => {
      old_score is not none or (tx.role == game_role and score?.strike is none)
    })

    tx.guard_rule("only the game server adds a score", only_game_adds)

    // The next rule keeps a score's id as it is.
    own_ids = scores.all_changes(before.scores, (_, old_score, score) => {
      old_score is not none or not (score is some(added) and after.is_id_shared(added.id))
    })

    tx.guard_rule("no two scores have one id", own_ids)

    only_struck = scores.all_changes(before.scores, (_, old_score, score) => {
      was = old_score else return true
      tx.role == moderator_role and score is some(now) and Score { ..now, strike: none } == was
    })

    tx.guard_rule("a score changes only by a moderator's strike, which is final", only_struck)

    is_short = (after.bests.size() - before.bests.size()).abs() <= max_bests_per_change
    tx.guard_rule("a change adds or removes only a batch of bests", is_short)

    own_requests = requests.all_changes(before.requests, ((asker, asked), _, sent_at) => {
      asker == tx.user_id or (asked == tx.user_id and sent_at is none)
    })

    kept_own_requests =
      tx.keeps_rule("players send their own requests, and end those they sent or got", own_requests)
    proved require kept_own_requests

    both_agree = friendships.all_changes(before.friendships, ((one, other), _, friendship) => {
      (one == tx.user_id and (friendship is none or before.requests.has((other, one))))
        or (other == tx.user_id and (friendship is none or before.requests.has((one, other))))
    })

    kept_both_agree = tx.keeps_rule(
      "a friendship begins when its request is accepted, and only its players end it",
      both_agree,
    )
    proved require kept_both_agree

    is_mutual = friendships.all_changes(before.friendships, ((one, other), _, friendship) => {
      friendships.get((other, one)) == friendship and (one != other or friendship is none)
    })

    kept_is_mutual =
      tx.keeps_rule("a friendship is between two players, and is the same for both", is_mutual)
    proved require kept_is_mutual

    own_visits = after.visits.all_changes(before.visits, (player, was, now) => {
      player == tx.user_id and now is some(number) and number >= (was else 0)
    })

    kept_own_visits =
      tx.keeps_rule("players make their own visits, and what's seen stays seen", own_visits)
    proved require kept_own_visits

    alerts_stay = after.inboxes.all_changes(before.inboxes, (_, was, now) => {
      now?.last_alert == was?.last_alert
        or (tx.role == game_role
          and now?.last_alert == Alert { at: tx.now, next_number: after.next_number })
    })

    tx.guard_rule("an alert stays until the game server is handed the next", alerts_stay)

    stay_covered = after.inboxes.all_changes(before.inboxes, (_, was, now) => {
      first_uncovered(now) >= first_uncovered(was)
    })

    tx.guard_rule("a score that an alert has covered stays covered", stay_covered)

    if not tx.skips_proof {
      proved require if bests.are_right(before) { bests.are_right(after) }
      proved require if friends.are_right(before) { friends.are_right(after) }
      proved require if visits.are_right(before) { visits.are_right(after) }
      proved require if before.is_valid() { stay_covered }
    }
  }
}
