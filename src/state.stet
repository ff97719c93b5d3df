// The stored data, and the rules that every change to it has to follow.

import server/saved_state { Tx }
import server/store

// These aren't ranks: no role may do what another may.
pub const player_role = 0
pub const game_role = 1

// Every JSON reader can hold a number of this size exactly.
pub type Points = Int where 0 <= it <= 999_999_999_999_999

pub type Level = Text
  where 1 <= it.size <= 64
      and it.bytes.all(b => b.is_letter() or b.is_digit() or b == '-' or b == '_'),
    "must be 1 to 64 ASCII letters, digits, hyphens or underscores"

// A score's player, its level and its number. Scores are numbered as they arrive, so a lower number
// is an earlier score, whatever the clock said. Numbers are never shown, since their gaps would
// tell of other scores.
pub type ScoreKey = (Text, Text, Int)

pub data Score { id: Text, points: Points, at: Moment }

pub type State {
  pub scores: store.Table<ScoreKey, Score> = store.Table(),
  pub next_number: Int = 0,
}

pub State is store.Tables

pub const database = saved_state.Database<State>.new()

pub State is saved_state.Stored {
  keeps_members = true

  fn rules(before: State, after: State, edit tx: Tx) {
    // A new table won't compile until it's listed here.
    State { scores, next_number: _ } = after

    only_game_adds = scores.all_changes(before.scores, (_, old_score, _) => {
      old_score is none and tx.role == game_role
    })

    tx.guard_rule("only the game server adds a score, and nobody edits one", only_game_adds)
  }
}
