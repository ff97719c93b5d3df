// These tests break each rule in `State.rules` on purpose. The routes never do, so nothing else
// would notice if a rule were weakened.

const first_score: ScoreKey = ("ann", "1", 0)

fn score_of(points: Points) -> Score { Score { id: "{points}", points, at: Moment.epoch() } }

// Returns whether the rules let this caller make the edit to a State in which Ann has one score.
fn is_allowed(user_id: Str, role: Int, make_edit: fn(edit State)) -> Bool {
  var before = State { next_number: 1 }
  before.scores.insert(first_score, score_of(10))
  var after = copy before, tx = saved_state.fake_tx(user_id, Moment.epoch(), role)
  make_edit(edit after)
  saved_state.run_rules(before, after, edit tx)
  tx.broken_rule is none
}

test "only the game server adds a score" {
  role = each(player_role, game_role)
  expect is_allowed("ann", role, state => state.scores.insert(("ann", "1", 1), score_of(5)))
    == (role == game_role)
}

test "nobody edits or removes a score" {
  role = each(player_role, game_role)
  expect not is_allowed("ann", role, state => state.scores.put(first_score, score_of(11)))
  expect not is_allowed("ann", role, state => state.scores.remove(first_score))
}
