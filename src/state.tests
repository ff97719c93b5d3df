// These tests break each rule in `State.rules` on purpose. The routes never do, so nothing else
// would notice if a rule were weakened.

const first_score: ScoreKey = ("ann", "1", 0)

fn score_of(points: Points) -> Score { Score { id: "{points}", points, at: Moment.epoch() } }

fn add_friendship(edit state: State, one: Str, other: Str) {
  for key in [(one, other), (other, one)] {
    state.friendships.put(key, Friendship { since: Moment.epoch(), first_number: 0 })
  }
}

// Returns whether the rules let this caller make the edit to a State in which Ann has one score,
// has asked Bo to be friends, is friends with Cy and has seen her score. Cy has had an alert.
fn is_allowed(user_id: Str, role: Int, make_edit: fn(edit State)) -> Bool {
  var before = State { next_number: 1 }
  before.scores.insert(first_score, score_of(10))
  before.requests.insert(("ann", "bo"), Moment.epoch())
  add_friendship(edit before, "ann", "cy")
  before.visits.put("ann", 1)
  before.inboxes.put("cy", Inbox { last_alert: Alert { at: Moment.epoch(), next_number: 1 } })
  var after = copy before, tx = saved_state.fake_tx(user_id, Moment.epoch(), role)
  make_edit(edit after)
  saved_state.run_rules(before, after, edit tx)
  tx.broken_rule is none
}

test "only the game server adds a score" {
  role = each(player_role, game_role, moderator_role)
  expect is_allowed("ann", role, state => state.scores.insert(("ann", "1", 1), score_of(5)))
    == (role == game_role)
}

test "no two scores have one id, though two ids may begin alike" {
  time = "0".repeat(id_time_size)
  (ids, are_unique) = each(
    (["{time}a", "{time}b"], true),
    (["{time}a", "{time}a"], false),
    (["{time}a", score_of(10).id], false),
  )

  expect is_allowed("game", game_role, state => {
    for i, id in ids {
      state.scores.insert(("bo", "2", 1 + i), Score { ..score_of(5), id })
    }
  }) == are_unique
}

test "nobody edits or removes a score" {
  role = each(player_role, game_role, moderator_role)
  expect not is_allowed("ann", role, state => state.scores.put(first_score, score_of(11)))
  expect not is_allowed("ann", role, state => state.scores.remove(first_score))
}

test "only a moderator strikes a score" {
  role = each(player_role, game_role, moderator_role)
  struck = Score {
    ..score_of(10),
    strike: Strike { by: "mo", reason: "false", at: Moment.epoch() },
  }

  expect is_allowed("mo", role, state => state.scores.put(first_score, struck))
    == (role == moderator_role)
}

test "a strike can't be undone" {
  var before = State {}, tx = saved_state.fake_tx("mo", Moment.epoch(), moderator_role)
  strike = Strike { by: "mo", reason: "false", at: Moment.epoch() }
  before.scores.insert(first_score, Score { ..score_of(10), strike })
  var after = copy before
  after.scores.put(first_score, score_of(10))
  saved_state.run_rules(before, after, edit tx)
  expect tx.broken_rule is not none
}

test "players send their own requests, and end those they sent or got" {
  who = each("ann", "bo", "cy")
  expect is_allowed(who, player_role, state => state.requests.insert(("bo", "cy"), Moment.epoch()))
    == (who == "bo")
  expect is_allowed(who, player_role, state => state.requests.remove(("ann", "bo")))
    == (who != "cy")
}

test "only the player who was asked begins a friendship" {
  who = each("ann", "bo", "cy")
  expect is_allowed(who, player_role, state => add_friendship(edit state, "ann", "bo"))
    == (who == "bo")
  expect not is_allowed(who, player_role, state => add_friendship(edit state, "bo", "cy"))
}

test "only its players end a friendship, and it ends for both" {
  who = each("ann", "bo", "cy")
  expect is_allowed(who, player_role, state => state.friendships.clear()) == (who != "bo")
  expect not is_allowed(who, player_role, state => state.friendships.remove(("ann", "cy")))
}

test "players make their own visits, and what's seen stays seen" {
  who = each("ann", "bo")
  expect is_allowed(who, player_role, state => state.visits.put("bo", 1)) == (who == "bo")
  expect not is_allowed(who, player_role, state => state.visits.put("ann", 0))
  expect not is_allowed(who, player_role, state => state.visits.remove("ann"))
}

test "an alert stays until the game server is handed the next" {
  role = each(player_role, game_role, moderator_role)
  alerted = Inbox { last_alert: Alert { at: Moment.epoch(), next_number: 1 } }
  expect is_allowed("ann", role, state => state.inboxes.put("bo", alerted)) == (role == game_role)
  expect not is_allowed("ann", role, state => state.inboxes.remove("cy"))
  for last_alert in [none, some(Alert { at: Moment.epoch(), next_number: 0 })] {
    expect not is_allowed("ann", role, state => state.inboxes.put("cy", Inbox { last_alert }))
  }
}

test "a score that an alert has covered stays covered" {
  expect not is_allowed("game", game_role, state => {
    state.next_number = 0
    state.inboxes.put("cy", Inbox { last_alert: Alert { at: Moment.epoch(), next_number: 0 } })
  })
}

test "a change adds only a batch of bests" {
  extra = each(0, 1)
  expect is_allowed("mo", moderator_role, state => {
    for number in 0..max_bests_per_change + extra {
      state.bests.insert(("ann", "1", number), Best { number, points: number, at: Moment.epoch() })
    }
  }) == (extra == 0)
}
