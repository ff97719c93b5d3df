// Finding a feed's stories should take work in proportion to the circle's bests, however they're
// spread over its members and levels. In a test, CPU time is counted in calls and loop passes, so
// the limit here doesn't depend on the machine.

import random
import tasks
import ./bests
import ./friends
import ./state { Score, State }
import ./stories

const friend_count = 500
const score_count = 3_000

type Players = the_owner | one_friend | two_friends | owner_and_friend | everyone
type Levels = one | a_few | a_new_one_each_time

// Every friend has a low score on level 0. After those, each score is the highest yet.
fn state_with(players: Players, levels: Levels) -> State {
  var state = State {}, rng = random.new(1)
  for i in 0..friend_count {
    _ = friends.befriend(edit state, "ann", "p{i}", Moment.epoch())
    _ = friends.befriend(edit state, "p{i}", "ann", Moment.epoch())
    add_score(edit state, "p{i}", "0")
  }

  for turn in 0..score_count {
    player = match players {
      :the_owner => "ann"
      :one_friend => "p0"
      :two_friends => "p{rng.below(2)}"
      :owner_and_friend => ["ann", "p0"][rng.below(2)]
      :everyone => if turn % 10 == 0 { "ann" } else { "p{rng.below(friend_count)}" }
    }

    level = match levels {
      :one => 0
      :a_few => rng.below(10)
      :a_new_one_each_time => turn
    }

    add_score(edit state, player, "{level}")
  }

  state
}

fn add_score(edit state: State, player: Str, level: Str) {
  score = Score { id: "{state.next_number}", points: state.next_number, at: Moment.epoch() }
  bests.add_score(edit state, player, level, score)
}

test "no way of spreading a circle's bests makes its stories slow to find" {
  set_time_limit(2m)
  state = state_with(each(Players.all), each(Levels.all))
  limits = tasks.Limits { cpu: :total(8us * state.bests.size()) }
  is_quick = tasks.isolated(limits, () => {
    _ = stories.find(state, "ann", Moment.epoch())
    true
  })

  expect is_quick
}

test "no way of spreading a circle's bests makes the passes slow to find" {
  set_time_limit(2m)
  state = state_with(each(Players.all), each(Levels.all))
  limits = tasks.Limits { cpu: :total(8us * state.bests.size()) }
  is_quick = tasks.isolated(limits, () => {
    _ = stories.find_passes(state, "ann", 0, Moment.epoch())
    true
  })

  expect is_quick
}
