// Finding a feed's stories should take work in proportion to the circle's bests, however they're
// spread over its members and levels. In a test, CPU time is counted in calls and loop passes, so
// the limit here doesn't depend on the machine.

import random
import tasks
import ./passes
import ./ranking
import ./selection
import ./state { State }
import ./stories
import ./worlds { World }

const friend_count = 500
const score_count = 3_000
const try_count = 20_000

type Players = the_owner | one_friend | two_friends | owner_and_friend | everyone
type Levels = one | a_few | a_new_one_each_time

// Sends a score that's higher than any before it.
fn World.add_highest(edit self, player: Str, level: Str) {
  @apply(0, :score(player, level, @state.next_number))
}

// Every friend has a low score on level 0. After those, each score is the highest yet.
fn world_with(players: Players, levels: Levels) -> World {
  var world = World {}, rng = random.new(1)
  for i in 0..friend_count {
    world.apply(0, :befriend("ann", "p{i}"))
    world.add_highest("p{i}", "0")
  }

  for turn in 0..score_count {
    player = match players {
      :the_owner => "ann"
      :one_friend => "p0"
      :two_friends => "p{rng.below(2)}"
      :owner_and_friend => ["ann", "p0"][rng.below(2)]
      :everyone => if turn % 10 == 0 { "ann" } else { "p{rng.below(friend_count)}" }
    }

    level = match levels {
      :one => 0
      :a_few => rng.below(10)
      :a_new_one_each_time => turn
    }

    world.add_highest(player, "{level}")
  }

  world
}

test "no way of spreading a circle's bests makes its stories slow to find" {
  set_time_limit(2m)
  state = world_with(each(Players.all), each(Levels.all)).state
  limits = tasks.Limits { cpu: :total(8us * state.bests.size()) }
  is_quick = tasks.isolated(limits, () => {
    _ = stories.find(state, "ann", 0, Moment.epoch())
    true
  })

  expect is_quick
}

fn count_passes(state: State, owner: Str) -> Int {
  var count = 0
  passes.each_since(state, owner, 0, Moment.epoch(), _ => { count += 1 })
  count
}

test "no way of spreading a circle's bests makes the passes slow to find" {
  set_time_limit(2m)
  state = world_with(each(Players.all), each(Levels.all)).state
  limits = tasks.Limits { cpu: :total(8us * state.bests.size()) }
  is_quick = tasks.isolated(limits, () => {
    _ = count_passes(state, "ann")
    true
  })

  expect is_quick
}

test "finding the passes doesn't go through the bests from before a friendship" {
  set_time_limit(2m)
  var world = world_with(each(Players.all), each(Levels.all))
  for friend in ["p0", "p1"] { world.apply(0, :befriend("newcomer", friend)) }

  limits = tasks.Limits { cpu: :total(100us) }
  expect tasks.isolated(limits, () => count_passes(world.state, "newcomer")) == 0
}

// Ann and 50 friends take turns on 200 levels, and each score is the highest yet.
fn state_after_rounds(ann_goes_at: Int, round_count: Int) -> State {
  var world = World {}, players = List.filled_by(50, i => "p{i}")
  for friend in players { world.apply(0, :befriend("ann", friend)) }
  players.insert(ann_goes_at, "ann")
  for turn in 0..round_count * 200 {
    for player in players { world.add_highest(player, "{turn % 200}") }
  }

  world.state
}

// A server that's nearly full lets a request have only about a 70th of its memory.
test "a feed or an alert takes little memory, however many stories and comebacks there are" {
  set_time_limit(2m)
  ann_goes_at = each(0, 25, 50)
  state = state_after_rounds(ann_goes_at, each(1, 2))
  limits = tasks.Limits { memory: 600_000 }
  story_count = tasks.isolated(limits, () => {
    selection.choose(stories.find(state, "ann", 0, Moment.epoch()), "ann", 0).size
  })

  pass_count = tasks.isolated(limits, () => { count_passes(state, "ann") })

  expect story_count == 10
  expect pass_count == (50 - ann_goes_at) * 200
}

test "a feed takes little more memory than the bests of one friend's long run" {
  var world = World {}
  world.apply(0, :befriend("ann", "bo"))
  world.apply(0, :score("ann", "1", 5))
  for points in 0..try_count { world.apply(0, :score("bo", "1", points)) }

  limits = tasks.Limits { memory: 64 * try_count }
  expect tasks.isolated(limits, () => stories.find(world.state, "ann", 0, world.now()).size) == 1
}

// Ann sets a best, her friends pass it, and then she makes many tries that don't.
fn state_after_tries(struck_count: Int) -> State {
  var world = World {}
  for friend in ["bo", "cy"] { world.apply(0, :befriend("ann", friend)) }
  for player in ["ann", "bo", "cy"] { world.add_highest(player, "0") }
  for turn in 0..try_count {
    world.apply(turn, :score("ann", "0", 0))
    if turn >= try_count - struck_count { world.apply(turn, :strike(turn)) }
  }

  world.state
}

test "a ranking doesn't go through its reader's tries, however many have been struck" {
  set_time_limit(2m)
  struck_count = each(0, 1, try_count - 1, try_count)
  state = state_after_tries(struck_count)
  limits = tasks.Limits { cpu: :total(1ms) }
  previous = tasks.isolated(limits, () => ranking.of_circle(state, "ann", "0").previous)
  expect previous.size == if struck_count == try_count { 1 } else { 3 }
}

type Run = rising | equal | in_steps
type Order = oldest_first | newest_first | highest_first | shuffled

test "striking a run of scores that never fall takes work in proportion to its length" {
  set_time_limit(2m)
  (run, order) = (each(Run.all), each(Order.all))
  var start = World {}, rng = random.new(1), turns = List.filled_by(score_count, turn => turn)
  points = turns.map(turn => match run {
    :rising => turn
    :equal => 7
    :in_steps => turn / 10
  })

  for turn in turns { start.apply(turn, :score("bo", "1", points[turn])) }
  match order {
    :oldest_first => {}
    :newest_first => turns.reverse()
    :highest_first => turns.sort_by(turn => -points[turn])
    :shuffled => rng.shuffle(edit turns)
  }

  limits = tasks.Limits { cpu: :total(100us * score_count) }
  bests_left = tasks.isolated(limits, () => {
    var world = copy start
    for turn in turns { world.apply(-1, :strike(turn)) }
    world.state.bests.size()
  })

  expect bests_left == 0
}
