import random
import ./changes
import ./model { Model }
import ./seasons { Step }
import ./state { Score }
import ./worlds { World }

const players: [Str] = ["ann", "bo", "cy", "di"]
const crowd: [Str] = ["ann", "bo", "cy", "di", "ed", "flo", "gus", "hal"]

fn World.waiting(self, player: Str) -> List<Text> {
  var found = List<Text>()
  each_waiting(@state, player, @now(), it => {
    found.push("{it.player} {it.best.points} on {it.level}")
  })

  found.sorted()
}

fn season(seed: u64) -> List<Step> { seasons.draw(seed, players, ["1", "10"], 100) }

test "just the players and stories of the plain model are waiting, and are handed over" (
  seed: u64,
) {
  var world = World {}, model = Model()
  for turn, step in season(seed) {
    world.apply(turn, step)
    model.apply(turn, step, world.now())
    if step is :call(limit, quiet) {
      alerted = model.hand_over(turn, limit, quiet, players, world.now())
      expect world.last_notices.map(it => (it.player, it.more + 1))
        == alerted.map(((player, waiting)) => (player, waiting.size))
    }

    owner = players[turn % 4]
    scores = model.waiting(owner, players, world.now()).map(it => it.score)
    expect world.waiting(owner)
      == scores.map(it => "{it.player} {it.points} on {it.level}").sorted()
  }
}

test "a player is alerted to a score once at most, while that friend isn't behind and she hasn't seen it" (
  seed: u64,
) {
  var world = World {}, known = Set<(Text, Int)>()
  for turn, step in season(seed) {
    world.apply(turn, step)
    if step is :visit(player) {
      for number in 0..world.state.next_number { known.add((player, number)) }
    }

    if step is not :call(_, _) { continue }
    for notice in world.last_notices {
      Notice { player, move, .. } = notice
      expect not known.has((player, move.best.number))
      known.add((player, move.best.number))

      score = world.state.scores.get((move.player, move.level, move.best.number))
      expect score is some(it)
        and it.strike is none
        and world.state.friendships.has((player, move.player))
      own = world.state.scores.all().under((player, move.level)).values()
      theirs = bests.best_points(world.state, move.player, move.level) else panic("no best")
      expect own.all(it => it.strike is not none or it.points <= theirs)
    }
  }
}

test "the random seasons reach alerts that cover several stories, and comebacks" {
  var notices = List<Notice>()
  for seed in 0..10 {
    var world = World {}
    for turn, step in season(u64(seed)) {
      world.apply(turn, step)
      if step is :call(_, _) { notices += world.last_notices }
    }
  }

  expect notices.any(it => it.more > 0) and notices.any(it => it.move.is_comeback())
}

// Returns a world in which Bo has just passed Ann.
fn after_a_pass() -> World {
  var world = World {}
  for step in [Step.befriend("ann", "bo"), :score("ann", "1", 1), :score("bo", "1", 2)] {
    world.apply(0, step)
  }

  world
}

test "a story that was too old for one call waits again if the clock is set back" {
  var world = after_a_pass()
  for (days, count) in [(15, 0), (-1, 1), (0, 0)] {
    world.apply(0, :pass_days(days))
    world.apply(0, :call(50, 0s))
    expect world.last_notices.size == count
  }
}

test "a visit takes its player out of the queue, unless a score came while the feed was made" {
  var world = after_a_pass()
  missed = each(0, 1)
  changes.record_visit(edit world.state, "ann", world.state.next_number - missed)
  expect Round(none).next_turn(world.state, 0s, world.now())?.1 == [none, some("ann")][missed]
  expect world.waiting("ann").size == missed
}

test "a call that runs out of time hands over what it has, and the others stay due" {
  var world = after_a_pass()
  for step in [Step.score("bo", "2", 1), :score("ann", "2", 2)] { world.apply(0, step) }
  for player in ["ann", "bo"] { expect world.call_in_haste(1) == [player] }
}

// Returns a world after a random season with no calls, and the players who are then due, in order.
fn with_many_due(seed: u64) -> (World, List<Text>) {
  var world = World {}, model = Model()
  for turn, step in seasons.draw(seed, crowd, ["1", "10"], 100) {
    if step is :call(_, _) { continue }
    world.apply(turn, step)
    model.apply(turn, step, world.now())
  }

  due = model.hand_over(100, crowd.size, 0s, crowd, world.now()).map(((player, _)) => player)
  (world, due)
}

// Makes a call that's out of time after this many searches, and returns whom it alerted.
fn World.call_in_haste(edit self, search_count: Int) -> List<Text> {
  var searches = 0
  notices = hand_over(edit @state, 50, 0s, @now(), () => {
    searches += 1
    (rounds.search_time + 1ms) * searches / search_count
  })

  notices.map(it => it.player)
}

test "calls that stop early reach everyone who's due, in order" (seed: u64) {
  (start, due) = with_many_due(seed)
  var world = start, alerted = List<Text>(), rng = random.new(seed)
  for _ in crowd { alerted += world.call_in_haste(1 + rng.below(4)) }
  expect alerted == due
}

test "no scores or strikes between calls keep a player from an alert that's due" (seed: u64) {
  (start, due) = with_many_due(seed)
  var world = start, alerted = List<Text>(), rng = random.new(seed)
  cheaters = crowd.filter(_ => rng.below(2) == 0)
  for _ in 0..crowd.size * crowd.size {
    for cheater in cheaters {
      world.apply(100, :score(cheater, ["1", "10"][rng.below(2)], 999))
      world.apply(101, :strike(100))
    }

    alerted += world.call_in_haste(1 + rng.below(4))
    if alerted.size == due.size { break }
  }

  expect alerted.sorted() == due
}

test "a player who has become due since a call passed her by still goes first" {
  var world = World {}
  for step in [
    Step.befriend("ann", "bo"),
    :befriend("cy", "di"),
    :score("ann", "1", 1),
    :score("cy", "1", 1),
    :score("di", "1", 2),
    :score("bo", "1", 999),
    :strike(0),
  ] {
    world.apply(0, step)
  }

  expect world.call_in_haste(2).is_empty()
  world.apply(0, :score("bo", "1", 2))
  expect world.call_in_haste(2) == ["ann", "cy"]
}

test "an alert has the weightiest story, wherever it is among more than a search holds" {
  var world = World {}
  world.apply(0, :befriend("ann", "bo"))
  last = each(0, max_held - 1, max_held, max_held * 2)
  for level in List.filled_by(max_held * 2 + 1, i => i).sorted_by(it => it == last) {
    world.apply(0, :score("ann", level.zero_pad(4), 1))
    world.apply(0, :score("bo", level.zero_pad(4), 2))
  }

  world.apply(0, :call(50, 0s))
  expect world.last_notices.map(it => (it.move.level, it.more))
    == [(last.zero_pad(4), max_held * 2)]
}

test "the quiet time ends on the dot, and one of 0 holds nobody back if the clock is set back" {
  var world = after_a_pass()
  world.apply(0, :call(50, 0s))
  for step in [Step.score("ann", "2", 1), :score("bo", "2", 2)] { world.apply(0, step) }
  (delay, quiet, count) =
    each((4h - 1us, 4h, 0), (4h, 4h, 1), (0s, 0s, 1), (-1h, 0s, 1), (-1h, 1s, 0))
  expect hand_over(edit world.state, 50, quiet, world.now() + delay, () => 0s).size == count
}

test "a score marks only the friends whom it overtakes" {
  var world = World {}
  for name in ["ahead", "level", "passed", "behind", "stranger"] {
    points = match name {
      "ahead" => 30
      "level" => 20
      "behind" => 5
      else => 10
    }

    world.apply(0, :score(name, "1", points))
  }

  world.apply(0, :score("ann", "1", 10))
  for name in ["ahead", "level", "passed", "behind", "absent"] {
    world.apply(0, :befriend("ann", name))
  }

  world.apply(0, :score("ann", "1", 20))
  expect world.state.inboxes.all().keys() == ["passed"]
}

test "a score from before the server had alerts never waits, even if a strike brings it to light" {
  var world = World {}
  world.apply(0, :befriend("ann", "bo"))
  for (player, level, points) in [
    ("ann", "1", 1),
    ("bo", "1", 2),
    ("ann", "1", 3),
    ("ann", "2", 1),
  ] {
    score = Score { id: "old {world.state.next_number}", points, at: world.now() }
    world.keys[world.state.next_number] = (player, level, world.state.next_number)
    bests.add_score(edit world.state, player, level, score)
  }

  has_new_score = each(false, true)
  if has_new_score { world.apply(4, :score("bo", "2", 2)) }
  world.apply(5, :strike(2))
  expect world.waiting("ann") == if has_new_score { ["bo 2 on 2"] } else { List<Text>() }
  expect world.waiting("bo").is_empty()
}
