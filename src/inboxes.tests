import ./model { Model }
import ./seasons
import ./state { Score }
import ./worlds { World }

const players: [Str] = ["ann", "bo", "cy", "di"]

fn World.waiting(self, player: Str) -> List<Text> {
  waiting_for(@state, player, @now())
    .map(it => "{it.player} {it.best.points} on {it.level}")
    .sorted()
}

test "the marks lead to just the stories that are waiting in the plain model" (seed: u64) {
  var world = World {}, model = Model()
  for turn, step in seasons.draw(seed, players, ["1", "10"], 88) {
    world.apply(turn, step)
    model.apply(turn, step, world.now())

    owner = players[turn % 4]
    scores = model.waiting(owner, players, world.now()).map(it => it.score)
    expect world.waiting(owner)
      == scores.map(it => "{it.player} {it.points} on {it.level}").sorted()
  }
}

test "a score marks only the friends whom it overtakes" {
  var world = World {}
  for name in ["ahead", "level", "passed", "behind", "stranger"] {
    points = match name {
      "ahead" => 30
      "level" => 20
      "behind" => 5
      else => 10
    }

    world.apply(0, :score(name, "1", points))
  }

  world.apply(0, :score("ann", "1", 10))
  for name in ["ahead", "level", "passed", "behind", "absent"] {
    world.apply(0, :befriend("ann", name))
  }

  world.apply(0, :score("ann", "1", 20))
  expect world.state.inboxes.all().keys() == ["passed"]
}

test "a score from before the server had alerts never waits, even if a strike brings it to light" {
  var world = World {}
  world.apply(0, :befriend("ann", "bo"))
  for (player, level, points) in [
    ("ann", "1", 1),
    ("bo", "1", 2),
    ("ann", "1", 3),
    ("ann", "2", 1),
  ] {
    score = Score { id: "old {world.state.next_number}", points, at: world.now() }
    world.keys[world.state.next_number] = (player, level, world.state.next_number)
    bests.add_score(edit world.state, player, level, score)
  }

  has_new_score = each(false, true)
  if has_new_score { world.apply(4, :score("bo", "2", 2)) }
  world.apply(5, :strike(2))
  expect world.waiting("ann") == if has_new_score { ["bo 2 on 2"] } else { List<Text>() }
  expect world.waiting("bo").is_empty()
}
