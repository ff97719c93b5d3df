import random
import ./ranking
import ./seasons
import ./stories
import ./worlds { World }

const players: [Str] = ["ann", "bo", "cy"]
const levels: [Str] = ["1", "10"]

test "strikes that are half prepared or half abandoned change no feed, ranking or alert" (
  seed: u64,
) {
  var plain = World {}, busy = World {}, rng = random.new(seed)
  for turn, drawn in seasons.draw(seed, players, levels, 100) {
    var step = drawn
    if step is :score(player, level, _) and rng.below(5) == 0 {
      step = :score(player, level, rng.below(30))
    }

    plain.apply(turn, step)
    busy.apply(turn, step)

    keys = busy.state.bests.all().keys()
    if rng.choice(keys) is some(key) {
      for _ in 0..rng.below(4) {
        size = 1 + rng.below(2)
        if prepare(edit busy.state, key, size) == :blocked {
          _ = undo_batch(edit busy.state, key.0, key.1, size)
        }
      }

      if rng.below(4) == 0 { _ = undo_batch(edit busy.state, key.0, key.1, 1) }
    }

    expect busy.last_notices == plain.last_notices
    owner = players[turn % players.size]
    expect stories.find(busy.state, owner, 0, busy.now())
      == stories.find(plain.state, owner, 0, plain.now())
    for level in levels {
      expect ranking.of_circle(busy.state, owner, level)
        == ranking.of_circle(plain.state, owner, level)
    }
  }

  for (player, level) in busy.state.preparations.all().keys() {
    while not undo_batch(edit busy.state, player, level, 1) {}
  }

  expect busy.state.bests.all().to_list() == plain.state.bests.all().to_list()
}

test "a batch ends even if none of the scores that it reads is a best" {
  var world = World {}
  world.apply(0, :score("bo", "1", 999))
  for _ in 0..reads_per_best * 5 { world.apply(1, :score("bo", "1", 0)) }
  expect List.filled_by(3, _ => prepare(edit world.state, ("bo", "1", 0), 2))
    == [:unfinished, :unfinished, :ready]
}
