import random
import ./seasons
import ./worlds { World }

const players: [Str] = ["ann", "bo", "cy", "di"]

test "the passes since any score are just those that the feed could tell" (seed: u64) {
  var world = World {}, rng = random.new(seed)
  for turn, step in seasons.draw(seed, players, ["1", "10"], 100) {
    world.apply(turn, step)

    (owner, first_number) = (players[turn % 4], rng.below(world.state.next_number + 1))
    expected = stories.find(world.state, owner, 0, world.now())
      .filter_map(story => {
        :move(move) = story else return none
        is_pass = move.player != owner and not move.passed.is_empty()
        if is_pass and move.best.number >= first_number { move } else { none }
      })
      .sorted_by(it => it.best.number)

    var passes = List<Move>()
    each_since(world.state, owner, first_number, world.now(), pass => passes.push(pass))
    passes.sort_by(it => it.best.number)
    expect passes == expected.map(it => Move { ..it, took_lead_from: none })
    expect passes.map(it => in_full(it, world.state, owner, world.now())) == expected
  }
}
