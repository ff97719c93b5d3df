// Plays random seasons on a plain State, with no server.

import random
import ./model { Model, Sent, Told }
import ./model_replies
import ./ranking { Ranking }
import ./seasons { Step }
import ./visits
import ./worlds { World }
import ./selection

const players: [Str] = ["ann", "bo", "cy", "di"]
const levels: [Str] = ["1", "10"]

fn season(seed: u64) -> List<Step> { seasons.draw(seed, players, levels, 100) }

// Returns each thing that a story says.
fn facts_in(story: Story) -> List<Text> {
  match story {
    :rivalry(it) => ["rival {it.friend} {it.won} to {it.lost}, at {it.latest.at}"]
    :move(move) => {
      label = "{move.player} {move.best.points} on {move.level}, at {move.best.at}"
      var facts = move.passed.map(it => "{label}: passed {it.player} {it.points}, {it.is_comeback}")
      if move.took_lead_from is some(it) {
        facts.push("{label}: leads {it.player} {it.best.points}")
      }

      expect not facts.is_empty()
      facts
    }
  }
}

fn facts_in_model(story: Told) -> List<Text> {
  Sent { player, level, points, at, .. } = story.score
  if story.rivalry is some(it) { return ["rival {it.friend} {it.won} to {it.lost}, at {at}"] }

  label = "{player} {points} on {level}, at {at}"
  var facts = story.passed.map(it => {
    "{label}: passed {it.beaten.player} {it.beaten.points}, {it.is_comeback}"
  })

  if story.led is some(it) { facts.push("{label}: leads {it.player} {it.points}") }
  facts
}

fn described(places: [Standing]) -> List<Text> { places.map(it => "{it.player} {it.best.points}") }

test "stories and rankings agree with a plain replay of the scores that stand" (seed: u64) {
  var world = World {}, model = Model()
  for turn, step in season(seed) {
    world.apply(turn, step)
    model.apply(turn, step, world.now())

    owner = players[turn % 4]
    facts = find(world.state, owner, 0, world.now()).flat_map(story => facts_in(story))
    told = model.stories(owner, players, world.now())
    expect facts.sorted() == told.flat_map(story => facts_in_model(story)).sorted()
    for level in levels {
      Ranking { present, previous } = ranking.of_circle(world.state, owner, level)
      expect described(present) == model.ranking(owner, level).map(it => "{it.player} {it.points}")
      expect described(previous)
        == model.previous_ranking(owner, level).map(it => "{it.player} {it.points}")
    }
  }
}

test "nobody has moved in my ranking just after I play" (seed: u64) {
  var world = World {}
  for turn, step in season(seed) {
    world.apply(turn, step)
    :score(player, level, _) = step else continue
    Ranking { present, previous } = ranking.of_circle(world.state, player, level)
    expect previous == present
  }
}

fn World.feed(self, owner: Str) -> List<List<Text>> {
  first_unseen = visits.first_unseen(@state, owner)
  selection.choose(find(@state, owner, first_unseen, @now()), owner, first_unseen)
    .map(story => facts_in(story) + ["is new: {story.is_new(first_unseen)}"])
}

test "a feed of many levels has the ten stories that the model chooses from them all" (seed: u64) {
  set_time_limit(2m)
  var world = World {}, model = Model(), rng = random.new(seed)
  var steps = List.filled_by(150, turn => {
    Step.score(players[rng.below(players.size)], "{rng.below(15)}", turn / 20 + rng.below(5))
  })

  steps.insert(rng.below(steps.size), :visit("ann"))
  for _ in 0..3 {
    steps.insert(rng.below(steps.size), :pass_days(rng.below(4)))
  }

  for turn, step in players[1..].map(it => Step.befriend("ann", it)) + steps {
    world.apply(turn, step)
    model.apply(turn, step, world.now())
  }

  told = model.stories("ann", players, world.now())
  expect told.size > 2 * selection.max_stories
  expect world.feed("ann") == model_replies.chosen(model, told, "ann")
    .map(story => facts_in_model(story) + ["is new: {model.is_new("ann", story)}"])
}

test "every feed is the same, in the same order, as if the struck scores were never sent" (
  seed: u64,
) {
  steps = season(seed)
  var real = World {}, honest = World {}
  for turn, step in steps {
    real.apply(turn, step)
    if not seasons.is_struck(steps, turn) { honest.apply(turn, step) }
  }

  for owner in players { expect real.feed(owner) == honest.feed(owner) }
}

fn World.rivalries(self, owner: Str) -> List<Story> {
  find(@state, owner, 0, @now()).filter(story => story is :rivalry(_))
}

// Nobody can trade places on a level that each player has only tried once.
test "reaching a level later than a friend never makes, alters or renews a rivalry" (seed: u64) {
  var world = World {}, rng = random.new(seed)
  for turn, step in season(seed) {
    world.apply(turn, step)

    var later = copy world, queue = copy players
    rng.shuffle(edit queue)
    for player in queue { later.apply(-1, :score(player, "new", rng.below(4))) }
    for owner in players { expect later.rivalries(owner) == world.rivalries(owner) }
  }
}

test "the random seasons reach every kind of story" {
  var facts = ""
  for seed in 0..10 {
    var world = World {}
    for turn, step in season(u64(seed)) { world.apply(turn, step) }
    for owner in players { facts.add("{world.feed(owner)}") }
  }

  for word in ["rival", "leads", ", true", ", false", "new: true", "new: false"] {
    expect facts.contains(word)
  }
}
