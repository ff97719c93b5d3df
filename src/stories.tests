// Random seasons of play, in which few players, levels and points make many ties and reversals.

import random
import ./bests
import ./friends
import ./model { Model, Sent }
import ./ranking
import ./selection
import ./state { Points, Score, ScoreKey, Strike }

const players: [Str] = ["ann", "bo", "cy", "di"]
const levels: [Str] = ["1", "10"]

type Step =
  | score(player: Text, level: Text, points: Points)
  | strike(turn: Int)  // This does nothing unless that turn sent a score.
  | befriend(Text, Text)
  | unfriend(Text, Text)
  | pass_days(Int)

fn season(seed: u64) -> List<Step> {
  var rng = random.new(seed)
  List.filled_by(80, turn => {
    index = rng.below(4)
    (one, other) = (players[index], players[(index + 1 + rng.below(3)) % 4])
    match if turn < 4 { 0 } else { rng.below(20) } {
      0 | 1 => Step.befriend(one, other)
      2 => :unfriend(one, other)
      3 => :pass_days(rng.below(12) - 2)  // The clock may be set back.
      4..=7 => :strike(turn - 1 - rng.below(min(turn, 12)))
      else => :score(one, levels[rng.below(2)], turn / 5 + rng.below(5))
    }
  })
}

type World { state: State = State {}, day: Int = 0, keys: Map<Int, ScoreKey> = Map() }

fn World.now(self) -> Moment { Moment.epoch() + 24h * @day }

fn World.apply(edit self, turn: Int, step: Step) {
  now = @now()
  match step {
    :score(player, level, points) => {
      @keys[turn] = (player, level, @state.next_number)
      bests.add_score(edit @state, player, level, Score { id: "{turn}", points, at: now })
    }
    :strike(target) => if @keys.get(target) is some(key) {
      bests.strike_score(edit @state, key, Strike { by: "mo", reason: "false", at: now })
    }
    :befriend(one, other) => {
      _ = friends.befriend(edit @state, one, other, now)
      _ = friends.befriend(edit @state, other, one, now)
    }
    :unfriend(one, other) => _ = friends.unfriend(edit @state, one, other)
    :pass_days(days) => @day += days
  }
}

fn apply_to_model(edit model: Model, turn: Int, step: Step, day: Int) {
  match step {
    :score(player, level, points) => model.sent.push(Sent { turn, player, level, points, day })
    :strike(target) => model.sent.retain(it => it.turn != target)
    :befriend(one, other) => for pair in [(one, other), (other, one)] {
      _ = model.friends_since.get_or_insert(pair, turn)
    }
    :unfriend(one, other) =>
      model.friends_since.retain((pair, _) => pair != (one, other) and pair != (other, one))
    :pass_days(_) => {}
  }
}

fn day_of(best: Best) -> Int { best.at.ms() / 86_400_000 }

// Words a story as the model does.
fn facts_in(story: Story) -> List<Text> {
  match story {
    :rivalry(duel) => ["rival {duel.friend} {duel.won} to {duel.lost}, day {day_of(duel.latest)}"]
    :move(move) => {
      label = "{move.player} {move.best.points} on {move.level}, day {day_of(move.best)}"
      var facts = move.passed.map(it => "{label}: passed {it.player} {it.points}, {it.is_comeback}")
      if move.took_lead_from is some(it) {
        facts.push("{label}: leads {it.player} {it.best.points}")
      }

      expect not facts.is_empty()
      facts
    }
  }
}

fn World.ranking(self, owner: Str, level: Str) -> List<Text> {
  field = ranking.standings(Circle(@state, owner).contenders(@state, level))
  ranking.ranked(field).map(it => "{it.player} {it.best.points}")
}

test "stories and rankings agree with a plain replay of the scores that stand" (seed: u64) {
  var world = World {}, model = Model {}
  for turn, step in season(seed) {
    world.apply(turn, step)
    apply_to_model(edit model, turn, step, world.day)

    owner = players[turn % 4]
    facts = find(world.state, owner, world.now()).flat_map(story => facts_in(story))
    expect facts.sorted() == model.facts(owner, levels, world.day)
    for level in levels {
      expect world.ranking(owner, level) == model.ranking(owner, level)
    }
  }
}

fn World.feed(self, owner: Str) -> List<List<Text>> {
  selection.choose(find(@state, owner, @now()), owner).map(story => facts_in(story))
}

test "every feed is the same, in the same order, as if the struck scores were never sent" (
  seed: u64,
) {
  steps = season(seed)
  var real = World {}, honest = World {}
  for turn, step in steps {
    real.apply(turn, step)
    if not (step is :score(_, _, _) and steps.has(:strike(turn))) { honest.apply(turn, step) }
  }

  for owner in players { expect real.feed(owner) == honest.feed(owner) }
}

test "the random seasons reach every kind of story" {
  var facts = ""
  for seed in 0..10 {
    var world = World {}
    for turn, step in season(u64(seed)) { world.apply(turn, step) }
    for owner in players { facts.add("{world.feed(owner)}") }
  }

  for word in ["rival", "leads", "true", "false"] { expect facts.contains(word) }
}
