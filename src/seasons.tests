// Random seasons of play, in which few players, levels and points make many ties and reversals.

import random
import ./state { Points }

pub type Step =
  | score(player: Text, level: Text, points: Points)
  | strike(turn: Int)  // This does nothing unless that turn sent a score.
  | befriend(Text, Text)
  | unfriend(Text, Text)
  | visit(Text)
  | call(limit: Size, quiet: Duration)  // for alerts
  | pass_days(Int)

// Where each turn has its own minute, none of these ends just as a turn begins.
const quiet_times: [Duration] = [0s, 0s, 10m + 30s, 100h + 30s]

pub fn draw(seed: u64, players: [Str], levels: [Str], turns: Size) -> List<Step> {
  var rng = random.new(seed)
  List.filled_by(turns, turn => {
    index = rng.below(players.size)
    one = players[index]
    other = players[(index + 1 + rng.below(players.size - 1)) % players.size]
    match if turn < players.size * (players.size - 1) / 3 { 0 } else { rng.below(25) } {
      0 | 1 => Step.befriend(one, other)
      2 => :unfriend(one, other)
      3 => :pass_days(rng.below(12) - 2)  // The clock may be set back.
      4..=7 => :strike(turn - 1 - rng.below(min(turn, 12)))
      8 | 9 => :visit(one)
      10..=12 => :call(1 + rng.below(players.size), quiet_times[rng.below(quiet_times.size)])
      else => :score(one, levels[rng.below(levels.size)], turn / 5 + rng.below(5))
    }
  })
}

// Whether this turn sends a score that one of the steps strikes.
pub fn is_struck(steps: [Step], turn: Size) -> Bool {
  steps[turn] is :score(_, _, _) and steps.has(:strike(turn))
}
