// Adds up the overtakings between a circle's owner and each friend, to find who are rivals.

part never_sent/rivalries

import ./circle { Circle }
import ./overtaking { Overtaking, is_comeback }
import ./state { Best }

// The recent overtakings between the owner and one friend on one level.
pub data Duel { friend: Text, latest: Best, won: Int, lost: Int, comebacks: Int }

// Returns none if no overtaking is recent.
pub fn duel_with(friend: Str, events: [Overtaking], since: Moment) -> Duel? {
  latest = try events.last_where(it => it.best.at >= since)
  comebacks =
    List.filled_by(events.size, i => events[i].best.at >= since and is_comeback(events, i))
  Duel {
    friend,
    latest: latest.best,
    won: events.count(it => it.best.at >= since and it.player != friend),
    lost: events.count(it => it.best.at >= since and it.player == friend),
    comebacks: comebacks.count(it => it),
  }
}

// Without a comeback the two haven't traded places on this level, and an overtaking may only show
// who reached it later.
fn Duel.counts(self) -> Bool { @comebacks > 0 }

// The total of one friend's duels that count.
data Tally { latest: Best, won: Int, lost: Int, comebacks: Int }

pub type Tallies { by_friend: Map<Text, Tally> }

pub fn Tallies.new() -> Tallies { Tallies { by_friend: Map() } }

pub fn Tallies.add(edit self, duels: [Duel]) {
  claim @are_sums(old self, duels)

  for duel in duels {
    if not duel.counts() { continue }

    so_far = @by_friend.get(duel.friend)
      else Tally { latest: duel.latest, won: 0, lost: 0, comebacks: 0 }
    @by_friend[duel.friend] = Tally {
      latest: if duel.latest.number > so_far.latest.number { duel.latest } else { so_far.latest },
      won: so_far.won + duel.won,
      lost: so_far.lost + duel.lost,
      comebacks: so_far.comebacks + duel.comebacks,
    }
  }
}

// `latest` is the score that last added to it.
pub data Rivalry { friend: Text, latest: Best, won: Int, lost: Int }

// They're in the order of the circle's members.
pub fn Tallies.rivalries_in(self, circle: Circle) -> List<Rivalry> {
  claim if circle.members.all_distinct(it => it.player) { result.all_distinct(it => it.friend) }

  circle.members.filter_map(member => @rivalry_with(member.player))
}

fn Tallies.rivalry_with(self, friend: Str) -> Rivalry? {
  Tally { latest, won, lost, comebacks } = try @by_friend.get(friend)
  if comebacks >= 2 and won > 0 and lost > 0 { Rivalry { friend, latest, won, lost } } else { none }
}

// A Tally whose numbers can't overflow.
spec data Sum { latest: Best, won: Int, lost: Int, comebacks: Int }

spec fn Tallies.sum_for(self, friend: Text) -> Sum? {
  Tally { latest, won, lost, comebacks } = try @by_friend.get(friend)
  Sum { latest, won, lost, comebacks }
}

// Returns `start`, plus the duels with this friend that have had a comeback.
spec fn sum_of(start: Sum?, duels: [Duel], friend: Text) -> Sum? {
  last = duels.last() else return start
  earlier = sum_of(start, duels[..duels.size - 1], friend)
  if last.friend != friend or last.comebacks <= 0 { return earlier }

  Sum {
    latest: if earlier is some(it) and it.latest.number >= last.latest.number {
      it.latest
    } else {
      last.latest
    },
    won: (earlier?.won else 0) + last.won,
    lost: (earlier?.lost else 0) + last.lost,
    comebacks: (earlier?.comebacks else 0) + last.comebacks,
  }
}

// Whether these are the tallies from `before`, with the duels added.
pub spec fn Tallies.are_sums(self, before: Tallies, duels: [Duel]) -> Bool {
  every friend: Text {
    @sum_for(friend) == sum_of(before.sum_for(friend), duels, friend)
  }
}
