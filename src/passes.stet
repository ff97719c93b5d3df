// Finds the stories in which a friend has passed a player, which are all that an alert may tell.

import ./circle { Circle, Contender }
import ./news
import ./overtaking
import ./state { State }
import ./stories { Move, lifetime }

// How many of the owner's levels `each_since` remembers from one friend to the next.
const max_cached_levels = 5_000

// Visits each story in which a friend overtakes the owner, with a score of this number or a later
// one. They're much quicker to find than a feed's, since they don't say who took the lead.
pub fn each_since(state: State, owner: Str, first_number: Int, now: Moment, visit: fn(take Move)) {
  circle = Circle(state, owner)
  var own_by_level = Map<Text, Contender?>()
  for member in circle.members[1..] {
    member.each_level_since(state, first_number, (level, friend) => {
      if own_by_level.size > max_cached_levels { own_by_level.clear() }
      own = own_by_level.get_or_insert_by(level, () => circle.members[0].on_level(state, level))
        else return
      pass = last_pass(own, friend, level) else return
      if pass.best.number >= first_number and pass.best.at >= now - lifetime { visit(pass) }
    })
  }
}

// Returns the last overtaking between the two, if it was the friend's.
fn last_pass(own: Contender, friend: Contender, level: Str) -> Move? {
  if friend.best().points < own.best().points { return none }

  events = overtaking.between(own, friend)
  last = try events.last()
  if last.player != friend.player { return none }

  Move { player: friend.player, level, best: last.best, passed: [overtaking.last_passed(events)] }
}

// Returns the story that the owner's feed has for one of `each_since`'s.
pub fn in_full(pass: Move, state: State, owner: Str, now: Moment) -> Move {
  claim result.best.number == pass.best.number and result.passes(owner)
  claim if state.is_valid() {
    result.is_true(state, owner) and result.best.at >= now - 24h * 14
  }

  moves = news.on_level(state, Circle(state, owner), pass.level, now - lifetime).moves
  moves.first_where(it => it.best.number == pass.best.number and it.passes(owner))
    else panic("every pass is a story")
}
