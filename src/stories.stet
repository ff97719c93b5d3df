// Finds the stories in a circle's recent scores.
//
// No story is stored. Each is worked out from the personal bests when a feed is read, which is why
// a struck score leaves no trace.
//
// `find`'s claims are the ones that matter, and stories_spec.stet has their terms. A claim that a
// call `returns _` lets the lemmas in never_sent/ rely on that call.

part stories_spec, stories_proofs, never_sent/stories

import ./bests { best_at, has_improved, standing }
import ./circle { Circle, Contender, are_seats, are_stored, joined_at }
import ./lead { Takeover }
import ./overtaking { Overtaking, Passed, are_friends_at, is_comeback, overtakes }
import ./ranking { Standing }
import ./selection
import ./state { Best, ScoreKey, State }

// How long a story stays in a feed, and how far back a rivalry looks.
pub const lifetime = 24h * 14

// All that one score did in the circle. `passed` has only overtakings of or by the circle's owner.
pub data Move {
  player: Text,
  level: Text,
  best: Best,
  passed: List<Passed> = [],
  took_lead_from: Standing? = none,
}

pub fn Move.is_comeback(self) -> Bool { @passed.any(it => it.is_comeback) }

pub fn Move.passes(self, player: Str) -> Bool { @passed.any(it => it.player == player) }

// The recent overtakings between the circle's owner and one friend, on one level or on all that
// count toward their rivalry.
pub data Duel { friend: Text, latest: Best, won: Int = 0, lost: Int = 0, comebacks: Int = 0 }

fn Duel.is_rivalry(self) -> Bool { @comebacks >= 2 and @won > 0 and @lost > 0 }

pub type Story = move(Move) | rivalry(Duel)

// The score that made the story, or last added to it.
pub fn Story.latest(self) -> Best {
  match self {
    :move(move) => move.best
    :rivalry(duel) => duel.latest
  }
}

pub fn Story.is_new(self, first_unseen: Int) -> Bool { @latest().number >= first_unseen }

// Returns the stories that the owner's feed is chosen from. If there are many, it leaves out most
// of those that won't be chosen.
pub fn find(state: State, owner: Str, first_unseen: Int, now: Moment) -> List<Story> {
  claim if state.is_valid() { are_true(result, state, owner, now - 24h * 14) }
  claim if state.is_valid() {
    miss_no_news(result, state, owner, first_unseen, now - 24h * 14)
  }

  claim if state.is_valid() { result.all_distinct(story => topic_of(story)) }

  circle = Circle(state, owner)
  stories_in(circle, read_all_news(state, circle, first_unseen, now - lifetime))
}

// All that a feed needs from the levels that have been read so far. It's kept short, since a server
// that's nearly full lets a request have little memory.
data Shortlist { stories: List<Story> = [], duels: List<Duel> = [] }

fn read_all_news(state: State, circle: Circle, first_unseen: Int, since: Moment) -> Shortlist {
  spec is_sound = state.is_valid() and circle.is_stored_in(state)
  spec reading = reading_of(state, circle, first_unseen, since)
  spec count = reading.levels.size
  claim if is_sound { reading.is_covered_by(result.stories, count) }
  claim if is_sound {
    miss_no_news(result.stories, state, circle.owner, first_unseen, since)
  }

  claim circle.levels_improved(state, since) returns _
  claim reading.gets_through(count) and result == reading.shortlist_after(count)

  levels = circle.levels_improved(state, since)
  by_level = circle.seats_by_level(state, levels)
  var shortlist = Shortlist {}
  for done, level in levels {
    invariant if is_sound { reading.is_covered_by(shortlist.stories, done) }
    invariant reading.gets_through(done) and shortlist == reading.shortlist_after(done)

    seats = by_level.get(level) else panic("every level has its seats")
    news = read_news(state, circle, seats, level, since)
    spec before = shortlist.stories
    shortlist = shortlist.with_news(news, circle, first_unseen)
    proof if is_sound {
      one_more_level_is_covered(reading, done, before, news, shortlist.stories)
    }
  }

  proof if is_sound { levels_have_all_news(reading, shortlist.stories) }
  shortlist
}

// A story that isn't chosen from some of the stories wouldn't be chosen from them all.
fn Shortlist.with_news(take self, news: News, circle: Circle, first_unseen: Int) -> Shortlist {
  claim is_shortlist_of(result.stories, old @stories + news.stories(), first_unseen)
  claim (old self).has_room_for(news)

  var stories = take @stories, duels = take @duels
  stories.append(news.stories())
  if stories.size > 2 * selection.max_stories {
    stories = selection.choose(stories, circle.owner, first_unseen)
  }

  duels.append(news.duels())
  if duels.size > 2 * circle.members.size { duels = totals_in(circle, duels) }
  Shortlist { stories, duels }
}

fn stories_in(circle: Circle, shortlist: Shortlist) -> List<Story> {
  claim if circle.members.all_distinct(it => it.player)
      and shortlist.stories.all_distinct(it => topic_of(it))
      and (every it in shortlist.stories { it is :move(_) }) {
    result.all_distinct(it => topic_of(it))
  }

  spec totals = totals_in(circle, shortlist.duels)
  claim totals_in(circle, shortlist.duels) returns _
  claim result
    == totals.filter(it => it.is_rivalry()).map(duel => Story.rivalry(duel)) + shortlist.stories

  rivalries = totals_in(circle, shortlist.duels).filter(it => it.is_rivalry())
  rivalries.map(duel => Story.rivalry(duel)) + shortlist.stories
}

// What has happened lately on one level.
pub data News { moves: List<Move>, contests: List<Contest> }

fn News.stories(self) -> List<Story> { @moves.map(move => Story.move(move)) }

// Returns the duels that count toward a rivalry. Without a comeback the two haven't traded places
// on this level, and an overtaking may only show who reached it later.
fn News.duels(self) -> List<Duel> { @contests.map(it => it.duel).filter(it => it.comebacks > 0) }

pub fn read_news(state: State, circle: Circle, seats: [Int], level: Str, since: Moment) -> News {
  spec is_sound = state.is_valid()
    and circle.is_stored_in(state)
    and are_seats(seats, circle.members, state, level)
  claim if is_sound {
    result.is_right(state, circle.owner, level, since) and are_on_level(result.moves, level)
  }

  contenders = circle.contenders_among(seats, state, level)
  contests = contests_of(circle.owner, contenders, since)
  board = Board(circle.owner, level, since, contests, lead.latest_takeover(contenders))
  news = News { moves: board.moves(contenders), contests }
  prove if is_sound { news.is_right(state, circle.owner, level, since) } by {
    news_is_right(state, contenders, board, news)
  }

  news
}

// How the owner and one friend have fared on one level. Only their last overtaking is still news.
pub data Contest { duel: Duel, last_number: Int, last_passed: Passed }

fn contests_of(owner: Str, contenders: [Contender], since: Moment) -> List<Contest> {
  claim if contenders.all_distinct(it => it.player) {
    are_contests(result, owner, contenders, since)
  }

  claim if contenders.first_where(it => it.player == owner) is some(own) {
    every friend in contenders { contest_between(own, friend, since) returns _ }
  }

  own = contenders.first_where(it => it.player == owner) else return []
  contenders.filter_map(friend => contest_between(own, friend, since))
}

fn contest_between(own: Contender, friend: Contender, since: Moment) -> Contest? {
  claim if result is some(contest) {
    friend.player != own.player and contest.is_between(own, friend)
  }

  claim if result is none and friend.player != own.player {
    none_since(own, friend, since) and none_since(friend, own, since)
  }

  if friend.player == own.player { return none }

  events = overtaking.between(own, friend)
  duel = try duel_with(friend.player, events, since)
  last = try events.last()
  Contest { duel, last_number: last.best.number, last_passed: overtaking.last_passed(events) }
}

// Returns none if no overtaking is recent.
fn duel_with(friend: Str, events: [Overtaking], since: Moment) -> Duel? {
  latest = try events.last_where(it => it.best.at >= since)
  comebacks =
    List.filled_by(events.size, i => events[i].best.at >= since and is_comeback(events, i))
  Duel {
    friend,
    latest: latest.best,
    won: events.count(it => it.best.at >= since and it.player != friend),
    lost: events.count(it => it.best.at >= since and it.player == friend),
    comebacks: comebacks.count(it => it),
  }
}

// All that decides whether a score on one level is a story.
data Board {
  owner: Text,
  level: Text,
  since: Moment,
  passed_by: Map<Int, List<Contest>>,  // by `last_number`
  takeover: Takeover?,
}

fn Board.new(
  owner: Str,
  level: Str,
  since: Moment,
  contests: [Contest],
  takeover: Takeover?,
) -> Board {
  claim result.owner == owner and result.level == level and result.since == since
  claim result.takeover == takeover and result.has_just(contests) and result.groups(contests)

  Board { owner, level, since, passed_by: contests.group_by(it => it.last_number), takeover }
}

fn Board.moves(self, contenders: [Contender]) -> List<Move> {
  claim @gives(result, contenders)
  claim if contenders.all_distinct(it => it.player) { are_on_level(result, @level) } by {
    distinct_pieces(contenders, it => @moves_by(it), it => (it.player, it.best.number))
  }

  moves = contenders.flat_map(it => @moves_by(it))

  moves
}

fn Board.moves_by(self, mover: Contender) -> List<Move> {
  claim every move in result { @allows(move, mover) }
  claim @has_moves_of(mover, result) and result.all_distinct(it => it.best.number)

  prove every j in 0..mover.bests.size {
    every i in 0..j { mover.bests[i].number < mover.bests[j].number }
  }

  mover.bests.filter_map(best => @move_with(mover.player, best))
}

fn Board.move_with(self, player: Str, best: Best) -> Move? {
  if best.at < @since { return none }

  passed = match @passed_by.get(best.number) {
    some(contests) => contests.map(it => it.last_passed)
    none => List<Passed>()
  }

  took_lead_from = if @takeover is some(it) and it.best.number == best.number {
    it.former
  } else {
    none
  }

  if passed.is_empty() {
    // A lead that the owner won or lost was an overtaking too, and is old news once that is.
    former = try took_lead_from
    if player == @owner or former.player == @owner { return none }
  }

  Move { player, level: @level, best, passed, took_lead_from }
}

// Returns one duel for each friend who has any.
fn totals_in(circle: Circle, duels: [Duel]) -> List<Duel> {
  claim if circle.members.all_distinct(it => it.player) { result.all_distinct(it => it.friend) }
  claim every member in circle.members { total_of(duels_of(member.player, duels)) returns _ }
  claim result == circle.members.filter_map(it => total_of(duels_of(it.player, duels)))

  by_friend = duels.group_by(it => it.friend)
  found = circle.members.filter_map(member => total_with(member.player, by_friend))
  prove every it in circle.members {
    total_with(it.player, by_friend) == total_of(duels_of(it.player, duels))
  }

  proof alike.after_filter_map(
    circle.members,
    it => total_with(it.player, by_friend),
    circle.members,
    it => total_of(duels_of(it.player, duels)),
    (a, b) => a == b,
  )
  prove every it in circle.members {
    if total_with(it.player, by_friend) is some(duel) { duel.friend == it.player }
  }

  found
}

fn total_with(friend: Str, by_friend: Map<Text, List<Duel>>) -> Duel? {
  total_of(try by_friend.get(friend))
}

// Adds up one friend's duels.
fn total_of(duels: [Duel]) -> Duel? {
  last = try duels.max_by(it => it.latest.number)
  Duel {
    ..last,
    won: duels.sum(it => it.won),
    lost: duels.sum(it => it.lost),
    comebacks: duels.sum(it => it.comebacks),
  }
}
