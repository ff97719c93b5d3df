// A circle's stories are the same without a score that it can't see, but for the numbers.
//
// Some steps only say something plain about `xs` and `ys`. Mentioning those calls brings in their
// claims, which say that the calls inside them return.

part of stories

import ../alike { are_alike, both_or_neither }
import ../circle { are_blind, is_hidden_from, same_circle, same_contender, same_contenders }
import ../never_sent { same_best, shifted }
import ../ranking { same_standing }

spec fn same_duel(real: Duel, honest: Duel, gone: Int) -> Bool {
  same_best(real.latest, honest.latest, gone) and honest == Duel { ..real, latest: honest.latest }
}

spec fn same_duels(real: [Duel], honest: [Duel], gone: Int) -> Bool {
  are_alike(real, honest, (a, b) => same_duel(a, b, gone))
}

spec fn same_move(real: Move, honest: Move, gone: Int) -> Bool {
  (real.player, real.level) == (honest.player, honest.level)
    and real.passed == honest.passed
    and same_best(real.best, honest.best, gone)
    and both_or_neither(
      real.took_lead_from,
      honest.took_lead_from,
      (a, b) => same_standing(a, b, gone),
    )
}

spec fn same_moves(real: [Move], honest: [Move], gone: Int) -> Bool {
  are_alike(real, honest, (a, b) => same_move(a, b, gone))
}

pub spec fn same_story(real: Story, honest: Story, gone: Int) -> Bool {
  match (real, honest) {
    (:move(one), :move(other)) => same_move(one, other, gone)
    (:rivalry(one), :rivalry(other)) => same_duel(one, other, gone)
    else => false
  }
}

pub spec fn same_stories(real: [Story], honest: [Story], gone: Int) -> Bool {
  are_alike(real, honest, (a, b) => same_story(a, b, gone))
}

spec fn same_contest(real: Contest, honest: Contest, gone: Int) -> Bool {
  same_duel(real.duel, honest.duel, gone)
    and real.last_number != gone
    and honest.last_number == shifted(real.last_number, gone)
    and real.last_passed == honest.last_passed
}

spec fn same_contests(real: [Contest], honest: [Contest], gone: Int) -> Bool {
  are_alike(real, honest, (a, b) => same_contest(a, b, gone))
}

proof fn duels_agree(
  friend: Text,
  real: [Overtaking],
  honest: [Overtaking],
  since: Moment,
  gone: Int,
) {
  require overtaking.same_overtakings(real, honest, gone)
  claim both_or_neither(
    duel_with(friend, real, since),
    duel_with(friend, honest, since),
    (a, b) => same_duel(a, b, gone),
  )
}

proof fn contests_agree(
  owner: Text,
  real: [Contender],
  honest: [Contender],
  since: Moment,
  gone: Int,
) {
  require same_contenders(real, honest, gone)
  require contests_of(owner, real, since) returns _, contests_of(owner, honest, since) returns _
  claim same_contests(contests_of(owner, real, since), contests_of(owner, honest, since), gone)

  prove real.find_where(it => it.player == owner) == honest.find_where(it => it.player == owner)

  at = real.find_where(it => it.player == owner) else return
  (own, own2) = (real[at], honest[at])
  (xs, ys) = (contests_of(owner, real, since), contests_of(owner, honest, since))
  prove xs.size <= real.size and ys.size <= honest.size
  prove every it in real { contest_between(own, it, since) returns _ }
  prove every it in honest { contest_between(own2, it, since) returns _ }
  prove every i in 0..real.size {
    both_or_neither(
      contest_between(own, real[i], since),
      contest_between(own2, honest[i], since),
      (a, b) => same_contest(a, b, gone),
    )
  } by {
    overtaking.overtakings_agree(own, own2, real[i], honest[i], gone)
    duels_agree(
      real[i].player,
      overtaking.between(own, real[i]),
      overtaking.between(own2, honest[i]),
      since,
      gone,
    )
  }

  alike.after_filter_map(
    real,
    it => contest_between(own, it, since),
    honest,
    it => contest_between(own2, it, since),
    (a, b) => same_contest(a, b, gone),
  )
}

spec fn same_board(real: Board, honest: Board, gone: Int) -> Bool {
  (real.owner, real.level, real.since) == (honest.owner, honest.level, honest.since)
    and lead.same_takeover(real.takeover, honest.takeover, gone)
    and every number: Int {
      number == gone
        or both_or_neither(
          real.passed_by.get(number),
          honest.passed_by.get(shifted(number, gone)),
          (a, b) => same_contests(a, b, gone),
        )
    }
}

proof fn moves_agree(
  board: Board,
  board2: Board,
  real: [Contender],
  honest: [Contender],
  gone: Int,
) {
  require same_board(board, board2, gone), same_contenders(real, honest, gone)
  claim same_moves(board.moves(real), board2.moves(honest), gone)

  prove every i in 0..real.size {
    same_moves(board.moves_by(real[i]), board2.moves_by(honest[i]), gone)
  } by {
    (mover, mover2) = (real[i], honest[i])
    prove every j in 0..mover.bests.size {
      both_or_neither(
        board.move_with(mover.player, mover.bests[j]),
        board2.move_with(mover2.player, mover2.bests[j]),
        (a, b) => same_move(a, b, gone),
      )
    } by {
      one_move_agrees(board, board2, mover.player, mover.bests[j], mover2.bests[j], gone)
    }

    alike.after_filter_map(
      mover.bests,
      best => board.move_with(mover.player, best),
      mover2.bests,
      best => board2.move_with(mover2.player, best),
      (a, b) => same_move(a, b, gone),
    )
  }

  alike.after_flat_map(
    real,
    it => board.moves_by(it),
    honest,
    it => board2.moves_by(it),
    (a, b) => same_move(a, b, gone),
  )
}

proof fn one_move_agrees(
  board: Board,
  board2: Board,
  player: Text,
  real: Best,
  honest: Best,
  gone: Int,
) {
  require same_board(board, board2, gone), same_best(real, honest, gone)
  claim both_or_neither(
    board.move_with(player, real),
    board2.move_with(player, honest),
    (a, b) => same_move(a, b, gone),
  )
}

proof fn boards_agree(board: Board, board2: Board, real: [Contest], honest: [Contest], gone: Int) {
  require (board.owner, board.level, board.since) == (board2.owner, board2.level, board2.since)
  require lead.same_takeover(board.takeover, board2.takeover, gone),
    same_contests(real, honest, gone)
  require board.groups(real), board2.groups(honest)
  claim same_board(board, board2, gone)

  prove every number: Int {
    number == gone
      or both_or_neither(
        board.passed_by.get(number),
        board2.passed_by.get(shifted(number, gone)),
        (a, b) => same_contests(a, b, gone),
      )
  } by {
    if number != gone {
      alike.after_filter(
        real,
        it => it.last_number == number,
        honest,
        it => it.last_number == shifted(number, gone),
        (a, b) => same_contest(a, b, gone),
      )
    }
  }
}

spec fn Board.groups(self, contests: [Contest]) -> Bool {
  every number: Int {
    group = contests.filter(it => it.last_number == number)
    match @passed_by.get(number) {
      some(found) => found == group and group.size > 0
      none => group.size == 0
    }
  }
}

spec fn same_news(real: News, honest: News, gone: Int) -> Bool {
  same_moves(real.moves, honest.moves, gone) and same_contests(real.contests, honest.contests, gone)
}

proof fn news_agree(
  one: Circle,
  other: Circle,
  real: State,
  honest: State,
  gone: Int,
  seats: [Int],
  seats2: [Int],
  level: Text,
  since: Moment,
) {
  require are_blind(one, other, real, honest, gone)
  require are_seats(seats, one.members, real, level),
    are_seats(seats2, other.members, honest, level)
  require read_news(real, one, seats, level, since) returns _,
    read_news(honest, other, seats2, level, since) returns _
  claim same_news(
    read_news(real, one, seats, level, since),
    read_news(honest, other, seats2, level, since),
    gone,
  )

  news = read_news(real, one, seats, level, since)
  news2 = read_news(honest, other, seats2, level, since)
  xs = one.contenders_among(seats, real, level)
  ys = other.contenders_among(seats2, honest, level)
  circle.contenders_agree(xs, ys, one.owner, real, honest, gone, level)
  contests_agree(one.owner, xs, ys, since, gone)
  lead.takeovers_agree(xs, ys, gone)
  board = Board(one.owner, level, since, news.contests, lead.latest_takeover(xs))
  board2 = Board(other.owner, level, since, news2.contests, lead.latest_takeover(ys))
  boards_agree(board, board2, news.contests, news2.contests, gone)
  moves_agree(board, board2, xs, ys, gone)
}

proof fn counted_duels_agree(real: News, honest: News, gone: Int) {
  require same_news(real, honest, gone)
  claim same_duels(real.duels(), honest.duels(), gone)

  alike.after_filter(
    real.contests.map(it => it.duel),
    it => it.comebacks > 0,
    honest.contests.map(it => it.duel),
    it => it.comebacks > 0,
    (a, b) => same_duel(a, b, gone),
  )
}

proof fn one_total_agrees(real: [Duel], honest: [Duel], gone: Int) {
  require same_duels(real, honest, gone)
  require total_of(real) returns _, total_of(honest) returns _
  claim both_or_neither(total_of(real), total_of(honest), (a, b) => same_duel(a, b, gone))
}

proof fn totals_agree(one: Circle, other: Circle, real: [Duel], honest: [Duel], gone: Int) {
  require same_circle(one, other, gone), same_duels(real, honest, gone)
  require totals_in(one, real) returns _, totals_in(other, honest) returns _
  claim same_duels(totals_in(one, real), totals_in(other, honest), gone)

  (xs, ys) = (totals_in(one, real), totals_in(other, honest))
  prove xs.size <= one.members.size and ys.size <= other.members.size
  prove every i in 0..one.members.size {
    both_or_neither(
      total_of(duels_of(one.members[i].player, real)),
      total_of(duels_of(other.members[i].player, honest)),
      (a, b) => same_duel(a, b, gone),
    )
  } by {
    friend = one.members[i].player
    alike.after_filter(
      real,
      it => it.friend == friend,
      honest,
      it => it.friend == friend,
      (a, b) => same_duel(a, b, gone),
    )
    one_total_agrees(duels_of(friend, real), duels_of(friend, honest), gone)
  }

  alike.after_filter_map(
    one.members,
    it => total_of(duels_of(it.player, real)),
    other.members,
    it => total_of(duels_of(it.player, honest)),
    (a, b) => same_duel(a, b, gone),
  )
}

spec fn duels_of(friend: Text, duels: [Duel]) -> [Duel] { duels.filter(it => it.friend == friend) }

pub proof fn stories_agree(
  owner: Text,
  real: State,
  honest: State,
  gone: Int,
  unseen: Int,
  unseen2: Int,
  now: Moment,
) {
  require is_hidden_from(owner, real, honest, gone), unseen2 == shifted(unseen, gone)
  require find(real, owner, unseen, now) returns _, find(honest, owner, unseen2, now) returns _
  claim same_stories(find(real, owner, unseen, now), find(honest, owner, unseen2, now), gone)

  (one, other, since) = (Circle(real, owner), Circle(honest, owner), now - lifetime)
  circle.circles_agree(one, other, real, honest, gone)
  (xs, ys) = (read_all_news(real, one, unseen, since), read_all_news(honest, other, unseen2, since))
  circle.levels_agree(one, other, real, honest, gone, since)
  (reading, reading2) =
    (reading_of(real, one, unseen, since), reading_of(honest, other, unseen2, since))
  shortlists_agree(reading, reading2, reading.levels.size, gone)
  stories_in_agree(one, other, xs, ys, gone)
}

spec fn Reading.seats_at(self, index: Int) -> [Int] {
  level = @levels.get(index) else return []
  @by_level.get(level) else []
}

spec fn Reading.news_at(self, index: Int) -> News {
  read_news(@state, @circle, @seats_at(index), @levels.get(index) else "", @since)
}

spec fn Reading.shortlist_after(self, count: Int) -> Shortlist {
  decreases count

  if count <= 0 { return Shortlist {} }
  @shortlist_after(count - 1).with_news(@news_at(count - 1), @circle, @first_unseen)
}

spec fn Shortlist.has_room_for(self, news: News) -> Bool {
  @stories.size + news.moves.size <= Size.max_items()
    and @duels.size + news.duels().size <= Size.max_items()
}

// Whether the calls for the first `count` levels return.
spec fn Reading.gets_through(self, count: Int) -> Bool {
  count <= @levels.size and every i in 0..count {
    read_news(@state, @circle, @seats_at(i), @levels[i], @since) returns _
      and @shortlist_after(i).with_news(@news_at(i), @circle, @first_unseen) returns _
      and @shortlist_after(i).has_room_for(@news_at(i))
      and are_seats(@seats_at(i), @circle.members, @state, @levels[i])
  }
}

spec fn same_shortlist(real: Shortlist, honest: Shortlist, gone: Int) -> Bool {
  same_stories(real.stories, honest.stories, gone) and same_duels(real.duels, honest.duels, gone)
}

proof fn shortlists_agree(real: Reading, honest: Reading, count: Int, gone: Int) {
  require are_blind(real.circle, honest.circle, real.state, honest.state, gone)
  require real.levels == honest.levels, real.since == honest.since
  require honest.first_unseen == shifted(real.first_unseen, gone)
  require count >= 0, real.gets_through(count), honest.gets_through(count)
  claim same_shortlist(real.shortlist_after(count), honest.shortlist_after(count), gone)
  decreases count

  if count == 0 { return }

  i = count - 1
  shortlists_agree(real, honest, i, gone)
  circle.circles_agree(real.circle, honest.circle, real.state, honest.state, gone)
  news_agree(
    real.circle,
    honest.circle,
    real.state,
    honest.state,
    gone,
    real.seats_at(i),
    honest.seats_at(i),
    real.levels[i],
    real.since,
  )
  one_more_level_agrees(
    real.shortlist_after(i),
    honest.shortlist_after(i),
    real.news_at(i),
    honest.news_at(i),
    real.circle,
    honest.circle,
    real.first_unseen,
    honest.first_unseen,
    gone,
  )
}

proof fn one_more_level_agrees(
  real: Shortlist,
  honest: Shortlist,
  news: News,
  news2: News,
  one: Circle,
  other: Circle,
  unseen: Int,
  unseen2: Int,
  gone: Int,
) {
  require same_shortlist(real, honest, gone), same_news(news, news2, gone)
  require real.has_room_for(news)
  require same_circle(one, other, gone), unseen2 == shifted(unseen, gone)
  require real.with_news(news, one, unseen) returns _,
    honest.with_news(news2, other, unseen2) returns _
  claim same_shortlist(
    real.with_news(news, one, unseen),
    honest.with_news(news2, other, unseen2),
    gone,
  )

  (xs, ys) = (real.with_news(news, one, unseen), honest.with_news(news2, other, unseen2))
  (found, found2) = (real.stories + news.stories(), honest.stories + news2.stories())
  prove same_stories(xs.stories, ys.stories, gone) by {
    if found.size > 2 * selection.max_stories {
      selection.choices_agree(found, found2, one.owner, unseen, unseen2, gone)
    }
  }

  counted_duels_agree(news, news2, gone)
  (duels, duels2) = (real.duels + news.duels(), honest.duels + news2.duels())
  prove same_duels(xs.duels, ys.duels, gone) by {
    if duels.size > 2 * one.members.size { totals_agree(one, other, duels, duels2, gone) }
  }
}

proof fn stories_in_agree(
  one: Circle,
  other: Circle,
  real: Shortlist,
  honest: Shortlist,
  gone: Int,
) {
  require same_circle(one, other, gone), same_shortlist(real, honest, gone)
  require stories_in(one, real) returns _, stories_in(other, honest) returns _
  claim same_stories(stories_in(one, real), stories_in(other, honest), gone)

  (xs, ys) = (stories_in(one, real), stories_in(other, honest))
  prove xs.size >= real.stories.size and ys.size >= honest.stories.size
  totals_agree(one, other, real.duels, honest.duels, gone)
  alike.after_filter(
    totals_in(one, real.duels),
    it => it.is_rivalry(),
    totals_in(other, honest.duels),
    it => it.is_rivalry(),
    (a, b) => same_duel(a, b, gone),
  )
}
