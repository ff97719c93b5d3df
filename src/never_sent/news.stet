// A level's news is the same without a score that its circle can't see, but for the numbers.
//
// Some steps only say something plain about `xs` and `ys`. Mentioning those calls brings in their
// claims, which say that the calls inside them return.

part of news

import ../alike { are_alike, both_or_neither }
import ../circle { are_blind, same_contenders }
import ../never_sent { same_best, shifted }
import ../rivalries { same_duel }
import ../stories { same_move, same_moves }

spec fn same_contest(real: Contest, honest: Contest, gone: Int) -> Bool {
  same_duel(real.duel, honest.duel, gone)
    and real.last_number != gone
    and honest.last_number == shifted(real.last_number, gone)
    and real.last_passed == honest.last_passed
}

spec fn same_contests(real: [Contest], honest: [Contest], gone: Int) -> Bool {
  are_alike(real, honest, (a, b) => same_contest(a, b, gone))
}

proof fn contests_agree(
  owner: Text,
  real: [Contender],
  honest: [Contender],
  since: Moment,
  gone: Int,
) {
  require same_contenders(real, honest, gone)
  require contests_of(owner, real, since) returns _, contests_of(owner, honest, since) returns _
  claim same_contests(contests_of(owner, real, since), contests_of(owner, honest, since), gone)

  prove real.find_where(it => it.player == owner) == honest.find_where(it => it.player == owner)

  at = real.find_where(it => it.player == owner) else return
  (own, own2) = (real[at], honest[at])
  (xs, ys) = (contests_of(owner, real, since), contests_of(owner, honest, since))
  prove xs.size <= real.size and ys.size <= honest.size
  prove every it in real { contest_between(own, it, since) returns _ }
  prove every it in honest { contest_between(own2, it, since) returns _ }
  prove every i in 0..real.size {
    both_or_neither(
      contest_between(own, real[i], since),
      contest_between(own2, honest[i], since),
      (a, b) => same_contest(a, b, gone),
    )
  } by {
    overtaking.overtakings_agree(own, own2, real[i], honest[i], gone)
    rivalries.duels_agree(
      real[i].player,
      overtaking.between(own, real[i]),
      overtaking.between(own2, honest[i]),
      since,
      gone,
    )
  }

  alike.after_filter_map(
    real,
    it => contest_between(own, it, since),
    honest,
    it => contest_between(own2, it, since),
    (a, b) => same_contest(a, b, gone),
  )
}

spec fn same_board(real: Board, honest: Board, gone: Int) -> Bool {
  (real.owner, real.level, real.since) == (honest.owner, honest.level, honest.since)
    and lead.same_takeover(real.takeover, honest.takeover, gone)
    and every number: Int {
      number == gone
        or both_or_neither(
          real.passed_by.get(number),
          honest.passed_by.get(shifted(number, gone)),
          (a, b) => same_contests(a, b, gone),
        )
    }
}

proof fn moves_agree(
  board: Board,
  board2: Board,
  real: [Contender],
  honest: [Contender],
  gone: Int,
) {
  require same_board(board, board2, gone), same_contenders(real, honest, gone)
  claim same_moves(board.moves(real), board2.moves(honest), gone)

  prove every i in 0..real.size {
    same_moves(board.moves_by(real[i]), board2.moves_by(honest[i]), gone)
  } by {
    (mover, mover2) = (real[i], honest[i])
    prove every j in 0..mover.bests.size {
      both_or_neither(
        board.move_with(mover.player, mover.bests[j]),
        board2.move_with(mover2.player, mover2.bests[j]),
        (a, b) => same_move(a, b, gone),
      )
    } by {
      one_move_agrees(board, board2, mover.player, mover.bests[j], mover2.bests[j], gone)
    }

    alike.after_filter_map(
      mover.bests,
      best => board.move_with(mover.player, best),
      mover2.bests,
      best => board2.move_with(mover2.player, best),
      (a, b) => same_move(a, b, gone),
    )
  }

  alike.after_flat_map(
    real,
    it => board.moves_by(it),
    honest,
    it => board2.moves_by(it),
    (a, b) => same_move(a, b, gone),
  )
}

proof fn one_move_agrees(
  board: Board,
  board2: Board,
  player: Text,
  real: Best,
  honest: Best,
  gone: Int,
) {
  require same_board(board, board2, gone), same_best(real, honest, gone)
  claim both_or_neither(
    board.move_with(player, real),
    board2.move_with(player, honest),
    (a, b) => same_move(a, b, gone),
  )
}

proof fn boards_agree(board: Board, board2: Board, real: [Contest], honest: [Contest], gone: Int) {
  require (board.owner, board.level, board.since) == (board2.owner, board2.level, board2.since)
  require lead.same_takeover(board.takeover, board2.takeover, gone),
    same_contests(real, honest, gone)
  require board.groups(real), board2.groups(honest)
  claim same_board(board, board2, gone)

  prove every number: Int {
    number == gone
      or both_or_neither(
        board.passed_by.get(number),
        board2.passed_by.get(shifted(number, gone)),
        (a, b) => same_contests(a, b, gone),
      )
  } by {
    if number != gone {
      alike.after_filter(
        real,
        it => it.last_number == number,
        honest,
        it => it.last_number == shifted(number, gone),
        (a, b) => same_contest(a, b, gone),
      )
    }
  }
}

pub spec fn same_news(real: News, honest: News, gone: Int) -> Bool {
  same_moves(real.moves, honest.moves, gone) and same_contests(real.contests, honest.contests, gone)
}

pub proof fn news_agree(
  one: Circle,
  other: Circle,
  real: State,
  honest: State,
  gone: Int,
  seats: [Int],
  seats2: [Int],
  level: Text,
  since: Moment,
) {
  require are_blind(one, other, real, honest, gone)
  require are_seats(seats, one.members, real, level),
    are_seats(seats2, other.members, honest, level)
  require read(real, one, seats, level, since) returns _,
    read(honest, other, seats2, level, since) returns _
  claim same_news(
    read(real, one, seats, level, since),
    read(honest, other, seats2, level, since),
    gone,
  )

  news = read(real, one, seats, level, since)
  news2 = read(honest, other, seats2, level, since)
  xs = one.contenders_among(seats, real, level)
  ys = other.contenders_among(seats2, honest, level)
  circle.contenders_agree(xs, ys, one.owner, real, honest, gone, level)
  contests_agree(one.owner, xs, ys, since, gone)
  lead.takeovers_agree(xs, ys, gone)
  board = Board(one.owner, level, since, news.contests, lead.latest_takeover(xs))
  board2 = Board(other.owner, level, since, news2.contests, lead.latest_takeover(ys))
  boards_agree(board, board2, news.contests, news2.contests, gone)
  moves_agree(board, board2, xs, ys, gone)
}
