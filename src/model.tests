// A slow, plain model of the stories, which calls none of the server's code. It forgets a struck
// score altogether, and replays all the others from first to last.

import ./seasons { Step }

pub data Sent { turn: Int, player: Text, level: Text, points: Int, at: Moment }

pub type Model {
  sent: List<Sent> = [],
  friends_since: Map<(Text, Text), Int> = Map(),  // the turn, for each order of the pair
  last_visits: Map<Text, Int> = Map(),            // the turn
  last_alerts: Map<Text, (Int, Moment)> = Map(),  // the turn and the time
}

pub fn Model.new() -> Model { Model {} }

pub fn Model.apply(edit self, turn: Int, step: Step, now: Moment) {
  match step {
    :score(player, level, points) => @sent.push(Sent { turn, player, level, points, at: now })
    :strike(target) => @sent.retain(it => it.turn != target)
    :befriend(one, other) => for pair in [(one, other), (other, one)] {
      _ = @friends_since.get_or_insert(pair, turn)
    }
    :unfriend(one, other) =>
      @friends_since.retain((pair, _) => pair != (one, other) and pair != (other, one))
    :visit(player) => @last_visits[player] = turn
    :call(_, _) | :pass_days(_) => {}  // A call is played by `hand_over`.
  }
}

pub fn Model.is_new(self, reader: Str, story: Told) -> Bool {
  visit = @last_visits.get(reader) else return true
  story.score.turn > visit
}

pub data Event { score: Sent, beaten: Sent, is_comeback: Bool }

fn Model.is_in_circle(self, owner: Str, player: Str, turn: Int) -> Bool {
  player == owner or (@friends_since.get((owner, player)) is some(since) and since < turn)
}

// Returns the highest of these players' scores before that turn, and the earliest if several are.
fn Model.top(self, level: Str, turn: Int, counts: fn(Str) -> Bool) -> Sent? {
  var top: Sent? = none
  for score in @sent {
    if score.level != level or score.turn >= turn or not counts(score.player) { continue }
    if score.points > (top?.points else -1) { top = score }
  }

  top
}

fn Model.leader(self, owner: Str, level: Str, turn: Int) -> Sent? {
  @top(level, turn, player => @is_in_circle(owner, player, turn))
}

fn Model.overtakings(self, owner: Str, friend: Str) -> List<Event> {
  var events = List<Event>()
  for score in @sent {
    if not [owner, friend].has(score.player) or not @is_in_circle(owner, friend, score.turn) {
      continue
    }

    beaten = @top(score.level, score.turn, it => it != score.player and [owner, friend].has(it))
      else continue
    own = @top(score.level, score.turn, it => it == score.player)
    if (own?.points else -1) <= beaten.points and score.points > beaten.points {
      previous = events.last_where(it => it.score.level == score.level)
      is_comeback = previous is some(event) and event.beaten.player == score.player
      events.push(Event { score, beaten, is_comeback })
    }
  }

  events
}

// Returns the last score that took the lead, and the one that it took it from.
fn Model.last_takeover(self, owner: Str, level: Str) -> (Sent, Sent)? {
  for score in reverse @sent {
    if score.level != level or not @is_in_circle(owner, score.player, score.turn) { continue }

    former = @leader(owner, level, score.turn) else continue
    if former.player != score.player and score.points > former.points { return (score, former) }
  }

  none
}

pub data Rivalry { friend: Text, won: Int, lost: Int }

// One story. A rivalry's `score` is the last that added to it.
pub data Told { score: Sent, passed: List<Event> = [], led: Sent? = none, rivalry: Rivalry? = none }

fn Sent.is_recent(self, now: Moment) -> Bool { now - @at <= 24h * 14 }

// Returns all of the owner's stories. The rivalries come first, in the order of `players`.
pub fn Model.stories(self, owner: Str, players: [Str], now: Moment) -> List<Told> {
  var stories = List<Told>(), news = List<Event>()
  for friend in players {
    if friend == owner { continue }

    events = @overtakings(owner, friend)
    recent = events.filter(it => it.score.is_recent(now))
    news += recent.filter(event => {
      not events.any(it => it.score.level == event.score.level and it.score.turn > event.score.turn)
    })

    comebacks = recent.filter(it => it.is_comeback)
    counted = recent.filter(event => comebacks.any(it => it.score.level == event.score.level))
    won = counted.count(it => it.score.player == owner)
    if comebacks.size >= 2 and 0 < won < counted.size {
      rivalry = Rivalry { friend, won, lost: counted.size - won }
      stories.push(Told { score: counted[counted.size - 1].score, rivalry })
    }
  }

  for score in @sent {
    var story = Told { score, passed: news.filter(it => it.score == score) }
    if @last_takeover(owner, score.level) is some((taker, former)) and taker == score {
      still_leads = @leader(owner, score.level, Int.max_value())?.player == score.player
      is_news = not story.passed.is_empty() or not [score.player, former.player].has(owner)
      if still_leads and is_news and score.is_recent(now) { story.led = former }
    }

    if not story.passed.is_empty() or story.led is not none { stories.push(story) }
  }

  stories
}

// Returns the stories that the player may be alerted to.
pub fn Model.waiting(self, owner: Str, players: [Str], now: Moment) -> List<Told> {
  @stories(owner, players, now).filter(story => {
    story.passed.any(it => it.beaten.player == owner)
      and @is_new(owner, story)
      and story.score.turn > (@last_alerts.get(owner)?.0 else -1)
  })
}

// Returns each player who is alerted, with the stories that were waiting for them. `players` are in
// the order in which they joined.
pub fn Model.hand_over(
  edit self,
  turn: Int,
  limit: Size,
  quiet: Duration,
  players: [Str],
  now: Moment,
) -> List<(Text, List<Told>)> {
  var alerted = List<(Text, List<Told>)>()
  for player in players.sorted_by(it => (@last_alerts.has(it), @last_alerts.get(it)?.1 else now)) {
    if @last_alerts.get(player) is some((_, at)) and max(now - at, 0s) < quiet { continue }

    waiting = @waiting(player, players, now)
    if not waiting.is_empty() and alerted.size < limit {
      alerted.push((player, waiting))
      @last_alerts[player] = (turn, now)
    }
  }

  alerted
}

pub fn Model.best_points(self, player: Str, level: Str) -> Int? {
  @top(level, Int.max_value(), it => it == player)?.points
}

// Returns each player's best score, from first place to last.
pub fn Model.ranking(self, owner: Str, level: Str) -> List<Sent> {
  @ranking_before(owner, level, Int.max_value())
}

// The same, as it was just after the owner's latest score on the level.
pub fn Model.previous_ranking(self, owner: Str, level: Str) -> List<Sent> {
  latest = @sent.last_where(it => it.player == owner and it.level == level) else return []
  @ranking_before(owner, level, latest.turn + 1)
}

// Ranks those who are in the owner's circle now, by their scores before that turn.
fn Model.ranking_before(self, owner: Str, level: Str, turn: Int) -> List<Sent> {
  var places = List<Sent>()
  while @top(level, turn, it => {
    @is_in_circle(owner, it, Int.max_value()) and not places.any(place => place.player == it)
  }) is some(score) {
    places.push(score)
  }

  places
}
