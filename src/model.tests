// A slow, plain model of the stories, which calls none of the server's code. It forgets a struck
// score altogether, and replays all the others from first to last.

pub data Sent { turn: Int, player: Text, level: Text, points: Int, day: Int }

pub type Model {
  pub sent: List<Sent> = [],
  pub friends_since: Map<(Text, Text), Int> = Map(),  // the turn, for each order of the pair
}

data Event { score: Sent, beaten: Sent, is_comeback: Bool }

fn Model.is_in_circle(self, owner: Str, player: Str, turn: Int) -> Bool {
  player == owner or (@friends_since.get((owner, player)) is some(since) and since < turn)
}

// Returns the highest of these players' scores before that turn, and the earliest if several are.
fn Model.top(self, level: Str, turn: Int, counts: fn(Str) -> Bool) -> Sent? {
  var top: Sent? = none
  for score in @sent {
    if score.level != level or score.turn >= turn or not counts(score.player) { continue }
    if score.points > (top?.points else -1) { top = score }
  }

  top
}

fn Model.leader(self, owner: Str, level: Str, turn: Int) -> Sent? {
  @top(level, turn, player => @is_in_circle(owner, player, turn))
}

fn Model.overtakings(self, owner: Str, friend: Str) -> List<Event> {
  var events = List<Event>()
  for score in @sent {
    if not [owner, friend].has(score.player) or not @is_in_circle(owner, friend, score.turn) {
      continue
    }

    beaten = @top(score.level, score.turn, it => it != score.player and [owner, friend].has(it))
      else continue
    own = @top(score.level, score.turn, it => it == score.player)
    if (own?.points else -1) <= beaten.points and score.points > beaten.points {
      previous = events.last_where(it => it.score.level == score.level)
      is_comeback = previous is some(event) and event.beaten.player == score.player
      events.push(Event { score, beaten, is_comeback })
    }
  }

  events
}

// Returns the last score that took the lead, and the one that it took it from.
fn Model.last_takeover(self, owner: Str, level: Str) -> (Sent, Sent)? {
  for score in reverse @sent {
    if score.level != level or not @is_in_circle(owner, score.player, score.turn) { continue }

    former = @leader(owner, level, score.turn) else continue
    if former.player != score.player and score.points > former.points { return (score, former) }
  }

  none
}

fn Sent.label(self) -> Text { "{@player} {@points} on {@level}, day {@day}" }

// Returns each thing that the owner's stories should say, in alphabetical order.
pub fn Model.facts(self, owner: Str, levels: [Str], today: Int) -> List<Text> {
  var facts = List<Text>(), told = List<Sent>()
  for (player, friend), _ in @friends_since {
    if player != owner { continue }

    events = @overtakings(owner, friend)
    recent = events.filter(it => today - it.score.day <= 14)
    for event in recent {
      if events.any(
        it => it.score.level == event.score.level and it.score.turn > event.score.turn
      ) {
        continue
      }

      Event { score, beaten, is_comeback } = event
      facts.push("{score.label()}: passed {beaten.player} {beaten.points}, {is_comeback}")
      told.push(score)
    }

    won = recent.count(it => it.score.player == owner)
    if recent.count(it => it.is_comeback) >= 2 and 0 < won < recent.size {
      facts.push(
        "rival {friend} {won} to {recent.size - won}, day {recent[recent.size - 1].score.day}"
      )
    }
  }

  for level in levels {
    (score, former) = @last_takeover(owner, level) else continue
    still_leads = @leader(owner, level, Int.max_value())?.player == score.player
    is_news = told.has(score) or not [score.player, former.player].has(owner)
    if still_leads and is_news and today - score.day <= 14 {
      facts.push("{score.label()}: leads {former.player} {former.points}")
    }
  }

  facts.sorted()
}

pub fn Model.ranking(self, owner: Str, level: Str) -> List<Text> {
  var places = List<Text>(), placed = List<Text>()
  end = Int.max_value()
  while @top(level, end, it => @is_in_circle(owner, it, end) and not placed.has(it))
      is some(score) {
    places.push("{score.player} {score.points}")
    placed.push(score.player)
  }

  places
}
