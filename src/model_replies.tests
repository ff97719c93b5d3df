// The replies that a player should get, worked out from the plain model by the written rules.
// Like the model, this calls none of the server's code.

import json { Json }
import ./model { Model, Rivalry, Sent, Told }

fn is_comeback(story: Told) -> Bool { story.passed.any(it => it.is_comeback) }

fn days_of_head_start(story: Told, reader: Str) -> Int {
  if story.rivalry is not none { return 5 }
  if story.passed.is_empty() { return 0 }
  (if story.score.player == reader { 1 } else { 3 }) + (if is_comeback(story) { 1 } else { 0 })
}

fn share_a_subject(one: Told, other: Told) -> Bool {
  if one.rivalry is not none { return other.rivalry is not none }
  other.rivalry is none and one.score.player == other.score.player
}

fn in_order(stories: [Told], reader: Str) -> List<Told> {
  ordered = stories.sorted_by(it => {
    (-it.score.at.ms() - days_of_head_start(it, reader) * 86_400_000, -it.score.turn)
  })

  var top = List<Told>(), below = List<Told>()
  for story in ordered {
    if top.count(it => share_a_subject(it, story)) < 3 {
      top.push(story)
    } else {
      below.push(story)
    }
  }

  top + below
}

pub fn chosen(model: Model, stories: [Told], reader: Str) -> List<Told> {
  new = in_order(stories.filter(it => model.is_new(reader, it)), reader)
  seen = in_order(stories.filter(it => not model.is_new(reader, it)), reader)
  copy (new + seen).first_items(10)
}

data Mark is Json { player: Text, points: Int, is_comeback: Bool? = none }

data Story is Json {
  kind: Text,
  text: Text,
  at: Moment,
  is_new: Bool,
  player: Text? = none,
  level: Text? = none,
  points: Int? = none,
  passed: List<Mark>? = none,
  took_lead_from: Mark? = none,
  rival: Text? = none,
  you_passed: Int? = none,
  they_passed: Int? = none,
}

// Every spelling of the word by which a story means its reader.
pub const yous: [Str] = ["you", "yoU", "yOu", "yOU", "You", "YoU", "YOu", "YOU"]

fn in_text(name: Str) -> Text {
  if yous.has(name) { `"` + name + `"` } else { name }
}

fn rivalry_story(rivalry: Rivalry, at: Moment, is_new: Bool) -> Story {
  Rivalry { friend, won, lost } = rivalry
  tally = match (won - lost).sign() {
    0 => "It's {won} all"
    1 => "You're up {won} to {lost}"
    else => "You're down {won} to {lost}"
  }

  text = "You and {in_text(friend)} keep trading places. {tally}."
  Story { kind: "rivalry", text, at, is_new, rival: friend, you_passed: won, they_passed: lost }
}

fn list_of(marks: [Mark]) -> Text {
  var names = marks.map(it => in_text(it.player))
  if names.size > 3 { names = [names[0], names[1], "{names.size - 2} others"] }
  last = names.pop() else panic("somebody was passed")
  if names.is_empty() { last } else { "{names.join(", ")} and {last}" }
}

fn score_story(story: Told, reader: Str, is_new: Bool) -> Story {
  Sent { player, level, points, at, .. } = story.score
  var passed = story.passed.map(it => {
    Mark { player: it.beaten.player, points: it.beaten.points, is_comeback: it.is_comeback }
  })

  passed.sort_by(it => (if it.is_comeback == true { 0 } else { 1 }, -it.points, it.player))
  score = "on level {level} with {points.with_commas()}"
  (kind, text) = if passed.is_empty() {
    former = story.led?.player else "nobody"
    ("new_lead", "{in_text(player)} took the lead from {in_text(former)} {score}.")
  } else {
    (who, whom) = if player == reader { ("You", list_of(passed)) } else { (in_text(player), "you") }
    rest = "passed {whom} {score}{if story.led is none { "" } else { ", taking the lead" }}."
    if is_comeback(story) {
      ("comeback", "{who} came back and {rest}")
    } else {
      ("overtaking", "{who} {rest}")
    }
  }

  took_lead_from = story.led.map(it => Mark { player: it.player, points: it.points })
  Story { kind, text, at, is_new, player, level, points, passed, took_lead_from }
}

// `players` are in the order in which they joined.
pub fn feed_body(model: Model, reader: Str, players: [Str], now: Moment) -> Text {
  stories = chosen(model, model.stories(reader, players, now), reader)
    .map(story => match story.rivalry {
      some(rivalry) => rivalry_story(rivalry, story.score.at, model.is_new(reader, story))
      none => score_story(story, reader, model.is_new(reader, story))
    })

  json.object().put("stories", stories).finish()
}

data Alert is Json { player: Text, story: Story, to_beat: Int?, more: Int }

// `alerted` is what `Model.hand_over` returned.
pub fn alerts_body(model: Model, alerted: [(Text, List<Told>)]) -> Text {
  alerts = alerted.map(((player, waiting)) => {
    first = in_order(waiting, player)[0]
    Alert {
      player,
      story: score_story(first, player, model.is_new(player, first)),
      to_beat: model.best_points(first.score.player, first.score.level),
      more: waiting.size - 1,
    }
  })

  json.object().put("alerts", alerts).finish()
}

data Place is Json { rank: Int, previous_rank: Int?, player: Text, points: Int, at: Moment }

pub fn ranking_body(model: Model, reader: Str, level: Str) -> Text {
  (scores, previous) = (model.ranking(reader, level), model.previous_ranking(reader, level))
  places = List.filled_by(scores.size, i => {
    Sent { player, points, at, .. } = scores[i]
    previous_rank = previous.find_where(it => it.player == player).map(index => index + 1)
    Place { rank: i + 1, previous_rank, player, points, at }
  })

  json.object().put("ranking", places).finish()
}
