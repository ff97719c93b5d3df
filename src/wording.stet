// Puts stories into the JSON and the words that their reader gets.

part wording_spec, never_sent/wording

import json { Json }
import server/members { Members }
import ./accounts { name_of }
import ./overtaking { Passed }
import ./rivalries { Rivalry }
import ./state { Best }
import ./stories { Move, Story }

pub data PassedReply { player: Text, points: Int, is_comeback: Bool }

pub data LeaderReply { player: Text, points: Int }

pub data MoveReply {
  text: Text,
  at: Moment,
  is_new: Bool,
  player: Text,
  level: Text,
  points: Int,
  passed: List<PassedReply>,
  took_lead_from: LeaderReply?,
}

pub data RivalryReply {
  text: Text,
  at: Moment,
  is_new: Bool,
  rival: Text,
  you_passed: Int,
  they_passed: Int,
}

pub type StoryReply =
  | overtaking(MoveReply)
  | comeback(MoveReply)
  | new_lead(MoveReply)
  | rivalry(RivalryReply)

pub StoryReply is Json { tag = :member("kind") }

pub fn tell(story: Story, reader: Str, names: Members, first_unseen: Int) -> StoryReply {
  claim result.says(story, names, first_unseen)

  is_new = story.is_new(first_unseen)
  match story {
    :move(move) => tell_move(move, reader, names, is_new)
    :rivalry(rivalry) => tell_rivalry(rivalry, names, is_new)
  }
}

fn tell_move(move: Move, reader: Str, names: Members, is_new: Bool) -> StoryReply {
  claim result.has_facts_of(:move(move), names) and result.is_new() == is_new

  Best { points, at, .. } = move.best
  player = name_of(names, move.player)
  passed = move.passed
    .map(it => PassedReply {
      player: name_of(names, it.player),
      points: it.points,
      is_comeback: it.is_comeback,
    })
    .sorted_by(it => (not it.is_comeback, -it.points, it.player))

  took_lead_from = move.took_lead_from.map(it => {
    LeaderReply { player: name_of(names, it.player), points: it.best.points }
  })

  text = sentence(move, passed.map(it => it.player), reader, names)
  reply = MoveReply { text, at, is_new, player, level: move.level, points, passed, took_lead_from }
  if passed.is_empty() { return :new_lead(reply) }
  if move.is_comeback() { :comeback(reply) } else { :overtaking(reply) }
}

fn sentence(move: Move, passed_names: [Text], reader: Str, names: Members) -> Text {
  is_own = move.player == reader
  who = if is_own { "You" } else { mention(name_of(names, move.player)) }
  score = "on level {move.level} with {move.best.points.with_commas()}"
  if move.passed.is_empty() and move.took_lead_from is some(former) {
    return "{who} took the lead from {mention(name_of(names, former.player))} {score}."
  }

  did = if move.is_comeback() { "came back and passed" } else { "passed" }
  whom = if is_own { listed(passed_names.map(it => mention(it))) } else { "you" }
  ending = if move.took_lead_from is none { "." } else { ", taking the lead." }
  "{who} {did} {whom} {score}{ending}"
}

// How a text writes a player's name. There, a bare "you" always means the reader.
fn mention(name: Str) -> Text {
  if name.equals_no_case_ascii("you") { "\"{name}\"" } else { name }
}

// Names three players at most.
fn listed(names: [Text]) -> Text {
  match names {
    [first, second, third] => "{first}, {second} and {third}"
    [first, second, _, ..] => "{first}, {second} and {names.size - 2} others"
    else => names.join(" and ")
  }
}

fn tell_rivalry(rivalry: Rivalry, names: Members, is_new: Bool) -> StoryReply {
  rival = name_of(names, rivalry.friend)
  tally = if rivalry.won > rivalry.lost {
    "You're up {rivalry.won} to {rivalry.lost}."
  } else if rivalry.won < rivalry.lost {
    "You're down {rivalry.won} to {rivalry.lost}."
  } else {
    "It's {rivalry.won} all."
  }

  text = "You and {mention(rival)} keep trading places. {tally}"
  :rivalry(RivalryReply {
    text,
    at: rivalry.latest.at,
    is_new,
    rival,
    you_passed: rivalry.won,
    they_passed: rivalry.lost,
  })
}
