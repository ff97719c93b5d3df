// What it means for a reply to say what its story does. This covers every field but `text`.

part of wording

spec fn is_named(names: Members, id: Text, name: Text) -> Bool { names.get(id)?.name == name }

spec fn PassedReply.says(self, passed: Passed, names: Members) -> Bool {
  is_named(names, passed.player, @player)
    and @points == passed.points
    and @is_comeback == passed.is_comeback
}

spec fn MoveReply.says(self, move: Move, names: Members) -> Bool {
  is_named(names, move.player, @player)
    and (@level, @points, @at) == (move.level, move.best.points, move.best.at)
    and @passed.size == move.passed.size
    and (every reply in @passed {
      any passed in move.passed { reply.says(passed, names) }
    })
    and (every passed in move.passed {
      any reply in @passed { reply.says(passed, names) }
    })
    and match (@took_lead_from, move.took_lead_from) {
      (some(reply), some(former)) =>
        is_named(names, former.player, reply.player) and reply.points == former.best.points
      (none, none) => true
      else => false
    }
}

pub spec fn StoryReply.says(self, story: Story, names: Members, first_unseen: Int) -> Bool {
  @has_facts_of(story, names) and @is_new() == (story.latest().number >= first_unseen)
}

spec fn StoryReply.is_new(self) -> Bool {
  match self {
    :overtaking(reply) | :comeback(reply) | :new_lead(reply) => reply.is_new
    :rivalry(reply) => reply.is_new
  }
}

spec fn StoryReply.has_facts_of(self, story: Story, names: Members) -> Bool {
  match (self, story) {
    (:new_lead(reply), :move(move)) => reply.says(move, names) and move.passed.size == 0
    (:comeback(reply), :move(move)) => reply.says(move, names)
      and any it in move.passed { it.is_comeback }
    (:overtaking(reply), :move(move)) => reply.says(move, names)
      and move.passed.size > 0
      and every it in move.passed { not it.is_comeback }
    (:rivalry(reply), :rivalry(rivalry)) => is_named(names, rivalry.friend, reply.rival)
      and (reply.you_passed, reply.they_passed, reply.at)
        == (rivalry.won, rivalry.lost, rivalry.latest.at)
    else => false
  }
}
