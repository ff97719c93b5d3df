import server/scenarios { day, kill, move_clock, start }
import ./overtaking { Passed }
import ./rivalries { Rivalry }
import ./scenes {
  call_for_alerts, feed_of, items_of, marked, open_feed, play, with_friends, with_three_players,
}
import ./state { Best }
import ./stories { Move }

with scenarios

test "what matters most comes first, even if it's older" {
  with_friends(["bo", "cy", "di"], (ann, _) => {
    play("1", [("ann", 1), ("bo", 2), ("ann", 3), ("bo", 4)])
    play("2", [("ann", 1), ("cy", 2)])
    play("3", [("ann", 1), ("di", 2), ("ann", 3)])
    play("4", [("cy", 1), ("ann", 2)])
    play("5", [("cy", 1), ("di", 2)])
    expect feed_of(ann) == [
      "You and bo keep trading places. You're down 1 to 2.",
      "bo came back and passed you on level 1 with 4, taking the lead.",
      "cy passed you on level 2 with 2, taking the lead.",
      "You came back and passed di on level 3 with 3, taking the lead.",
      "You passed cy on level 4 with 2, taking the lead.",
      "di took the lead from cy on level 5 with 2.",
    ]

    move_clock(day * 3)
    play("6", [("ann", 1), ("di", 2)])
    expect feed_of(ann)[0] == "di passed you on level 6 with 2, taking the lead."
  })
}

test "one busy friend doesn't crowd out another" {
  with_three_players((ann, _, _) => {
    play("old", [("ann", 1), ("cy", 2)])
    for level in 0..12 { play("{level}", [("ann", 1), ("bo", 2)]) }
    expect feed_of(ann).map(text => text[..2]).join(" ") == "bo bo bo cy bo bo bo bo bo bo"
  })
}

test "rivalries after the third go below the rest" {
  rivals: [Str] = ["bo", "cy", "di", "ed"]
  with_friends(rivals, (ann, _) => {
    for name in rivals { play(name, [("ann", 1), (name, 2), ("ann", 3), (name, 4)]) }

    reply = ann.get("/feed")
    expect items_of(reply, "stories", it => reply.text_at("{it}.kind")).join(" ")
      == "rivalry rivalry rivalry comeback comeback comeback comeback rivalry"
    expect reply.text_at("stories.7.rival") == "bo"
  })
}

test "a new story goes before one that has been seen, however little it matters" {
  with_three_players((ann, _, _) => {
    play("1", [("ann", 100), ("bo", 200)])
    _ = open_feed(ann)
    play("2", [("bo", 100), ("cy", 200)])
    for _ in 0..2 {
      expect marked(ann.get("/feed")) == [
        "new: cy took the lead from bo on level 2 with 200.",
        "seen: bo passed you on level 1 with 200, taking the lead.",
      ]
      expect call_for_alerts().body == `{"alerts":[]}`
      kill()
      start([])
    }
  })
}

test "the new stories and the others each have their own fair shares" {
  with_three_players((ann, _, _) => {
    for group in ["seen", "new"] {
      _ = open_feed(ann)
      play("{group}-cy", [("ann", 1), ("cy", 2)])
      for level in 0..5 { play("{group}-{level}", [("ann", 1), ("bo", 2)]) }
    }

    expect marked(ann.get("/feed")).map(text => text.words().list()[..2].join(" ")) == [
      "new: bo", "new: bo", "new: bo", "new: cy", "new: bo", "new: bo",
      "seen: bo", "seen: bo", "seen: bo", "seen: cy",
    ]
  })
}

// `passed` has each player whom the score passed, and whether that was a comeback.
fn move_by(player: Str, best: Best, passed: [(Str, Bool)]) -> Story {
  :move(Move {
    player,
    level: "1",
    best,
    passed: passed.map(((name, is_comeback)) => Passed { player: name, points: 0, is_comeback }),
  })
}

test "each kind of story has its own head start on a new lead, and a tie goes to the later score" {
  first = Best { number: 1, points: 1, at: Moment.epoch() }
  (story, days) = each(
    (Story.rivalry(Rivalry { friend: "bo", latest: first, won: 1, lost: 2 }), 5),
    (move_by("bo", first, [("ann", true)]), 4),
    (move_by("bo", first, [("ann", false)]), 3),
    (move_by("ann", first, [("bo", true)]), 2),
    (move_by("ann", first, [("bo", false), ("di", true)]), 2),
    (move_by("ann", first, [("bo", false)]), 1),
    (move_by("bo", first, []), 0),
  )

  for (delay, stays_on_top) in [(day * days - 1ms, true), (day * days, false)] {
    lead = move_by("cy", Best { number: 2, points: 1, at: first.at + delay }, [])
    expected: List<Story> = if stays_on_top { [story, lead] } else { [lead, story] }
    expect choose([story, lead], "ann", 0) == expected
      and choose([lead, story], "ann", 0) == expected
  }
}
