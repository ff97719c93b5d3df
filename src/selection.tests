import server/scenarios { day, move_clock }
import ./scenes { befriend, feed_of, play, sign_up, with_server }

with scenarios

test "what matters most comes first, even if it's older" {
  with_server(() => {
    (ann, _, _, _) = (sign_up("ann"), sign_up("bo"), sign_up("cy"), sign_up("di"))
    for friend in ["bo", "cy", "di"] { befriend("ann", friend) }
    play("1", [("ann", 1), ("bo", 2), ("ann", 3), ("bo", 4)])
    play("2", [("ann", 1), ("cy", 2)])
    play("3", [("ann", 1), ("di", 2), ("ann", 3)])
    play("4", [("cy", 1), ("ann", 2)])
    play("5", [("cy", 1), ("di", 2)])
    expect feed_of(ann) == [
      "You and bo keep trading places. You're down 1 to 2.",
      "bo came back and passed you on level 1 with 4, taking the lead.",
      "cy passed you on level 2 with 2, taking the lead.",
      "You came back and passed di on level 3 with 3, taking the lead.",
      "You passed cy on level 4 with 2, taking the lead.",
      "di took the lead from cy on level 5 with 2.",
    ]

    move_clock(day * 3)
    play("6", [("ann", 1), ("di", 2)])
    expect feed_of(ann)[0] == "di passed you on level 6 with 2, taking the lead."
  })
}

test "one busy friend doesn't crowd out another" {
  with_server(() => {
    (ann, _, _) = (sign_up("ann"), sign_up("bo"), sign_up("cy"))
    for friend in ["bo", "cy"] { befriend("ann", friend) }
    play("old", [("ann", 1), ("cy", 2)])
    for level in 0..12 { play("{level}", [("ann", 1), ("bo", 2)]) }
    expect feed_of(ann).map(text => text[..2]).join(" ") == "bo bo bo cy bo bo bo bo bo bo"
  })
}
