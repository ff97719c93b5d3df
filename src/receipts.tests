import server/scenarios { Reply, day, kill, move_clock, start, stored_rows, wait }
import ./scenes { alerts_in, call_for_alerts, call_with_key, play, with_three_players }

with scenarios

test "a reply is kept for a day, through a restart, and then its memory is freed" {
  with_three_players((_, _, _) => {
    play("1", [("ann", 100), ("bo", 200)])
    first = call_with_key("one")
    expect alerts_in(first).size == 1 and stored_rows("replies").size == 1
    expect call_with_key("one", `{"limit":1}`).text_at("error") == "key_reused"

    move_clock(day - 1m)
    kill()
    start([])
    retry = call_with_key("one")
    expect retry.status() == 200 and retry.body == first.body

    wait(2h)
    expect stored_rows("replies").is_empty() and alerts_in(call_with_key("one")).is_empty()
  })
}

test "no reply is kept for a call without a key" {
  with_three_players((_, _, _) => {
    play("1", [("ann", 100), ("bo", 200)])
    expect alerts_in(call_for_alerts()).size == 1 and stored_rows("replies").is_empty()
  })
}
