// Keeps replies of any size for the retries of their requests.
//
// Once memory is half full, the store keeps a reply for an idempotency key only if it's short. So a
// write saves its reply in a table of ours, and gives the store a short receipt to keep instead.

import error
import json
import tasks
import server/http { Response }
import server/rules
import server/saved_state { Tx }
import ./state { database, KeptReply, State }

// The store keeps a receipt for a day, and its reply has to outlast that.
const lifetime = 25h

const sweep_interval = 10m
const sweep_size = 100

// No client sees this status. It tells a receipt from a reply that the store kept itself.
const receipt_status: u16 = 202

// Saves the body of a 200, and returns the receipt for the write to return.
pub fn keep(edit state: State, edit tx: Tx, take body: json.WholeText) -> Response {
  id = tx.new_id()
  state.replies.insert(id, KeptReply { body, at: tx.now })
  http.text(receipt_status, id)
}

// Turns a receipt into its reply, and leaves any other response as it is.
pub fn redeem(take response: Response) -> Response {
  if response.status != receipt_status { return response }

  id = response.bytes()?.utf8() else panic("a receipt is text")
  kept = database.state().replies.get(id) else fail error.conflict(
    "That was done, and its reply is no longer kept.",
    code: "already_done",
  )
  reply = http.json(200, kept.body)
  if response.is_repeat { reply.as_repeat() } else { reply }
}

// Removes the replies that no retry can ask for, for as long as the server runs.
pub fn keep_sweeping() {
  loop {
    while not expired(database.state(), Clock.now()).is_empty() {
      database.change(rules.no_caller(), (state, tx) => {
        for id in expired(state, tx.now) { state.replies.remove(id) }
      })
    }

    if tasks.sleep(sweep_interval) is not :woke { return }
  }
}

fn expired(state: State, now: Moment) -> List<Text> {
  state.replies.all_by(it => it.age).before(now - lifetime).limit(sweep_size).keys()
}
