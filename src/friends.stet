// Friendships, which take the consent of both players.

import error
import json { Json }
import server/http { Reply, Request, Response }
import server/verbs { Verbs }
import ./access { Player }
import ./accounts
import ./paging { Paging }
import ./state { database, Friendship, max_friends, max_sent_requests, State }

pub fn add_routes(edit router: http.Router<Text>) {
  router.read("GET /friends", list_friends)
  router.read("GET /friend-requests", list_requests)
  router.write("PUT /friends/:name", add_friend)
  router.write("DELETE /friends/:name", remove_friend)
}

pub type Status = asked | friends

// Whether every friendship is between two players and mutual, every score still to come counts for
// it, and a request is only ever one way, between two who aren't friends. `State.rules` has every
// change keep this so.
pub spec fn are_right(state: State) -> Bool {
  every pair: (Text, Text) {
    (if state.friendships.row(pair) is some(friendship) {
      pair.0 != pair.1
        and friendship.first_number <= state.next_number
        and state.friendships.row((pair.1, pair.0)) is not none
    })
      and if state.requests.row(pair) is not none {
        state.requests.row((pair.1, pair.0)) is none and state.friendships.row(pair) is none
      }
  }
}

pub proof fn are_right_at_first() { claim are_right(State {}) }

// Asks `other` to be friends, or accepts if they have already asked.
pub fn befriend(edit state: State, player: Str, other: Str, now: Moment) -> Status {
  claim if are_right(old state) { are_right(state) }

  // A request can always be accepted while both have room, and no earlier score counts for it.
  claim if can_accept(old state, player, other) {
    succeeds
      and result == :friends
      and state.friendships.row((player, other))?.first_number == state.next_number
  }

  if player == other {
    fail error.bad_request("You can't be your own friend.", code: "yourself")
  }

  if state.friendships.has((player, other)) { return :friends }
  if state.requests.has((player, other)) { return :asked }

  if not state.requests.has((other, player)) {
    if state.requests.count_under(player) >= max_sent_requests {
      fail error.conflict("You have too many unanswered requests.", code: "too_many_requests")
    }

    state.requests.insert((player, other), now)
    return :asked
  }

  if state.friendships.count_under(player) >= max_friends
      or state.friendships.count_under(other) >= max_friends {
    fail error.conflict("One of you has too many friends.", code: "too_many_friends")
  }

  friendship = Friendship { since: now, first_number: state.next_number }
  state.requests.remove((other, player))
  state.friendships.put((player, other), friendship)
  state.friendships.put((other, player), friendship)
  :friends
}

spec fn can_accept(state: State, player: Text, other: Text) -> Bool {
  are_right(state)
    and state.requests.row((other, player)) is not none
    and state.friendships.count_in(:under(player)) < 500
    and state.friendships.count_in(:under(other)) < 500
}

// Ends a friendship, or withdraws or declines a request. Returns false if there was neither.
pub fn unfriend(edit state: State, player: Str, other: Str) -> Bool {
  claim state.friendships.row((player, other)) is none
    and state.friendships.row((other, player)) is none
  claim state.requests.row((player, other)) is none and state.requests.row((other, player)) is none

  had_any = state.friendships.has((player, other))
    or state.requests.has((player, other))
    or state.requests.has((other, player))
  state.requests.remove((player, other))
  state.requests.remove((other, player))
  state.friendships.remove((player, other))
  state.friendships.remove((other, player))
  had_any
}

data StatusReply is Json { status: Status }

fn add_friend(player: Player, request: Request, name: Str) -> Response {
  database.write(request, player.author(), (state, tx) => {
    status = befriend(edit state, tx.user_id, accounts.id_of(tx.members, name), tx.now)
    http.json_of(200, StatusReply { status })
  })
}

fn remove_friend(player: Player, request: Request, name: Str) -> Response {
  database.write(request, player.author(), (state, tx) => {
    if not unfriend(edit state, tx.user_id, accounts.id_of(tx.members, name)) {
      fail error.new(
        404,
        "You have no friendship or request with that player.",
        code: "not_a_friend",
      )
    }

    http.empty(204)
  })
}

data Contact is Json { name: Text, since: Moment }
data FriendsReply is Json { friends: List<Contact>, asked: List<Contact> }

fn list_friends(player: Player, request: Request) -> FriendsReply {
  accounts.read_with_names(request, (state, names) => {
    friends = state.friendships.all().under(player.caller.id).map(row => {
      Contact { name: accounts.name_of(names, row.key().1), since: row.value().since }
    })

    asked = state.requests.all().under(player.caller.id).map(row => {
      Contact { name: accounts.name_of(names, row.key().1), since: row.value() }
    })

    FriendsReply {
      friends: friends.sorted_by(it => it.name),
      asked: asked.sorted_by(it => it.name),
    }
  })
}

data RequestsReply { requests: List<Contact>, next: Text? }
RequestsReply is Json { writes_null = true }

// Any number of players may ask the same one, so this list comes in pages.
fn list_requests(player: Player, request: Request, paging: Paging) -> RequestsReply {
  accounts.read_with_names(request, (state, names) => {
    received = state.requests.all_by(it => it.received).under(player.caller.id).reversed()
    page = received.page(paging.from, paging.limit, ((asker, _), since) => {
      Contact { name: accounts.name_of(names, asker), since }
    })

    RequestsReply { requests: page.items, next: page.next }
  })
}
