// Players' accounts. The API knows a player by name, and the stored rows by the account's id.

import error
import server/http { Anyone, NoLimit, Request, Response }
import server/members { Members }
import server/verbs { Verbs }
import ./access { GameServer, Player }
import ./state { database, State }

pub fn add_routes(edit router: http.Router<Text>) {
  router.write("POST /logout", log_out)

  // These hash a password, so they get a longer time limit. server/members slows down a guesser.
  router.with(members.slow, group => {
    group.write("POST /join", join)
    group.write("POST /login", log_in)
  })
}

fn join(_: GameServer, request: Request) -> Response {
  members.sign_up_and_log_in(request, members.login_in(request, "name"), database, (_, member) => {
    // The library takes such a name for an unconfirmed address, which `id_of` wouldn't find.
    if member.name.contains("@") {
      fail error.bad_request("A name can't have an @.", code: "bad_name")
    }

    member.to_member().to_response(201)
  })
}

fn log_in(_: Anyone<NoLimit>, request: Request) -> Response {
  members.log_in_by_name(request, database)
}

fn log_out(player: Player, request: Request) -> Response {
  members.log_out(request, player.caller, database)
}

pub fn id_of(players: Members, name: Str) -> Text {
  player = players.by_name(name)
    else fail error.new(404, "No player has that name.", code: "unknown_player")
  player.id
}

pub fn name_of(players: Members, id: Str) -> Text {
  players.get(id)?.name else panic("accounts are never removed")
}

// Reads the State along with the accounts, which are taken after it so that they have every player
// whom it mentions.
pub fn read_with_names<T: Copy + Owned>(
  request: Request,
  f: pure fn(State, Members) -> T fails error.Error,
) -> T {
  state = database.state()
  names = database.members()
  request.compute(() => f(state, names))
}
