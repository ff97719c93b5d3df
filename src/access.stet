// Who is calling. Each route is for one kind of caller, and answers the others with 403.

import error
import server/auth
import server/config
import server/http { SignedIn }
import server/members
import server/rules
import server/verbs { NoDatabase }
import ./state { database, game_role, moderator_role, player_role }

// The tokens of the callers who have no account.
pub type Tokens { game: config.Tokens, moderators: config.Tokens }

pub fn tokens_from_env() -> Tokens {
  Tokens {
    game: config.tokens_from_env("GAME_TOKENS"),
    moderators: config.tokens_from_env("MODERATOR_TOKENS"),
  }
}

// A token's name gets a prefix, so that it can't be taken for another kind of caller's id.
pub fn sign_in(request: http.SignInRequest, tokens: Tokens) -> auth.SignIn<Text> {
  if auth.verify_token(request.bearer(), tokens.game) is some(proof) {
    return auth.by_proof_lookup(proof, known => :found("game:{known.subject}", game_role))
  }

  if auth.verify_token(request.bearer(), tokens.moderators) is some(proof) {
    return auth.by_proof_lookup(proof, known => :found("moderator:{known.subject}", moderator_role))
  }

  members.identify_caller(request, database.members())
}

fn require_role(by: SignedIn<Text>, role: Int) {
  claim succeeds == (by.role == role)

  if by.role != role { fail error.forbidden(code: "not_allowed") }
}

pub check Player { pub readonly caller: SignedIn<Text> }

pub Player is verbs.Caller<Text> {
  checks = ["player"]
  fn admit(take by: SignedIn<Text>, _given: (), edit _tx: NoDatabase) -> Player {
    require_role(by, player_role)
    Player { caller: by }
  }
}

// Pass this to `database.write`, and not `caller`. The store keeps any number of idempotency keys
// for a caller, so a player could fill its memory with them.
pub fn Player.author(self) -> rules.Actor<Text> { rules.caller(@caller).ignore_idempotency_key() }

pub check GameServer { pub readonly caller: SignedIn<Text> }

pub GameServer is verbs.Caller<Text> {
  checks = ["game_server"]
  fn admit(take by: SignedIn<Text>, _given: (), edit _tx: NoDatabase) -> GameServer {
    require_role(by, game_role)
    GameServer { caller: by }
  }
}

pub check Moderator { pub readonly caller: SignedIn<Text> }

pub Moderator is verbs.Caller<Text> {
  checks = ["moderator"]
  fn admit(take by: SignedIn<Text>, _given: (), edit _tx: NoDatabase) -> Moderator {
    require_role(by, moderator_role)
    Moderator { caller: by }
  }
}
