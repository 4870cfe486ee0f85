// Signs a request in by its bearer token, and refuses it if that's replaced before it runs.
import error
import keys
import server/auth
import server/db { Tx }
import server/http { SignedIn }
import ./access { Role }

// An account, and the token that its request came with. The admin's has no hash, as it isn't
// stored.
pub type Bearer { pub readonly account_id: Int, token_hash: [u8; 32]? }

fn Bearer.name(self) -> Text { "{@account_id}" }

// The admin's token is a setting. Every other is stored, as its hash.
pub fn sign_in(request: http.SignInRequest, admin_token: keys.Key) -> auth.SignIn<Bearer> {
  proof = auth.verify_key("ADMIN_TOKEN", request.bearer(), admin_token) catch e {
    return auth.key_unavailable(e)
  }

  if proof is not none {
    admin = Bearer { account_id: access.admin_id, token_hash: none }
    return auth.by_proof_lookup_with_id(proof, _ => :found(admin, Int(Role.manager)), Bearer.name)
  }

  auth.by_hash_with_id(request.bearer(), find_bearer, Bearer.name)
}

fn find_bearer(take hash: [u8; 32]) -> auth.LookupResult<Bearer> {
  owner = access.token_owner(hash) else return :unknown
  :found(Bearer { account_id: owner.id, token_hash: hash }, Int(owner.role))
}

// A request is signed in before its body arrives, which the caller can delay until their token has
// been replaced. So it's tested again, or they could still read prices or issue themselves another.
pub fn check_current(user: SignedIn<Bearer>, edit tx: Tx) {
  hash = user.id.token_hash else return
  own = access.own_account(user)
  if tx.one<Int>("select id from {own} where token_hash = {hash}") is none { fail token_replaced() }
}

fn token_replaced() -> error.Error { error.new(401, "That token has been replaced.") }

// The usual order of refusals, but for one. If a body takes over 3 s, the library tests the token
// again itself, and answers one that's been replaced with 503, which tells its caller to retry.
pub data Refusals {}

pub Refusals is http.Order<Bearer> {
  fn answer(
    self,
    edit arrived: http.Arrived<Bearer>,
    steps: http.OrderSteps<Bearer>,
  ) -> http.Response {
    arrived.require_path()
    route = arrived.require_route()
    bearer = arrived.caller()
    arrived.run(steps, route) catch e {
      is_replaced = e.cause is :not_started
        and bearer?.token_hash is some(hash)
        and find_bearer(hash) is :unknown
      fail if is_replaced { token_replaced() } else { e }
    }
  }
}
