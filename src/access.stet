// Who is calling, and which rows they may reach. A statement takes each table from one of these
// functions, and the library adds the team's condition, so a handler can't forget it.

import keys
import sql { Row }
import server/auth
import server/http { Staff }
import server/tables

// ## Signing in

// The operator runs the service, and is its only staff. No account can have this name.
const operator_id: Str = "@operator"
pub const operator_rank = 1

data TokenOwner is Row { name: Text }

// The operator's token is a setting. Every other is stored, as its hash.
pub fn sign_in(request: http.SignInRequest, operator_token: keys.Key) -> auth.SignIn<Text> {
  proof = auth.verify_key("OPERATOR_TOKEN", request.bearer(), operator_token) catch e {
    return auth.key_unavailable(e)
  }

  if proof is not none {
    return auth.by_proof_lookup(proof, _ => :found(copy operator_id, operator_rank))
  }

  auth.by_hash(request.bearer(), hash => {
    owner = Accounts.whole().find_by_token<TokenOwner>("token_hash", hash) else return :unknown
    :found(owner.name, 0)
  })
}

// ## Tables

pub type Accounts {}
Accounts is tables.Shared { name = "account" }

pub fn all_accounts(_: Staff<Text>) -> sql.Writable<Accounts, sql.Everyone> { Accounts.rows() }
