// The operator adds accounts, and hands out their tokens.
import error
import json { Json }
import server/auth
import server/db { Tx }
import server/http { Staff }
import server/verbs { Verbs }
import ./access { Login }

// A token is never stored, so a retry can't be sent the same one.
pub fn add_routes(edit router: http.Router<Login>) {
  router.change("POST /accounts", add_account, key: :ignored)
  router.change("POST /accounts/:account/token", replace_token, key: :ignored)
}

pub type AccountName = Text
  where is_account_name(it), "must be 1 to 64 lower-case letters, digits, hyphens or underscores"

fn is_account_name(name: Str) -> Bool {
  1 <= name.size <= 64 and name.bytes.all(byte => byte is 'a'..='z' | '0'..='9' | '-' | '_')
}

data NewAccount is Json { name: AccountName }

fn add_account(operator: Staff<Login>, edit tx: Tx, new: NewAccount) -> http.Response {
  token = auth.new_token()
  added = tx.execute_and_count("""
    insert into {access.all_accounts(operator)} (name, token_hash) values ({new.name}, {token.hash})
    on conflict (name) do nothing
    """)
  if added == 0 {
    fail error.conflict("there's an account of that name", code: "name_taken")
  }

  http.json_with_token(201, "token", token)
}

// The account's last token stops working.
fn replace_token(operator: Staff<Login>, edit tx: Tx, account: AccountName) -> http.Response {
  token = auth.new_token()
  tx.must_change(
    "update {access.all_accounts(operator)} set token_hash = {token.hash} where name = {account}"
  )
  http.json_with_token(201, "token", token)
}
