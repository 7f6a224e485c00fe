// Who is calling, and which rows they may reach. A statement takes each table from one of these
// functions, and the library adds the team's condition, so a handler can't forget it.

import error
import json { Json }
import keys
import sql { Row }
import server/auth
import server/db { Tx }
import server/http { SignedIn, Staff }
import server/owned
import server/row_ids
import server/tables
import server/verbs
import ./plans

// ## Signing in

// The operator runs the service, and is its only staff. No account can have this name.
const operator_id: Str = "@operator"
pub const operator_rank = 1

// An account, and the token that it signed in with. The operator's isn't stored, so has no hash.
pub type Login { pub readonly account: Text, token_hash: List<u8> }

data TokenOwner is Row { name: Text }

// The operator's token is a setting. Every other is stored, as its hash.
pub fn sign_in(request: http.SignInRequest, operator_token: keys.Key) -> auth.SignIn<Login> {
  proof = auth.verify_key("OPERATOR_TOKEN", request.bearer(), operator_token) catch e {
    return auth.key_unavailable(e)
  }

  if proof is not none {
    return auth.by_proof_lookup_with_id(
      proof,
      _ => :found(Login { account: operator_id, token_hash: [] }, operator_rank),
      account_of,
    )
  }

  auth.by_hash_with_id(request.bearer(), hash => find_login(hash), account_of)
}

fn find_login(hash: [u8; 32]) -> auth.LookupResult<Login> {
  owner = Accounts.whole().find_by_token<TokenOwner>("token_hash", hash) else return :unknown
  :found(Login { account: owner.name, token_hash: copy hash[..] }, 0)
}

fn account_of(login: Login) -> Text { login.account }

// A request can wait long after it has signed in, and its token can be replaced meanwhile. The
// planner's settings have to come before any statement on entries, and sending them with this check
// saves a round trip.
fn recheck_token_and_set_planner(user: SignedIn<Login>, edit tx: Tx) {
  current = tx.one<Int>("""
    select (
      select count(set_config(setting, value, true)) from ({plans.settings}) as wanted (setting, value))
    from {own_account(user)} where token_hash = {user.id.token_hash}
    """)
  if current is none { fail error.new(401, "that token has been replaced") }
}

// ## Callers
// A handler under /teams/:team takes a Member, an Admin or an Owner. Whoever isn't in the team gets
// 404. In a change, admitting the caller also locks the team, so its changes take turns, and what
// one has read stays true until it commits.

// In order of rank. Each may do all that those before it may.
pub type Role = member | admin | owner
pub Role is Json
pub Role is Row

pub check Member { team: owned.TenantOf<TeamKind>, role: Role, pub readonly account: Text }
pub check Admin { pub member: Member }
pub check Owner { pub member: Member }

data InTeam { team: Int }

fn find_membership(
  by: SignedIn<Login>,
  given: InTeam,
  edit tx: Tx,
) -> (owned.TenantOf<TeamKind>, Membership) {
  Memberships.admit_in(edit tx, by.owner(), "{given.team}")
}

fn admit_at_least(least: Role, by: SignedIn<Login>, given: InTeam, edit tx: Tx) -> Member {
  claim if succeeds {
    match least {
      :member => true
      :admin => result.role is :admin | :owner
      :owner => result.role is :owner
    }
  }

  // The harm: the caller is given a role that their membership doesn't have.
  claim if succeeds {
    any find_membership(_, _, _) returned found { found.1.role == result.role }
  }

  (team, membership) = find_membership(by, given, edit tx)
  recheck_token_and_set_planner(by, edit tx)
  if Int(membership.role) < Int(least) { fail error.forbidden("this takes the role {least}") }
  Member { team, role: membership.role, account: by.id.account }
}

pub Member is verbs.Caller<Login> {
  checks = ["member"]

  fn admit(take by: SignedIn<Login>, given: InTeam, edit tx: Tx) -> Member {
    admit_at_least(:member, by, given, edit tx)
  }
}

pub Admin is verbs.Caller<Login> {
  checks = ["member", "admin"]

  fn admit(take by: SignedIn<Login>, given: InTeam, edit tx: Tx) -> Admin {
    Admin { member: admit_at_least(:admin, by, given, edit tx) }
  }
}

pub Owner is verbs.Caller<Login> {
  checks = ["member", "admin", "owner"]

  fn admit(take by: SignedIn<Login>, given: InTeam, edit tx: Tx) -> Owner {
    Owner { member: admit_at_least(:owner, by, given, edit tx) }
  }
}

// ## Tables

pub type Accounts {}
Accounts is tables.Shared { name = "account" }

pub fn all_accounts(_: Staff<Login>) -> sql.Writable<Accounts, sql.Everyone> { Accounts.rows() }

pub fn own_account(user: SignedIn<Login>) -> sql.Writable<Accounts, sql.Everyone> {
  Accounts.rows().where("name = {user.id.account}")
}

// Only an owner, who needs it to add a member, can learn that a name is in use.
pub fn has_account(_: Owner, edit tx: Tx, name: Str) -> Bool {
  tx.one<Text>("select name from {Accounts.rows()} where name = {name}") is not none
}

pub type TeamKind {}
pub TeamKind is auth.TenantKind { name = "team" }

pub type Teams {}

Teams is tables.OfTenant {
  Tenant = TeamKind
  name = "team"
  tenant_column = "id"
}

pub Teams is row_ids.Table {
  Key = Int
  fn column() -> row_ids.Column { Teams.whole().ids_in("id") }
}

pub type Memberships {}
data Membership is Row { role: Role }

Memberships is tables.OfTenant {
  Tenant = TeamKind
  name = "membership"
  tenant_column = "team_id"
}

Memberships is tables.Admits {
  Row = Membership
  member_column = "account"
}

// Only for choosing who queues (turns.stet), which comes before any caller is admitted. It gives
// access to nothing.
pub fn is_caller_in(edit arrived: http.Arrived<Login>, team: Int) -> Bool {
  account = arrived.caller()?.account else return false
  own = Memberships.whole().any_owner_read<Membership>("team_id = {team} and account = {account}")
  db.one<Membership>("select * from {own} own") is not none
}

// Adds a team, and returns the user as its only member.
pub fn add_team(user: SignedIn<Login>, edit tx: Tx, name: Str) -> Member {
  recheck_token_and_set_planner(user, edit tx)
  team = Teams.add_tenant(edit tx, "name = {name}")
  tx.execute(
    "insert into {Memberships.writable(team)} (account, role) values ({user.id.account}, {Role.owner})"
  )
  Member { team, role: :owner, account: user.id.account }
}

pub fn teams_of(user: SignedIn<Login>) -> sql.Rows<Teams> {
  Teams.readable_in(Memberships.tenants_of(user.owner()))
}

pub fn Member.team_row(self) -> sql.Writable<Teams> { Teams.writable(@team) }

pub fn Member.memberships(self) -> sql.Rows<Memberships> { Memberships.readable(@team) }

pub fn Owner.editable_memberships(self) -> sql.Writable<Memberships> {
  Memberships.writable(@member.team)
}

// An owner may remove anyone, and anyone may leave.
pub fn Member.removal_of(self, account: Str) -> sql.Statement {
  if @role is not :owner and account != @account {
    fail error.forbidden("only an owner may remove someone else")
  }

  "delete from {Memberships.writable(@team)} where account = {account}"
}

pub type Entries {}

Entries is tables.OfTenant {
  Tenant = TeamKind
  name = "entry"
  tenant_column = "team_id"
}

pub Entries is row_ids.Table {
  Key = Int
  fn column() -> row_ids.Column { Entries.whole().ids_in("id") }
}

pub fn Member.entries(self) -> sql.Rows<Entries> { Entries.readable(@team) }

// package.stet lets only store.stet call this.
pub fn Member.editable_entries(self) -> sql.Writable<Entries> { Entries.writable(@team) }
