// Teams, and who is in them.
import error
import json { Json }
import sql { Row }
import server/db { Page, Tx }
import server/http { Created, SignedIn }
import server/row
import server/row_ids { Id }
import server/verbs { Verbs }
import ./access { Login, Member, Owner, Role, Teams }
import ./accounts { AccountName }
import ./pages { Paging }
import ./store

pub fn add_routes(edit router: http.Router<Login>) {
  router.change("POST /teams", add_team)
  router.read("GET /teams", list_teams)
  router.query("GET /teams/:team/members", list_members)
  router.change("PUT /teams/:team/members/:account", set_role)
  router.change("DELETE /teams/:team/members/:account", remove_member)
}

const max_teams_created = 100

type TeamName = Text where 1 <= it.char_count() <= 100
data NewTeam is Json { name: TeamName }
data Team is Json, Row { id: Id<Teams>, name: Text, root_id: Int }

fn add_team(user: SignedIn<Login>, edit tx: Tx, new: NewTeam) -> Created<Team> {
  created = tx.execute_one<Int>("""
    update {access.own_account(user)} set teams_created = teams_created + 1 returning teams_created
    """)
    else fail error.forbidden("it takes an account to create a team")
  if created > max_teams_created {
    fail error.conflict("an account may create {max_teams_created} teams", code: "too_many_teams")
  }

  member = access.add_team(user, edit tx, new.name)
  team = row.required(tx.one<Team>("select * from {member.team_row()}"))
  store.add_root(edit tx, member, team.root_id)
  Created(team)
}

fn list_teams(user: SignedIn<Login>, paging: Paging) -> Page<Team> {
  db.page<Team>(access.teams_of(user), "id", paging.page())
}

data Membership is Json, Row { account: Text, role: Role }

fn list_members(member: Member, edit tx: Tx, paging: Paging) -> Page<Membership> {
  tx.page<Membership>(member.memberships(), "account", paging.page())
}

data NewRole is Json { role: Role }

// Here and in remove_member, the database refuses to leave a team without an owner.
fn set_role(owner: Owner, edit tx: Tx, account: AccountName, new: NewRole) {
  if not access.has_account(owner, edit tx, account) {
    fail error.not_found("there's no account of that name")
  }

  tx.execute("""
    insert into {owner.editable_memberships()} (account, role) values ({account}, {new.role})
    on conflict (team_id, account) do update set role = excluded.role
    """)
}

fn remove_member(member: Member, edit tx: Tx, account: AccountName) {
  tx.must_change(member.removal_of(account))
}
