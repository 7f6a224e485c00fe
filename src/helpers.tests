// Shared by the scenes, which run the real server beside an empty database, on a simulated network
// and clock.
import json { Json }
import keys { FakeKeys }
import sql
import tasks
import server/db { Schema }
import server/scenarios { Reply, TestClient, as_user, wait }
import server/test_db
import ./database
import ./main

const operator_token: Str = "the operator's token for tests"

// The test database accepts any client, so its password is empty.
pub fn test_keys() -> FakeKeys {
  FakeKeys.with_keys([("DATABASE_URL", "".bytes), ("OPERATOR_TOKEN", operator_token.bytes)])
}

pub fn with_server(scene: fn()) { test_db.run(main.main, database.Migrations.steps, scene) }

pub fn with_token(name: Str, token: Str) -> TestClient {
  as_user(name).with_header("authorization", "Bearer {token}")
}

pub fn operator() -> TestClient { with_token("operator", operator_token) }

pub fn named(name: Str) -> Text { json.object().put("name", name).finish() }

pub fn sign_up(name: Str) -> TestClient {
  with_token(name, operator().post("/accounts", named(name)).text_at("token"))
}

pub fn is_conflict(reply: Reply, code: Str) -> Bool {
  reply.status() == 409 and reply.text_at("code") == code
}

// One field of each row of a list.
pub fn texts(reply: Reply, list: Str, field: Str) -> List<Text> {
  List.filled_by(reply.int_at("{list}.size"), i => reply.text_at("{list}.{i}.{field}"))
}

// ## Teams

// One person's view of one team.
pub data Team { client: TestClient, path: Text, root: Int }

pub fn new_team(owner: TestClient) -> Team {
  team = owner.post("/teams", named("{owner.name}'s team"))
  Team { client: owner, path: "/teams/{team.int_at("id")}", root: team.int_at("root_id") }
}

// Runs a scene as ann, who owns a new team.
pub fn with_team(scene: fn(Team)) { with_server(() => scene(new_team(sign_up("ann")))) }

pub fn Team.get(self, path: Str) -> Reply { @client.get("{@path}{path}") }

pub fn Team.post(self, path: Str, body: Str = "\{}") -> Reply {
  @client.post("{@path}{path}", body)
}

pub fn Team.put(self, path: Str, body: Str) -> Reply { @client.put("{@path}{path}", body) }
pub fn Team.delete(self, path: Str) -> Reply { @client.delete("{@path}{path}") }

pub fn Team.set_role(self, account: Str, role: Str) -> Reply {
  @put("/members/{account}", json.object().put("role", role).finish())
}

// Adds a new account to the team, and returns its view.
pub fn Team.joined_by(self, account: Str, role: Str) -> Team {
  client = sign_up(account)
  expect @set_role(account, role).status() == 204
  Team { ..self, client }
}

// ## Folders and files

pub fn placed(parent_id: Int, name: Str) -> json.Writer {
  json.object().put("parent_id", parent_id).put("name", name)
}

pub fn Team.folder(self, parent_id: Int, name: Str) -> Int {
  @post("/folders", placed(parent_id, name).finish()).int_at("id")
}

// Adds folders called d, each inside the last, and returns the deepest.
pub fn Team.nest(self, parent_id: Int, levels: Int) -> Int {
  var deepest = parent_id
  for _ in 0..levels { deepest = @folder(deepest, "d") }
  deepest
}

pub fn Team.path_of(self, id: Int) -> Text { @get("/entries/{id}").text_at("path") }

pub fn Team.add_file(self, parent_id: Int, name: Str, size: Int) -> Reply {
  @post("/files", placed(parent_id, name).put("size", size).finish())
}

pub fn Team.file(self, parent_id: Int, name: Str, size: Int) -> Int {
  @add_file(parent_id, name, size).int_at("id")
}

pub fn Team.resize(self, id: Int, size: Int) -> Reply {
  @put("/entries/{id}/size", json.object().put("size", size).finish())
}

pub fn Team.set_quota(self, id: Int, quota: Int) -> Reply {
  @put("/entries/{id}/quota", json.object().put("quota", quota).finish())
}

pub fn Team.usages(self, ids: [Int]) -> List<Int> {
  ids.map(id => @get("/entries/{id}").int_at("usage"))
}

pub fn into(parent_id: Int) -> Text { json.object().put("parent_id", parent_id).finish() }

pub fn Team.move(self, id: Int, parent_id: Int) -> Reply {
  @post("/entries/{id}/move", into(parent_id))
}

pub fn Team.copy_to(self, id: Int, parent_id: Int) -> Reply {
  @post("/entries/{id}/copy", into(parent_id))
}

// ## Shortcuts

pub fn Team.add_shortcut(self, parent_id: Int, name: Str, target_id: Int) -> Reply {
  @post("/shortcuts", placed(parent_id, name).put("target_id", target_id).finish())
}

pub fn Team.shortcut(self, parent_id: Int, name: Str, target_id: Int) -> Int {
  @add_shortcut(parent_id, name, target_id).int_at("id")
}

pub fn Team.point(self, id: Int, target_id: Int) -> Reply {
  @put("/entries/{id}/target", json.object().put("target_id", target_id).finish())
}

// Adds shortcuts to a folder, each pointing at the one before, and returns the last.
pub fn Team.chain(self, parent_id: Int, target_id: Int, hops: Int) -> Int {
  var last = target_id
  for _ in 0..hops { last = @shortcut(parent_id, "to {last}", last) }
  last
}

// One field of each row of the report of broken shortcuts.
pub fn Team.broken(self, field: Str) -> List<Text> {
  texts(@get("/broken-shortcuts"), "items", field)
}

pub fn Team.resolve(self, path: Str) -> Reply { @get("/resolve?path={path.percent_encode()}") }

// ## The trash

pub fn Team.trash(self, id: Int) -> Reply { @post("/entries/{id}/trash") }
pub fn Team.restore(self, id: Int) -> Reply { @post("/trash/{id}/restore") }
pub fn Team.purge(self, id: Int) -> Reply { @delete("/trash/{id}") }

pub fn Team.trash_and_purge(self, id: Int) -> Reply {
  _ = @trash(id)
  @purge(id)
}

// A team whose trash has `clients` and `old_txt`, and whose root has room for only 200 more bytes.
pub data Office {
  team: Team,
  member: Team,
  clients: Int,
  acme: Int,
  contract: Int,
  old_txt: Int,
  notes: Int,
  raw: Int,
  video: Int,
  clips: Int,
}

pub fn with_office(scene: fn(Office)) {
  with_team(team => {
    member = team.joined_by("bo", "member")
    clients = team.folder(team.root, "clients")
    acme = team.folder(clients, "acme")
    _ = (team.set_quota(team.root, 1000), team.set_quota(acme, 50))
    contract = team.file(acme, "contract.pdf", 5)
    (old_txt, notes) = (team.file(acme, "old.txt", 7), team.file(acme, "notes.txt", 20))
    raw = team.folder(clients, "raw")
    (video, clips) = (team.file(raw, "video.mov", 900), team.shortcut(acme, "clips", raw))
    _ = (team.shortcut(team.root, "go", acme), team.trash(old_txt))
    wait(1s)
    _ = (member.trash(clients), team.file(team.root, "new.bin", 800))
    wait(1s)
    scene(Office { team, member, clients, acme, contract, old_txt, notes, raw, video, clips })
  })
}

pub data Listed is Json {
  id: Int,
  item_id: Int,
  kind: Text,
  name: Text,
  bytes: Int,
  old_path: Text,
  trashed_at: Moment,
  trashed_by: Text,
}

pub fn rows(reply: Reply) -> List<Listed> {
  json.decode_strict<List<Listed>>(reply.json_at("items"))
}

pub fn Team.items(self) -> List<Listed> { rows(@get("/trash")) }
pub fn Team.search(self, text: Str) -> Reply { @get("/trash/search?name={text.percent_encode()}") }

pub fn Team.found(self, text: Str) -> List<Text> { texts(@search(text), "items", "name") }

// What a part of this item should show.
pub fn Listed.part(self, id: Int, kind: Str, old_path: Str, bytes: Int) -> Listed {
  Listed { ..self, id, kind, name: old_path.cut_last('/').1 else "", bytes, old_path }
}

// ## Plain SQL

// All that's stored of the teams and their trees, to show that a refused change left it alone.
pub fn all_rows() -> Text {
  "{test_db.rows("select * from team order by id")} {test_db.rows("select * from entry order by id")}"
}

// Sends statements to the scene's database in one transaction, as another program would.
pub fn execute_together(statements: [sql.Statement]) {
  with db.Pool = db.new_pool(), db.Db = test_db.of_scene() {
    db.read_committed(tx => {
      for statement in statements { _ = tx.execute_and_count(statement) }
    })
  }
}

pub fn execute_plainly(statement: sql.Statement) { execute_together([statement]) }

// Keeps the statement's locks for a while, with those that the checks at its commit take.
pub fn execute_and_linger(statement: sql.Statement, time: Duration) {
  var connection = test_db.of_scene()
  connection.idle_transaction_timeout = none
  with db.Pool = db.new_pool(), db.Db = connection {
    db.transaction_no_retry(tx => {
      _ = tx.execute_and_count(statement)
      _ = tx.execute_and_count("set constraints all immediate")
      _ = tasks.sleep(time)
    })
  }
}
