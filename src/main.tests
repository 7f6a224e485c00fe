// Tests of the whole service. Each module's own routes are tested beside it.
import json { Json }
import keys
import random
import tasks
import server/access_test { Customer }
import server/scenarios { Reply }
import ./helpers {
  Team, all_rows, is_conflict, new_team, placed, sign_up, test_keys, with_server, with_team,
}
import ./model { Action, Model, Refused, Wish }

with scenarios
with Keys, keys.KeyChecks = test_keys()

// ## Against the model

// Usually a node that suits, and now and then any at all.
fn pick(edit rng: random.Rng, model: Model, suits: fn(Int) -> Bool) -> Int {
  if rng.below(8) == 0 { return rng.below(model.nodes.size) }
  rng.choice(model.all().filter(n => suits(n))) else 0
}

const some_names: List<Text> = ["a", "A", "b", "c", "d.txt", "e"]

// Sizes, quotas and names are few, so that they often collide.
fn random_action(edit rng: random.Rng, model: Model) -> Action {
  node = pick(edit rng, model, n => model.is_live(n))
  folder = pick(edit rng, model, n => model.folder_at(n) is not none)
  trashed = pick(edit rng, model, n => model.is_in_trash(n))
  name = some_names[rng.below(some_names.size)]
  to = Wish {
    parent: if rng.below(4) == 0 { none } else { folder },
    name: if rng.below(3) == 0 { name } else { none },
  }

  match rng.below(23) {
    0..=2 => :add(folder, name, :folder)
    3..=5 => :add(folder, name, :file(rng.below(6)))
    6 | 7 => :add(folder, name, :shortcut(node))
    8 => :resize(pick(edit rng, model, n => model.nodes[n].shape is :file(_)), rng.below(9))
    9 | 10 => :set_quota(folder, max(model.usage(folder) + rng.below(6) - 1, 0))
    11 => :set_quota(pick(edit rng, model, n => model.nodes[n].quota is not none), none)
    12 | 13 if model.nodes.size < 60 => :copy_to(node, to)
    14..=16 => :trash(node)
    17 => :restore(trashed, Wish { parent: none, name: none })
    18 => :restore(trashed, to)
    19 if rng.below(2) == 0 => :purge(trashed)
    else => :move(node, to)
  }
}

data Destination is Json { parent_id: Int?, name: Text? }

fn body_of(to: Wish, ids: Map<Int, Int>) -> Text {
  json.encode(Destination { parent_id: to.parent.map(n => ids[n]), name: to.name })
}

// `ids` has the server's id for each of the model's nodes.
fn send(team: Team, ids: Map<Int, Int>, action: Action) -> Reply {
  match action {
    :add(parent, name, :folder) => team.post("/folders", placed(ids[parent], name).finish())
    :add(parent, name, :file(size)) => team.add_file(ids[parent], name, size)
    :add(parent, name, :shortcut(target)) => team.add_shortcut(ids[parent], name, ids[target])
    :resize(file, size) => team.resize(ids[file], size)
    :set_quota(folder, some(quota)) => team.set_quota(ids[folder], quota)
    :set_quota(folder, none) => team.delete("/entries/{ids[folder]}/quota")
    :move(node, to) => team.post("/entries/{ids[node]}/move", body_of(to, ids))
    :copy_to(node, to) => team.post("/entries/{ids[node]}/copy", body_of(to, ids))
    :trash(node) => team.trash(ids[node])
    :restore(node, to) => team.post("/trash/{ids[node]}/restore", body_of(to, ids))
    :purge(node) => team.delete("/trash/{ids[node]}")
  }
}

// Compares a folder and all that's beneath it, and learns the ids of new nodes.
fn expect_same_folder(team: Team, model: Model, edit ids: Map<Int, Int>, folder: Int) {
  children = model.children(folder).sorted_by(n => model.nodes[n].name.lower_ascii())
  listed = team.get("/entries/{ids[folder]}/children")
  expect listed.int_at("items.size") == children.size
  for at, n in children {
    (node, item) = (model.nodes[n], json.parse(listed.json_at("items.{at}")))
    expect item.at("name").text() == node.name and item.at("quota").opt_int() == node.quota
    if not ids.has(n) { ids[n] = item.at("id").int() }
    expect item.at("id").int() == ids[n]
    match node.shape {
      :file(size) => expect item.at("size").int() == size
      :shortcut(_) => expect item.at("kind").text() == "shortcut"
      :folder => {
        expect item.at("usage").int() == model.usage(n)
        expect_same_folder(team, model, edit ids, n)
      }
    }
  }
}

fn listed_ids(reply: Reply, field: Str) -> List<Int> {
  List.filled_by(reply.int_at("items.size"), at => reply.int_at("items.{at}.{field}")).sorted()
}

fn expect_same(team: Team, model: Model, edit ids: Map<Int, Int>) {
  expect team.usages([team.root]) == [model.usage(0)]
  expect_same_folder(team, model, edit ids, 0)

  in_trash = model.all().filter(n => model.is_in_trash(n))
  expect listed_ids(team.get("/trash"), "id") == in_trash.map(n => ids[n]).sorted()

  var broken = List<Int>()
  for n, node in model.nodes {
    if model.is_live(n) and node.shape is :shortcut(target) {
      expect team.get("/entries/{ids[n]}").int_at("target_id") == ids[target]
      if model.folder_at(n) is none { broken.push(ids[n]) }
    }
  }

  expect listed_ids(team.get("/broken-shortcuts"), "shortcut.id") == broken.sorted()
}

fn expect_refused(reply: Reply, refused: Refused) {
  if refused.reasons == [:not_found] {
    expect reply.status() == 404
  } else {
    expect refused.reasons.any(reason => is_conflict(reply, reason.name))
  }
}

test "the server agrees with a plain model, and a refusal changes nothing" {
  set_time_limit(5m)
  var rng = random.new(each(0..8))
  with_team(team => {
    var model = Model {}, ids = Map.of_pairs([(0, team.root)])
    for _ in 0..150 {
      (action, before) = (random_action(edit rng, model), all_rows())
      reply = send(team, ids, action)
      model = model.after(action) catch refused {
        expect_refused(reply, refused)
        expect all_rows() == before
        continue
      }

      expect reply.status() is 200 | 201 | 204
      expect_same(team, model, edit ids)
    }
  })
}

// ## Races and faults

test "whichever order racing changes take, the usage adds up and the quota holds" {
  with_team(team => {
    (bo, cy) = (team.joined_by("bo", "member"), team.joined_by("cy", "member"))
    (small, branch) = (team.folder(team.root, "small"), team.folder(team.root, "branch"))
    trashed = team.file(small, "trashed", 6)
    _ = (team.file(branch, "a", 6), team.trash(trashed), team.set_quota(small, 10))

    statuses = simulate(only: [], () => tasks.map_index(3, i => match i {
      0 => team.restore(trashed).status()
      1 => bo.move(branch, small).status()
      else => cy.copy_to(branch, small).status()
    }))

    expect statuses.count(status => status == 409) == 2
    expect team.usages([small, team.root]) == [6, if statuses[1] == 200 { 6 } else { 12 }]
  })
}

test "whatever fails, a copy that's retried under its key is made once" {
  set_time_limit(5m)
  with_team(team => {
    branch = team.folder(team.root, "branch")
    _ = team.file(branch, "a", 6)
    keyed = Team { ..team, client: team.client.with_header("idempotency-key", "k") }
    _ = simulate(() => keyed.copy_to(branch, team.root))
    expect keyed.copy_to(branch, team.root).text_at("path") == "/branch (2)"
    expect team.usages([team.root]) == [12]
  })
}

// ## Access

fn set_up_team(name: Str) -> Customer {
  owner = new_team(sign_up(name))
  (admin, member) =
    (owner.joined_by("{name}-admin", "admin"), owner.joined_by("{name}-member", "member"))
  leaver = owner.joined_by("{name}-leaver", "owner")

  folder = owner.folder(owner.root, "{name} folder")
  file = owner.file(folder, "{name} file", 5)
  _ = (owner.resize(file, 6), owner.set_quota(folder, 1000), owner.resolve("/{name} folder"))
  _ = owner.move(owner.copy_to(file, folder).int_at("id"), owner.root)
  _ = (owner.get("/entries/{folder}/children"), owner.get("/entries/{folder}/usage"))
  for n in 0..4 {
    doomed = owner.folder(owner.root, "{name} doomed {n}")
    _ = (owner.shortcut(owner.root, "{name} link {n}", doomed), owner.trash(doomed))
    if n == 0 { _ = owner.restore(doomed) }
    if n == 1 { _ = owner.delete("/trash/{doomed}") }
  }

  Customer {
    people: [owner.client, admin.client, member.client],
    refused: [
      (member.client, "PUT DELETE /teams/:team/entries/:id/quota"),
      (member.client, "DELETE /teams/:team/trash/:id"),
      (admin.client, "PUT /teams/:team/members/:account"),
      (admin.client, "GET /teams/:team/entries/:id/usage"),
      (admin.client, "GET /teams/:team/broken-shortcuts"),
    ],
    leavers: [
      (leaver.client, owner.client.new_request("DELETE", "{owner.path}/members/{name}-leaver", "")),
    ],
  }
}

// This finds each route by itself, including any that's added later.
test "each route keeps teams apart, and keeps to its role" {
  set_time_limit(10m)
  access_test.run(with_server, set_up_team, [
    // An account belongs to no one team, and an owner may add any to their own.
    :shared_input("PUT /teams/:team/members/:account", "account"),
    :untested("/accounts/*"),  // Only the operator can call these.
  ])
}
