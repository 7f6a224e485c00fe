// Tests of the whole service. Each module's own routes are tested beside it.
import json
import keys
import random
import server/scenarios { Reply }
import ./helpers { Team, all_rows, placed, test_keys, with_team }
import ./model { Action, Model }

with scenarios
with Keys, keys.KeyChecks = test_keys()

// ## Against the model

// Usually a node that suits, and now and then any at all.
fn pick(edit rng: random.Rng, model: Model, suits: fn(Int) -> Bool) -> Int {
  if rng.below(8) == 0 { return rng.below(model.nodes.size) }
  rng.choice(model.all().filter(n => suits(n))) else 0
}

// Sizes, quotas and names are few, so that they often collide.
fn random_action(edit rng: random.Rng, model: Model) -> Action {
  node = pick(edit rng, model, n => model.is_live(n))
  folder = pick(edit rng, model, n => model.folder_at(n) is not none)
  trashed = pick(edit rng, model, n => model.is_in_trash(n))
  name = ["a", "b", "c", "d"][rng.below(4)]
  match rng.below(20) {
    0..=2 => :add(folder, name, :folder)
    3..=5 => :add(folder, name, :file(rng.below(6)))
    6 | 7 => :add(folder, name, :shortcut(node))
    8 => :resize(pick(edit rng, model, n => model.nodes[n].shape is :file(_)), rng.below(9))
    9 if folder != 0 => :set_quota(folder, max(model.usage(folder) + rng.below(6) - 1, 0))
    10 | 11 if model.nodes.size < 60 => :copy_to(node, folder)
    12..=14 => :trash(node)
    15 | 16 => :restore(trashed)
    17 if rng.below(2) == 0 => :purge(trashed)
    else => :move(node, folder)
  }
}

// `ids` has the server's id for each of the model's nodes.
fn send(team: Team, ids: Map<Int, Int>, action: Action) -> Reply {
  match action {
    :add(parent, name, :folder) => team.post("/folders", placed(ids[parent], name).finish())
    :add(parent, name, :file(size)) => team.add_file(ids[parent], name, size)
    :add(parent, name, :shortcut(target)) => team.add_shortcut(ids[parent], name, ids[target])
    :resize(file, size) => team.resize(ids[file], size)
    :set_quota(folder, quota) => team.set_quota(ids[folder], quota)
    :move(node, parent) => team.move(ids[node], ids[parent])
    :copy_to(node, parent) => team.copy_to(ids[node], ids[parent])
    :trash(node) => team.trash(ids[node])
    :restore(node) => team.restore(ids[node])
    :purge(node) => team.delete("/trash/{ids[node]}")
  }
}

// Compares a folder and all that's beneath it, and learns the ids of new nodes.
fn expect_same_folder(team: Team, model: Model, edit ids: Map<Int, Int>, folder: Int) {
  children = model.children(folder).sorted_by(n => model.nodes[n].name)
  listed = team.get("/entries/{ids[folder]}/children")
  expect listed.int_at("items.size") == children.size
  for at, n in children {
    (node, item) = (model.nodes[n], json.parse(listed.json_at("items.{at}")))
    expect item.at("name").text() == node.name and item.at("quota").opt_int() == node.quota
    if not ids.has(n) { ids[n] = item.at("id").int() }
    expect item.at("id").int() == ids[n]
    match node.shape {
      :file(size) => expect item.at("size").int() == size
      :shortcut(_) => expect item.at("kind").text() == "shortcut"
      :folder => {
        expect item.at("usage").int() == model.usage(n)
        expect_same_folder(team, model, edit ids, n)
      }
    }
  }
}

fn listed_ids(reply: Reply, field: Str) -> List<Int> {
  List.filled_by(reply.int_at("items.size"), at => reply.int_at("items.{at}.{field}")).sorted()
}

fn expect_same(team: Team, model: Model, edit ids: Map<Int, Int>) {
  expect team.usages([team.root]) == [model.usage(0)]
  expect_same_folder(team, model, edit ids, 0)

  in_trash = model.all().filter(n => model.is_in_trash(n))
  expect listed_ids(team.get("/trash"), "id") == in_trash.map(n => ids[n]).sorted()

  var broken = List<Int>()
  for n, node in model.nodes {
    if model.is_live(n) and node.shape is :shortcut(target) {
      expect team.get("/entries/{ids[n]}").int_at("target_id") == ids[target]
      if model.folder_at(n) is none { broken.push(ids[n]) }
    }
  }

  expect listed_ids(team.get("/broken-shortcuts"), "shortcut.id") == broken.sorted()
}

test "the server agrees with a plain model, and a refusal changes nothing" {
  set_time_limit(5m)
  var rng = random.new(each(0..8))
  with_team(team => {
    var model = Model {}, ids = Map.of_pairs([(0, team.root)])
    for _ in 0..150 {
      (action, before) = (random_action(edit rng, model), all_rows())
      status = send(team, ids, action).status()
      if model.after(action) is some(next) {
        expect status is 200 | 201 | 204
        model = next
        expect_same(team, model, edit ids)
      } else {
        expect status is 404 | 409
        expect all_rows() == before
      }
    }
  })
}
