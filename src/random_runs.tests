// Sends random changes to the server and to the model, and compares all that they then show.
import json { Json }
import keys
import random
import server/scenarios { Reply }
import server/test_db
import ./helpers { Team, all_rows, is_conflict, placed, test_keys, with_team }
import ./model { Action, Model, Reason, Refused, Shape, Wish }

with scenarios
with Keys, keys.KeyChecks = test_keys()

// ## Choosing and sending changes

// Usually a node that suits, and now and then any at all. Those before `first` are left alone.
fn pick(edit rng: random.Rng, model: Model, first: Int, suits: fn(Int) -> Bool) -> Int {
  if rng.below(8) == 0 { return first + rng.below(model.nodes.size - first) }
  rng.choice(model.all().filter(n => n >= first and suits(n))) else first
}

const some_names: List<Text> = ["a", "A", "b", "c", "d.txt", "e"]

// Sizes, quotas and names are few, so that they often collide.
fn random_action(edit rng: random.Rng, model: Model, first: Int) -> Action {
  node = pick(edit rng, model, first, n => model.is_live(n))
  folder = pick(edit rng, model, first, n => model.folder_at(n) is not none)
  trashed = pick(edit rng, model, first, n => model.is_item(n))
  part = pick(edit rng, model, first, n => model.item_of(n) is not none and not model.is_item(n))
  link =
    pick(edit rng, model, first, n => model.is_live(n) and model.nodes[n].shape is :shortcut(_))
  name = some_names[rng.below(some_names.size)]
  to = Wish {
    parent: if rng.below(4) == 0 { none } else { folder },
    name: if rng.below(3) == 0 { name } else { none },
  }

  match rng.below(30) {
    0..=2 => :add(folder, name, :folder)
    3..=5 => :add(folder, name, :file(rng.below(6)))
    6 => :add(folder, name, :shortcut(node))
    7 => :add(folder, name, :shortcut(link))
    8 => :resize(pick(edit rng, model, first, n => model.nodes[n].shape is :file(_)), rng.below(9))
    9 | 10 => :set_quota(folder, max(model.usage(folder) + rng.below(6) - 1, 0))
    11 => :set_quota(pick(edit rng, model, first, n => model.nodes[n].quota is not none), none)
    12 | 13 if model.nodes.size < first + 60 => :copy_to(node, to)
    14..=16 => :trash(node)
    17 => :restore(trashed, Wish { parent: none, name: none })
    18 => :restore(trashed, to)
    19 if rng.below(2) == 0 => :purge(trashed)
    20 => :restore(part, Wish { parent: none, name: none })
    21 => :restore(part, to)
    22 if rng.below(2) == 0 => :purge(part)
    23 | 24 => :point(link, folder)
    25 => :point(link, node)
    26 => :point(link, pick(edit rng, model, first, n => model.nodes[n].shape is :shortcut(_)))
    else => :move(node, to)
  }
}

data Destination is Json { parent_id: Int?, name: Text? }

fn body_of(to: Wish, ids: Map<Int, Int>) -> Text {
  json.encode(Destination { parent_id: to.parent.map(n => ids[n]), name: to.name })
}

// `ids` has the server's id for each of the model's nodes.
fn send(team: Team, ids: Map<Int, Int>, action: Action) -> Reply {
  match action {
    :add(parent, name, :folder) => team.post("/folders", placed(ids[parent], name).finish())
    :add(parent, name, :file(size)) => team.add_file(ids[parent], name, size)
    :add(parent, name, :shortcut(target)) => team.add_shortcut(ids[parent], name, ids[target])
    :resize(file, size) => team.resize(ids[file], size)
    :set_quota(folder, some(quota)) => team.set_quota(ids[folder], quota)
    :set_quota(folder, none) => team.delete("/entries/{ids[folder]}/quota")
    :point(shortcut, target) => team.point(ids[shortcut], ids[target])
    :move(node, to) => team.post("/entries/{ids[node]}/move", body_of(to, ids))
    :copy_to(node, to) => team.post("/entries/{ids[node]}/copy", body_of(to, ids))
    :trash(node) => team.trash(ids[node])
    :restore(node, to) => team.post("/trash/{ids[node]}/restore", body_of(to, ids))
    :purge(node) => team.purge(ids[node])
  }
}

// ## What the server should show

data Shown is Json {
  id: Int,
  kind: Text,
  name: Text,
  path: Text,
  parent_id: Int?,
  size: Int?,
  usage: Int?,
  quota: Int?,
  target_id: Int?,
}

fn items<T: Json + Owned>(reply: Reply) -> List<T> { json.decode<List<T>>(reply.json_at("items")) }

fn shown(model: Model, ids: Map<Int, Int>, n: Int) -> Shown {
  node = model.nodes[n]
  Shown {
    id: ids[n],
    kind: node.shape.kind(),
    name: node.name,
    path: model.path(n),
    parent_id: if n == 0 { none } else { ids[node.parent] },
    size: if node.shape is :file(size) { size } else { none },
    usage: if node.shape is :folder { model.usage(n) } else { none },
    quota: node.quota,
    target_id: if node.shape is :shortcut(target) { ids[target] } else { none },
  }
}

fn expect_refused(reply: Reply, refused: Refused) {
  if refused.reasons == [:not_found] {
    expect reply.status() == 404
  } else {
    expect refused.reasons.any(reason => is_conflict(reply, reason.name))
  }
}

// Compares every live entry from `first` on, and learns the ids of new nodes.
fn expect_same_tree(team: Team, model: Model, edit ids: Map<Int, Int>, first: Int) {
  var seen = Map.of_pairs([(0, json.decode<Shown>(team.get("/entries/{team.root}").body))])
  for folder in model.branch(0).filter(n => model.nodes[n].shape is :folder) {
    children = model.children(folder).sorted_by(n => model.nodes[n].name.lower_ascii())
    if folder < first and children.all(n => n < first) { continue }
    listed = items<Shown>(team.get("/entries/{ids[folder]}/children"))
    expect listed.size == children.size
    for at, n in children {
      if not ids.has(n) { ids[n] = listed[at].id }
      seen[n] = listed[at]
    }
  }

  for n, entry in seen {
    if n < first { continue }
    expect entry == shown(model, ids, n)
    if model.nodes[n].shape is :shortcut(_) {
      expect json.decode<Shown>(team.get("/entries/{entry.id}").body) == entry
    }
  }

  // The root isn't counted.
  kept = model.nodes.count(node => node.state is not :purged)
  expect test_db.rows("select entry_count + 1, (select count(*) from entry) from team")
    == [[some("{kept}"), some("{kept}")]]
}

data InTrash is Json { id: Int, item_id: Int, kind: Text, name: Text, bytes: Int, old_path: Text }

fn in_trash(model: Model, ids: Map<Int, Int>, n: Int) -> InTrash {
  InTrash {
    id: ids[n],
    item_id: ids[model.item_of(n) else panic("it's in the trash")],
    kind: model.nodes[n].shape.kind(),
    name: model.nodes[n].name,
    bytes: model.trashed_bytes(n),
    old_path: model.nodes[n].old_path,
  }
}

fn expect_same_trash(team: Team, model: Model, ids: Map<Int, Int>) {
  expected = model.all().filter(n => model.is_item(n)).map(n => in_trash(model, ids, n))
  expect items<InTrash>(team.get("/trash")).sorted_by(item => item.id)
    == expected.sorted_by(item => item.id)
}

fn expect_same_trashed_children(team: Team, model: Model, ids: Map<Int, Int>, folder: Int) {
  reply = team.get("/trash/{ids[folder]}/children")
  children = model.trashed_children(folder) catch refused { return expect_refused(reply, refused) }
  expect items<InTrash>(reply)
    == children.sorted_by(n => model.nodes[n].name.lower_ascii()).map(n => in_trash(model, ids, n))
}

fn expect_same_search(team: Team, model: Model, ids: Map<Int, Int>, text: Str) {
  expect items<InTrash>(team.get("/trash/search?name={text}"))
    == model.search_trash(text).map(n => in_trash(model, ids, n)).sorted_by(found => found.id)
}

data Broken is Json { shortcut: Shown, dead_end_id: Int, reason: Text }

fn expect_same_broken_shortcuts(team: Team, model: Model, ids: Map<Int, Int>) {
  expected = model.branch(0).filter_map(n => model.dead_end(n).map(end => Broken {
    shortcut: shown(model, ids, n),
    dead_end_id: ids[end],
    reason: if model.nodes[end].state is :purged { "purged" } else { "trashed" },
  }))

  // Three or more take two pages.
  limit = expected.size / 2 + 1
  var reply = team.get("/broken-shortcuts?limit={limit}")
  var listed = items<Broken>(reply)
  if expected.size > limit {
    expect listed.size == limit
    reply = team.get("/broken-shortcuts?limit={limit}&after={reply.text_at("next")}")
    listed.append(items<Broken>(reply))
  }

  expect listed == expected.sorted_by(broken => broken.shortcut.id)
  expect not reply.contains(`"next"`)
}

data Usage is Json {
  folder: Shown,
  room: Int,
  limited_by: Shown?,
  largest_children: List<Shown>,
  largest_files: List<Shown>,
}

// Of two that are the same size, the older comes first.
fn largest(model: Model, ids: Map<Int, Int>, nodes: [Int], limit: Int) -> List<Shown> {
  nodes
    .filter(n => model.usage(n) > 0)
    .sorted_by(n => (-model.usage(n), ids[n]))
    .first_items(limit)
    .map(n => shown(model, ids, n))
}

fn expect_same_usage_report(team: Team, model: Model, ids: Map<Int, Int>, node: Int, limit: Int) {
  reply = team.get("/entries/{ids[node]}/usage?limit={limit}")
  folder = model.find_folder(node) catch refused { return expect_refused(reply, refused) }
  rooms = ([folder] + model.folders_above(folder)).filter_map(
    n => model.nodes[n].quota.map(quota => (n, quota - model.usage(n)))
  )
  tightest = rooms.min_by(((_, room)) => room)
  files = model.branch(folder).filter(n => model.nodes[n].shape is :file(_))
  expect json.decode<Usage>(reply.body) == Usage {
    folder: shown(model, ids, folder),
    room: tightest.map(((_, room)) => room) else (1 << 53) - 1 - model.usage(0),
    limited_by: tightest.map(((n, _)) => shown(model, ids, n)),
    largest_children: largest(model, ids, model.children(folder), limit),
    largest_files: largest(model, ids, files, limit),
  }
}

// Mostly names that are there, so that it often passes through shortcuts.
fn random_path(edit rng: random.Rng, model: Model) -> List<Text> {
  var names = List<Text>()
  for _ in 0..=rng.below(5) {
    at = model.resolve(names) catch _ { break }
    if rng.below(8) == 0 {
      names.push(some_names[rng.below(some_names.size)])
    } else {
      names.push(model.nodes[rng.choice(model.children(at)) else break].name)
    }
  }

  names
}

fn expect_same_resolution(team: Team, model: Model, ids: Map<Int, Int>, names: [Text]) {
  reply = team.resolve("/" + names.join("/"))
  node = model.resolve(names) catch refused { return expect_refused(reply, refused) }
  expect json.decode<Shown>(reply.body) == shown(model, ids, node)
}

// The node that's in the reply to an action, given the model before it.
fn node_in_reply(model: Model, action: Action) -> Int? {
  match action {
    :add(_, _, _) | :copy_to(_, _) => model.nodes.size
    :resize(node, _) | :point(node, _) | :move(node, _) | :restore(node, _) => node
    :set_quota(node, _) => model.folder_at(node)
    :trash(_) | :purge(_) => none
  }
}

// ## The runs

// A server and a model that have been sent the same changes.
data Run { team: Team, rng: random.Rng, model: Model, ids: Map<Int, Int>, first: Int = 0 }

fn Run.new(team: Team, seed: Int) -> Run {
  Run { team, rng: random.new(seed), model: Model {}, ids: Map.of_pairs([(0, team.root)]) }
}

// Returns the reasons why the change was refused, if it was.
fn Run.step(edit self, action: Action) -> List<Reason> {
  rows_before = all_rows()
  (reply, subject) = (send(@team, @ids, action), node_in_reply(@model, action))
  @model = @model.after(action) catch refused {
    expect_refused(reply, refused)
    expect all_rows() == rows_before
    return refused.reasons
  }

  expect_same_tree(@team, @model, edit @ids, @first)
  if subject is some(node) {
    expect reply.status() == if action is :add(_, _, _) | :copy_to(_, _) { 201 } else { 200 }
    expect json.decode<Shown>(reply.body) == shown(@model, @ids, node)
  } else {
    expect reply.status() == 204
  }

  expect_same_trash(@team, @model, @ids)
  trashed = pick(edit @rng, @model, @first, n => @model.item_of(n) is not none)
  expect_same_trashed_children(@team, @model, @ids, trashed)
  expect_same_search(@team, @model, @ids, some_names[@rng.below(some_names.size)])
  expect_same_broken_shortcuts(@team, @model, @ids)
  expect_same_resolution(@team, @model, @ids, random_path(edit @rng, @model))
  folder = pick(edit @rng, @model, @first, n => @model.folder_at(n) is not none)
  expect_same_usage_report(@team, @model, @ids, folder, 1 + @rng.below(4))
  []
}

fn Run.random_step(edit self) -> List<Reason> {
  action = random_action(edit @rng, @model, @first)
  @step(action)
}

test "the server agrees with a plain model, and a refusal changes nothing" {
  set_time_limit(5m)
  seed = each(0..8)
  with_team(team => {
    var run = Run(team, seed)
    for _ in 0..175 { _ = run.random_step() }
  })
}

// Adds a node without comparing the rest.
fn Run.grow(edit self, parent: Int, shape: Shape) -> Int {
  node = @model.nodes.size
  action: Action = :add(parent, "n{node}", shape)
  @ids[node] = send(@team, @ids, action).int_at("id")
  @model = @model.after(action)
  node
}

test "it also agrees at the bottom of the deepest tree, and the end of the longest chain" {
  set_time_limit(5m)
  seed = each(0..2)
  with_team(team => {
    var run = Run(team, seed), bottom = 0
    for _ in 0..97 { bottom = run.grow(bottom, :folder) }
    var link = bottom
    for _ in 0..38 { link = run.grow(0, :shortcut(link)) }

    // The steps act on the last two of each, and on what they add.
    run.first = run.model.nodes.size
    for _ in 0..2 {
      bottom = run.grow(bottom, :folder)
      link = run.grow(0, :shortcut(link))
    }

    expect run.step(:add(0, "a", :shortcut(link))) == [:too_many_hops]
    var reasons = List<Reason>()
    for _ in 0..140 { reasons.append(run.random_step()) }
    expect reasons.has(:too_deep)
  })
}

test "it also agrees as long chains are joined, split, trashed and restored" {
  set_time_limit(5m)
  seed = each(0..2)
  with_team(team => {
    var run = Run(team, seed)
    for _ in 0..3 {
      var link = 0
      for _ in 0..25 { link = run.grow(0, :shortcut(link)) }
    }

    var reasons = List<Reason>()
    for _ in 0..100 {
      model = run.model
      link = pick(edit run.rng, model, 0, n => model.is_live(n))
      target = pick(edit run.rng, model, 0, n => model.folder_at(n) is not none)
      trashed = pick(edit run.rng, model, 0, n => model.is_item(n))
      reasons.append(run.step(match run.rng.below(12) {
        0 => :trash(link)
        1 => :restore(trashed, Wish { parent: none, name: none })
        2 => :purge(trashed)
        else => :point(link, target)
      }))
    }

    expect reasons.has(:too_many_hops)
  })
}
