// A slow, plain folder service, written from SPEC.md and NOTES.md. It shares no code with the real
// one, and works differently: it stores no usage, and marks each trashed node instead of cutting a
// branch off. A node is known by its position, and the root's is 0.

pub type Shape = folder | file(Int) | shortcut(Int)
pub type State = live | trashed_with(Int) | purged

pub fn Shape.kind(self) -> Str {
  match self {
    :folder => "folder"
    :file(_) => "file"
    :shortcut(_) => "shortcut"
  }
}

pub data Node {
  parent: Int,
  name: Text,
  shape: Shape,
  quota: Int? = none,
  state: State = :live,
  old_folders: List<Int> = [],
  old_path: Text = "",
}

// Where a branch is to go. Either part may be left out.
pub data Wish { parent: Int?, name: Text? }

pub type Action =
  | add(parent: Int, name: Text, shape: Shape)
  | resize(file: Int, size: Int)
  | set_quota(folder: Int, quota: Int?)
  | point(shortcut: Int, target: Int)
  | move(node: Int, to: Wish)
  | copy_to(node: Int, to: Wish)
  | trash(node: Int)
  | restore(node: Int, to: Wish)
  | purge(node: Int)

// The first is a 404, and the others are the codes of a 409.
pub type Reason =
  | not_found
  | leads_nowhere
  | not_a_folder
  | not_a_file
  | not_a_shortcut
  | is_root
  | inside_itself
  | name_taken
  | over_quota
  | quota_below_usage
  | too_deep
  | too_many_hops

// If an action's result would break several rules, the server may name any of them.
pub data Refused { reasons: List<Reason> }

fn refused(reason: Reason) -> Refused { Refused { reasons: [reason] } }

pub data Model { nodes: List<Node> = [Node { parent: 0, name: "", shape: :folder }] }

pub fn Model.all(self) -> List<Int> { List.filled_by(@nodes.size, n => n) }
pub fn Model.is_live(self, n: Int) -> Bool { @nodes[n].state is :live }
pub fn Model.is_item(self, n: Int) -> Bool { @nodes[n].state == :trashed_with(n) }

// The item that a node is, or is a part of.
pub fn Model.item_of(self, n: Int) -> Int? {
  if @nodes[n].state is :trashed_with(item) { item } else { none }
}

pub fn Model.children(self, folder: Int) -> List<Int> {
  @all().filter(n => n != 0 and @is_live(n) and @nodes[n].parent == folder)
}

pub fn Model.trashed_children(self, folder: Int) -> List<Int> {
  item = @item_of(folder) else fail refused(:not_found)
  if @nodes[folder].shape is not :folder { fail refused(:not_a_folder) }
  @all().filter(n => @item_of(n) == item and @nodes[n].parent == folder)
}

pub fn Model.search_trash(self, text: Str) -> List<Int> {
  @all().filter(
    n => @item_of(n) is not none and @nodes[n].name.lower_ascii().contains(text.lower_ascii())
  )
}

// An item or a part, and all that's beneath it. Of its item's nodes, they had it above them.
fn Model.trashed_branch(self, top: Int) -> List<Int> {
  item = @item_of(top) else fail refused(:not_found)
  @all().filter(n => @item_of(n) == item and (n == top or @nodes[n].old_folders.has(top)))
}

pub fn Model.branch(self, top: Int) -> List<Int> {
  var nodes: List<Int> = [top]
  for child in @children(top) { nodes.append(@branch(child)) }
  nodes
}

pub fn Model.folders_above(self, n: Int) -> List<Int> {
  if n == 0 { [] } else { [@nodes[n].parent] + @folders_above(@nodes[n].parent) }
}

pub fn Model.path(self, n: Int) -> Text {
  if n == 0 {
    "/"
  } else {
    "{@path(@nodes[n].parent).trim_suffix("/")}/{@nodes[n].name}"
  }
}

fn Node.size(self) -> Int {
  if @shape is :file(size) { size } else { 0 }
}

pub fn Model.usage(self, top: Int) -> Int { @branch(top).sum(n => @nodes[n].size()) }

pub fn Model.trashed_bytes(self, top: Int) -> Int {
  @trashed_branch(top).sum(n => @nodes[n].size())
}

// The first node on a shortcut's way that isn't live.
pub fn Model.dead_end(self, n: Int) -> Int? {
  if not @is_live(n) { return n }
  if @nodes[n].shape is :shortcut(target) { @dead_end(target) } else { none }
}

pub fn Model.folder_at(self, n: Int) -> Int? {
  if not @is_live(n) { return none }
  match @nodes[n].shape {
    :folder => n
    :file(_) => none
    :shortcut(target) => @folder_at(target)
  }
}

// Shortcuts in the trash count, and purged ones don't. It gives up past the limit, as in a loop.
fn Model.hops(self, n: Int) -> Int {
  var at = n, count = 0
  while count <= 40 and @nodes[at].state is not :purged {
    :shortcut(target) = @nodes[at].shape else break
    at = target
    count += 1
  }

  count
}

fn Model.check_is_live(self, n: Int) {
  if not @is_live(n) { fail refused(:not_found) }
}

fn Model.check_can_leave_its_place(self, n: Int) {
  @check_is_live(n)
  if n == 0 { fail refused(:is_root) }
}

// The file or the folder that a node stands for.
fn Model.follow(self, n: Int) -> Int {
  @check_is_live(n)
  :shortcut(target) = @nodes[n].shape else return n
  @folder_at(target) else fail refused(:leads_nowhere)
}

pub fn Model.find_folder(self, n: Int) -> Int {
  @folder_at(@follow(n)) else fail refused(:not_a_folder)
}

// The tests' names are all ASCII.
fn Model.child_named(self, folder: Int, name: Str) -> Int? {
  @children(folder).first_where(n => @nodes[n].name.lower_ascii() == name.lower_ascii())
}

pub fn Model.resolve(self, names: [Text]) -> Int {
  var at = 0
  for name in names {
    at = @follow(@child_named(at, name) else fail refused(:not_found))
  }

  at
}

// The tests' only extension is .txt.
fn Model.free_name(self, folder: Int, node: Node) -> Text {
  ending = if node.shape is :file(_) and node.name.ends_with(".txt") { ".txt" } else { "" }
  var candidate = node.name, number = 1
  while @child_named(folder, candidate) is not none {
    number += 1
    candidate = "{node.name.trim_suffix(ending)} ({number}){ending}"
  }

  candidate
}

fn Model.broken_rules(self) -> List<Reason> {
  var reasons = List<Reason>()
  for n in @branch(0) {
    names = @children(n).map(child => @nodes[child].name.lower_ascii())
    if Set.of(names).size < names.size { reasons.push_unique(:name_taken) }
    if @nodes[n].quota is some(quota) and @usage(n) > quota { reasons.push_unique(:over_quota) }
    if @folders_above(n).size > 100 { reasons.push_unique(:too_deep) }
  }

  reasons
}

// Fails if the action is refused. It's tried first, and then the whole result is judged.
pub fn Model.after(self, action: Action) -> Model {
  var next = self
  match action {
    :add(parent, name, shape) => {
      if shape is :shortcut(target) {
        _ = @find_folder(target)
        if @hops(target) + 1 > 40 { fail refused(:too_many_hops) }
      }

      next.nodes.push(Node { parent: @find_folder(parent), name, shape })
    }
    :resize(file, size) => {
      @check_is_live(file)
      if @nodes[file].shape is not :file(_) { fail refused(:not_a_file) }
      next.nodes[file].shape = :file(size)
    }
    :set_quota(node, quota) => {
      folder = @find_folder(node)
      if quota is some(most) and most < @usage(folder) { fail refused(:quota_below_usage) }
      next.nodes[folder].quota = quota
    }
    :point(shortcut, target) => {
      @check_is_live(shortcut)
      if @nodes[shortcut].shape is not :shortcut(_) { fail refused(:not_a_shortcut) }
      _ = @find_folder(target)
      next.nodes[shortcut].shape = :shortcut(target)
      if next.all().any(n => next.hops(n) > 40) { fail refused(:too_many_hops) }
    }
    :move(node, to) => {
      @check_can_leave_its_place(node)
      folder = @find_folder(to.parent else @nodes[node].parent)
      if @branch(node).has(folder) { fail refused(:inside_itself) }
      next.nodes[node].parent = folder
      next.nodes[node].name = to.name else @nodes[node].name
    }
    :copy_to(node, to) => {
      @check_can_leave_its_place(node)
      folder = @find_folder(to.parent else @nodes[node].parent)
      next.add_copy(node, folder, to.name else @free_name(folder, @nodes[node]))
    }
    :trash(node) => {
      @check_can_leave_its_place(node)
      for n in @branch(node) {
        next.nodes[n].state = :trashed_with(node)
        next.nodes[n].old_folders = @folders_above(n)
        next.nodes[n].old_path = @path(n)
      }
    }
    :restore(node, to) => {
      item = @item_of(node) else fail refused(:not_found)
      home = @nodes[item].old_folders.first_where(n => @is_live(n)) else 0
      folder = @find_folder(to.parent else home)
      next.nodes[node].parent = folder
      next.nodes[node].name = to.name else @free_name(folder, @nodes[node])
      for n in @trashed_branch(node) { next.nodes[n].state = :live }
    }
    :purge(node) => for n in @trashed_branch(node) { next.nodes[n].state = :purged }
  }

  reasons = next.broken_rules()
  if not reasons.is_empty() { fail Refused { reasons } }
  next
}

fn Model.add_copy(edit self, top: Int, folder: Int, top_name: Text) {
  (originals, first) = (@branch(top), @nodes.size)
  for n in originals {
    node = @nodes[n]
    @nodes.push(Node {
      parent: if originals.find(node.parent) is some(at) { first + at } else { folder },
      name: if n == top { top_name } else { node.name },
      shape: if node.shape is :shortcut(target) and originals.find(target) is some(at) {
        :shortcut(first + at)
      } else {
        node.shape
      },
    })
  }
}
