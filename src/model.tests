// A slow, plain folder service, written from SPEC.md and NOTES.md. It shares no code with the real
// one, and works differently: it stores no usage, and marks each trashed node instead of cutting a
// branch off. A node is known by its position, and the root's is 0.

pub type Shape = folder | file(Int) | shortcut(Int)
pub type State = live | trashed_with(Int) | purged

pub data Node {
  parent: Int,
  name: Text,
  shape: Shape,
  quota: Int? = none,
  state: State = :live,
  old_folders: List<Int> = [],
}

pub type Action =
  | add(parent: Int, name: Text, shape: Shape)
  | resize(file: Int, size: Int)
  | set_quota(folder: Int, quota: Int)
  | move(node: Int, parent: Int)
  | copy_to(node: Int, parent: Int)
  | trash(node: Int)
  | restore(node: Int)
  | purge(node: Int)

pub data Model { nodes: List<Node> = [Node { parent: 0, name: "", shape: :folder }] }

pub fn Model.all(self) -> List<Int> { List.filled_by(@nodes.size, n => n) }
pub fn Model.is_live(self, n: Int) -> Bool { @nodes[n].state is :live }
pub fn Model.is_in_trash(self, n: Int) -> Bool { @nodes[n].state == :trashed_with(n) }

pub fn Model.children(self, folder: Int) -> List<Int> {
  @all().filter(n => n != 0 and @is_live(n) and @nodes[n].parent == folder)
}

fn Model.branch(self, top: Int) -> List<Int> {
  var nodes: List<Int> = [top]
  for child in @children(top) { nodes.append(@branch(child)) }
  nodes
}

fn Model.folders_above(self, n: Int) -> List<Int> {
  if n == 0 { [] } else { [@nodes[n].parent] + @folders_above(@nodes[n].parent) }
}

pub fn Model.usage(self, top: Int) -> Int {
  @branch(top).sum(n => if @nodes[n].shape is :file(size) { size } else { 0 })
}

pub fn Model.folder_at(self, n: Int) -> Int? {
  if not @is_live(n) { return none }
  match @nodes[n].shape {
    :folder => n
    :file(_) => none
    :shortcut(target) => @folder_at(target)
  }
}

fn Model.free_name(self, folder: Int, name: Str) -> Text {
  var candidate: Text = name, number = 1
  while @children(folder).any(n => @nodes[n].name == candidate) {
    number += 1
    candidate = "{name} ({number})"
  }

  candidate
}

fn Model.breaks_a_rule(self) -> Bool {
  @all().any(
    n => @is_live(n) and {
      names = @children(n).map(child => @nodes[child].name)
      Set.of(names).size < names.size or (@nodes[n].quota is some(quota) and @usage(n) > quota)
    }
  )
}

// Returns none if the action is refused. It's tried first, and then the whole result is judged.
pub fn Model.after(self, action: Action) -> Model? {
  var next = self
  match action {
    :add(parent, name, shape) => {
      if shape is :shortcut(target) { _ = try @folder_at(target) }
      next.nodes.push(Node { parent: try @folder_at(parent), name, shape })
    }
    :resize(file, size) => {
      if not @is_live(file) or @nodes[file].shape is not :file(_) { return none }
      next.nodes[file].shape = :file(size)
    }
    :set_quota(folder, quota) => next.nodes[try @folder_at(folder)].quota = quota
    :move(node, parent) => {
      folder = try @folder_at(parent)
      if not @is_live(node) or @branch(node).has(folder) { return none }
      next.nodes[node].parent = folder
    }
    :copy_to(node, parent) => {
      if not @is_live(node) or node == 0 { return none }
      next.add_copy(node, try @folder_at(parent))
    }
    :trash(node) => {
      if not @is_live(node) or node == 0 { return none }
      next.nodes[node].old_folders = @folders_above(node)
      for n in @branch(node) { next.nodes[n].state = :trashed_with(node) }
    }
    :restore(node) => {
      if not @is_in_trash(node) { return none }
      home = @nodes[node].old_folders.first_where(n => @is_live(n)) else 0
      next.nodes[node].parent = home
      next.nodes[node].name = @free_name(home, @nodes[node].name)
      next.empty_from_trash(node, :live)
    }
    :purge(node) => {
      if not @is_in_trash(node) { return none }
      next.empty_from_trash(node, :purged)
    }
  }

  if next.breaks_a_rule() { none } else { next }
}

fn Model.empty_from_trash(edit self, top: Int, state: State) {
  for edit node in @nodes {
    if node.state == :trashed_with(top) { node.state = state }
  }
}

fn Model.add_copy(edit self, top: Int, folder: Int) {
  (originals, first, top_name) = (@branch(top), @nodes.size, @free_name(folder, @nodes[top].name))
  for n in originals {
    node = @nodes[n]
    @nodes.push(Node {
      parent: if originals.find(node.parent) is some(at) { first + at } else { folder },
      name: if n == top { top_name } else { node.name },
      shape: if node.shape is :shortcut(target) and originals.find(target) is some(at) {
        :shortcut(first + at)
      } else {
        node.shape
      },
    })
  }
}
