// The tree that one layer holds. Nothing here looks at any other layer.

part proofs/tree

import ./meaning { AnyPath, apart, beneath_at, child_of, node_at, or_from, says }

pub type Node<V: Owned> = value(V) | whiteout | branch(Branch<V>)

pub data Branch<V: Owned> { base: Base, children: Map<Text, Node<V>> }

// Where a branch gets the names that it doesn't have itself: from the same place in the layers
// below, from nowhere, or from another path in those layers.
pub type Base = merged | sealed | moved(List<Text>)

// Returns the base of what lies at `path` under a branch that has this one.
fn Base.follow(self, path: [Text]) -> Base {
  if self is :moved(source) { :moved(source + path) } else { self }
}

// Returns the path in the layers below that shows through at `path`, if any does.
pub fn Base.source(take self, take path: List<Text>) -> List<Text>? {
  match take self {
    :merged => path
    :sealed => none
    :moved(source) => source
  }
}

pub fn empty_branch<V: Owned>(take base: Base) -> Node<V> {
  :branch(Branch { base, children: Map() })
}

// Whether this is a branch that merges with the one at its own place in the layers below. Every
// other node covers what's there.
pub fn Node.is_ordinary(self) -> Bool { self is :branch(branch) and branch.base is :merged }

// Returns the node that a branch has under a name.
pub fn child_node<V: Owned>(parent: read Node<V>?, name: Str) -> read Node<V>? {
  from parent

  if parent is some(:branch(branch)) { branch.children.get(name) } else { none }
}

// What a layer has at a path. `beneath` is what the branches above the path let through: it's what
// would show there if the node were taken away.
pub data Spot<V: Owned> { node: read Node<V>?, beneath: Base }

pub fn Node.locate(self, path: [Text]) -> Spot<V> {
  from self
  claim identical(result.node, node_at(some(self), path))
  claim identical(or_from<V>(:unchanged, result.beneath, []), beneath_at(some(self), path))

  [name, ..] = path else return Spot { node: self, beneath: :merged }
  :branch(branch) = self else return Spot { node: none, beneath: :sealed }
  var spot: Spot<V> = if branch.children.get(name) is some(child) {
    child.locate(path[1..])
  } else {
    Spot { node: none, beneath: :merged }
  }

  if spot.beneath is :merged { spot.beneath = branch.base.follow(path) }
  spot
}

// Where the names under a spot come from, apart from those that its node has.
pub fn Spot.base(self) -> Base {
  node = @node else return @beneath
  :branch(branch) = node else return :sealed
  if branch.base is :merged { @beneath } else { branch.base }
}

// Returns how many of a path's names lead to a whiteout, if there's one at or above it.
pub fn Node.find_whiteout(self, path: [Text]) -> Size? {
  claim if result is some(depth) { depth <= path.size }
  claim every depth in 0..=path.size {
    (result == depth) == (node_at(some(self), path[..depth]) is some(:whiteout))
  }

  if self is :whiteout { return 0 }
  [name, ..] = path else return none
  :branch(branch) = self else return none
  1 + try (try branch.children.get(name)).find_whiteout(path[1..])
}

// Puts a node at a path, in place of whatever was there, and adds the branches that lead to it.
// allow(may-not-terminate): each call takes one name off the path.
pub fn Node.write(edit self, path: [Text], take node: Node<V>) {
  claim identical(node_at(some(self), path), some(old node))
  claim path.size == 0 or self is :branch(_)
  claim identical(beneath_at(some(self), path), beneath_at(some(old self), path))
  claim every other: AnyPath {
    if apart(other.names, path) { says_same(self, old self, other.names) }
  } by {
    step_into(path, other.names)
    step_up(self, old self, path, other.names)
  }

  claim every other: AnyPath {
    path.is_prefix_of(other.names) or has_no_new_whiteout(self, old self, other.names)
  } by {
    step_up(self, old self, path, other.names)
  }

  [name, ..] = path else {
    self = node
    return
  }

  // The seal goes on hiding what the whiteout hid.
  if self is :whiteout { self = empty_branch(:sealed) }
  :branch(branch) = edit self else panic("callers check that no value is in the way")
  branch.children.get_or_insert(name, empty_branch(:merged)).write(path[1..], node)
}

// Takes out the node at a path below this one, so that the layer says nothing there.
pub fn Node.erase(edit self, path: [Text]) -> Node<V>? {
  claim path.size == 0 or node_at(some(self), path) is none
  claim path.size == 0 or identical(result, node_at(some(old self), path))
  claim (self is :branch(_)) == (old self is :branch(_))
  claim identical(beneath_at(some(self), path), beneath_at(some(old self), path))
  claim every other: AnyPath {
    if not path.is_prefix_of(other.names) { says_same(self, old self, other.names) }
  } by {
    step_into(path, other.names)
    step_up(self, old self, path, other.names)
  }

  claim every other: AnyPath { has_no_new_whiteout(self, old self, other.names) } by {
    step_into(path, other.names)
  }

  [name, ..] = path else return none
  :branch(branch) = edit self else return none
  if path.size == 1 { return branch.children.swap_remove(name) }
  edit child = try branch.children.get(name)
  child.erase(path[1..])
}

// Whether this is a branch that adds nothing to a lower branch at the same place.
pub fn Node.is_bare(self) -> Bool {
  @is_ordinary() and self is :branch(branch) and branch.children.is_empty()
}

// Erases the node at a path if it's bare, and then each branch above it that this leaves bare.
pub fn Node.prune(edit self, path: [Text]) {
  claim node_at(some(self), path) is none
    or identical(node_at(some(self), path), node_at(some(old self), path))
  claim identical(beneath_at(some(self), path), beneath_at(some(old self), path))
  claim (self is :branch(_)) == (old self is :branch(_))
  claim every other: AnyPath {
    other.names.is_prefix_of(path) or same_spot(self, old self, other.names)
  } by {
    step_into(path, other.names)
    step_up(self, old self, path, other.names)
  }

  claim every other: AnyPath {
    if not other.names.is_prefix_of(path) { says_same(self, old self, other.names) }
  }

  [name, ..] = path else return
  :branch(branch) = edit self else return
  edit child = branch.children.get(name) else return
  child.prune(path[1..])
  if child.is_bare() { _ = branch.children.swap_remove(name) }
}

// Cuts a branch off from the layers below. Branches that were moved into it keep their pointers.
pub fn Node.seal(edit self) {
  claim if old self is :branch(_) { self is :branch(sealed) and sealed.base is :sealed }
  claim every name: Text {
    is_cleared(child_of(some(self), name), child_of(some(old self), name))
  }

  :branch(branch) = edit self else return
  branch.base = :sealed
  branch.drop_whiteouts()
}

// Drops the whiteouts that hide something in this branch's base.
// allow(may-not-terminate): each call goes one level down the tree.
fn Branch.drop_whiteouts(edit self) {
  claim @base == old @base
  claim every name: Text { is_cleared(@children.get(name), (old @children).get(name)) }

  @children.retain((_, child) => child is not :whiteout)
  spec kept = @children
  for _, edit child in @children {
    spec before = child
    if child.is_ordinary() and edit child is :branch(inner) { inner.drop_whiteouts() }
    proof cleared_branch(child, before)
  }

  prove every name: Text { is_cleared(@children.get(name), kept.get(name)) }
}

pub spec fn says_same<V: Owned>(a: Node<V>, b: Node<V>, path: [Text]) -> Bool {
  identical(says(some(a), path), says(some(b), path))
}

// Whether two layers have the same node at a path, and let the same through to it.
pub spec fn same_spot<V: Owned>(a: Node<V>, b: Node<V>, path: [Text]) -> Bool {
  identical(node_at(some(a), path), node_at(some(b), path))
    and identical(beneath_at(some(a), path), beneath_at(some(b), path))
}

// Whether any whiteout at a path was there before, and covered the same place.
pub spec fn has_no_new_whiteout<V: Owned>(after: Node<V>, before: Node<V>, path: [Text]) -> Bool {
  node_at(some(after), path) is not some(:whiteout) or same_spot(after, before, path)
}

// Whether a node says what another did, as long as nothing shows through to it. Each whiteout that
// it still has is under a pointer or a seal of its own.
pub spec fn is_cleared<V: Owned>(after: Node<V>?, before: Node<V>?) -> Bool {
  every path: AnyPath { is_cleared_at(after, before, path.names) }
}

pub spec fn is_cleared_at<V: Owned>(after: Node<V>?, before: Node<V>?, path: [Text]) -> Bool {
  identical(or_from(says(after, path), :sealed, path), or_from(says(before, path), :sealed, path))
    and if node_at(after, path) is some(:whiteout) {
      node_at(before, path) is some(:whiteout)
        and identical(beneath_at(after, path), beneath_at(before, path))
        and beneath_at(after, path) is not :unchanged
    }
}
