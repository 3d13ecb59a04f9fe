part of landing

// Whether each whiteout at or under a node has something to hide.
pub spec fn needs_its_whiteouts<V: Owned>(
  node: Node<V>,
  below: Outline<V>?,
  root: Outline<V>,
) -> Bool {
  match node {
    :value(_) => true
    :whiteout => below is not none
    :branch(branch) => every name, child in branch.children {
      needs_its_whiteouts(child, outline.child_of(root.inside(branch.base, below), name), root)
    }
  }
}

proof fn whiteout_is_needed<V: Owned>(
  node: Node<V>?,
  below: Outline<V>?,
  root: Outline<V>,
  path: [Text],
) {
  require node is some(found) and needs_its_whiteouts(found, below, root),
    node_at(node, path) is some(:whiteout)

  claim match beneath_at(node, path) {
    :settled(_) => false
    :unchanged => outline.entry_at(below, path) is not none
    :elsewhere(other) => other.size > 0 and outline.entry_at(some(root), other) is not none
  }

  decreases path.size

  if path.size > 0 and node is some(:branch(branch)) {
    spec inside = root.inside(branch.base, below)
    whiteout_is_needed(
      branch.children.get(path[0]),
      outline.child_of(inside, path[0]),
      root,
      path[1..],
    )
    if branch.base is :moved(source) { outline.split_entry(some(root), source, path) }
  }
}

pub proof fn no_whiteout_is_idle<V: Owned>(
  top: Node<V>,
  root: Outline<V>,
  lower: [Frozen<Node<V>>],
) {
  require top is :branch(_), root.is_of(lower), needs_its_whiteouts(top, some(root), root)

  claim every path: AnyPath { not meaning.is_idle_whiteout(top, lower, path.names) } by {
    if node_at(some(top), path.names) is some(:whiteout) {
      whiteout_is_needed(some(top), some(root), root, path.names)
    }
  }
}

// Whether a value is stored at or under a node.
pub spec fn holds<V: Owned>(node: Node<V>, value: V) -> Bool {
  match node {
    :value(stored) => identical(stored, value)
    :whiteout => false
    :branch(branch) => any _, child in branch.children { holds(child, value) }
  }
}

// Whether a value has landed at or under this path.
pub spec fn Landing.has(self, value: V) -> Bool {
  (any mark in @marks { mark.role is :value(own) and identical(own, value) })
    or any _, child in @children { child.has(value) }
}

spec fn has_under<V: Owned>(children: Map<Str, Landing<V>>, name: Text, value: V) -> Bool {
  children.get(name) is some(child) and child.has(value)
}

// Whether a value has landed, and no other mark is in its way.
pub spec fn Landing.keeps(self, value: V) -> Bool {
  match @final_edit() {
    some(:value(own)) => identical(own, value)
    some(:whiteout) => false
    some(:holder | :branch(_)) | none => any _, child in @children { child.keeps(value) }
  }
}

pub proof fn stored_is_held<V: Owned>(node: Node<V>, path: [Text]) {
  claim if node_at(some(node), path) is some(:value(value)) { holds(node, value) }
  decreases path.size

  if path.size > 0 and node is :branch(branch) and branch.children.get(path[0]) is some(child) {
    stored_is_held(child, path[1..])
  }
}

// Returns a path to a value that a node holds.
pub spec fn path_to<V: Owned>(node: Node<V>, value: V) -> [Text] {
  claim if holds(node, value) { identical(says(some(node), result), :settled(:value(value))) }

  :branch(branch) = node else return []
  at = range_list(0, branch.children.size)
      .find_where(i => holds(branch.children.value_at(i), value))
    else return []
  [branch.children.key_at(at)] + path_to(branch.children.value_at(at), value)
}
