// What a stack of layers shows, for claims to refer to. None of this is compiled.

import ./tree { Base, Node }

// `every path: List<Text>` would only cover the paths that fit in memory, and following a pointer
// can make a path longer.
pub spec data AnyPath { names: List<Text> }

// Any name that such a path may have.
pub spec data AnyName { text: Text }

// What a path shows.
pub spec type Sight<V: Owned> = absent | value(V) | branch

// What one layer says about a path. It settles it, or leaves it to the layers below, at the same
// path or at another.
pub spec type Answer<V: Owned> = settled(Sight<V>) | unchanged | elsewhere(List<Text>)

pub spec fn says<V: Owned>(node: Node<V>?, path: [Text]) -> Answer<V> {
  decreases path.size

  match node {
    none => :unchanged
    some(:whiteout) => :settled(:absent)
    some(:value(value)) => :settled(if path.size == 0 { :value(value) } else { :absent })
    some(:branch(branch)) => if path.size == 0 {
      :settled(:branch)
    } else {
      or_from(says(branch.children.get(path[0]), path[1..]), branch.base, path)
    }
  }
}

// Sends a path that's been left unchanged to a base.
pub spec fn or_from<V: Owned>(answer: Answer<V>, base: Base, path: [Text]) -> Answer<V> {
  if answer is not :unchanged { return answer }
  match base {
    :merged => :unchanged
    :sealed => :settled(:absent)
    :moved(source) => :elsewhere(source + path)
  }
}

// What some layers show at a path. The last is the highest.
pub spec fn seen<V: Owned>(layers: [Frozen<Node<V>>], path: [Text]) -> Sight<V> {
  decreases layers.size

  if layers.size == 0 { return :absent }
  match says(some(layers[layers.size - 1].value), path) {
    :settled(sight) => sight
    :unchanged => seen(layers[..layers.size - 1], path)
    :elsewhere(other) => seen(layers[..layers.size - 1], other)
  }
}

// The same, with one more layer on top.
pub spec fn seen_over<V: Owned>(top: Node<V>, lower: [Frozen<Node<V>>], path: [Text]) -> Sight<V> {
  match says(some(top), path) {
    :settled(sight) => sight
    :unchanged => seen(lower, path)
    :elsewhere(other) => seen(lower, other)
  }
}

// Whether two lists of layers show the same. A stack's root is a branch even if its list is empty.
pub spec fn show_the_same<V: Owned>(a: [Frozen<Node<V>>], b: [Frozen<Node<V>>]) -> Bool {
  every path: AnyPath {
    path.names.size == 0 or identical(seen(a, path.names), seen(b, path.names))
  }
}

// What some layers say together. If they don't settle a path, it's the one to look up under them.
pub spec fn said<V: Owned>(layers: [Frozen<Node<V>>], path: [Text]) -> Answer<V> {
  claim result is not :unchanged
  claim identical(seen(layers, path), if result is :settled(sight) { sight } else { :absent })
  decreases layers.size

  if layers.size == 0 { return :elsewhere(path) }
  match says(some(layers[layers.size - 1].value), path) {
    :settled(sight) => :settled(sight)
    :unchanged => said(layers[..layers.size - 1], path)
    :elsewhere(other) => said(layers[..layers.size - 1], other)
  }
}

// What some layers show at `rest`, under a path that may be none, for nowhere.
pub spec fn seen_at<V: Owned>(layers: [Frozen<Node<V>>], start: [Text]?, rest: [Text]) -> Sight<V> {
  if start is some(path) { seen(layers, path + rest) } else { :absent }
}

// What shows at a path under a node that covers `beneath` in the `lower` layers.
pub spec fn shown<V: Owned>(
  node: Node<V>?,
  beneath: [Text]?,
  lower: [Frozen<Node<V>>],
  path: [Text],
) -> Sight<V> {
  match says(node, path) {
    :settled(sight) => sight
    :unchanged => seen_at(lower, beneath, path)
    :elsewhere(other) => seen(lower, other)
  }
}

// What shows at a path in a branch, if it gets nothing from its base. Its node may be none.
pub spec fn held<V: Owned>(node: Node<V>?, lower: [Frozen<Node<V>>], path: [Text]) -> Sight<V> {
  if path.size == 0 { return :branch }
  shown(child_of(node, path[0]), none, lower, path[1..])
}

pub spec fn child_of<V: Owned>(node: Node<V>?, name: Text) -> Node<V>? {
  if node is some(:branch(branch)) { branch.children.get(name) } else { none }
}

// The path in the layers below that a branch inherits from, if it covers `beneath`.
pub spec fn source_of(base: Base, beneath: [Text]?) -> [Text]? {
  match base {
    :merged => beneath
    :sealed => none
    :moved(source) => source
  }
}

pub spec fn sight_of<V: Owned>(node: Node<V>?) -> Sight<V> {
  match node {
    some(:value(value)) => :value(value)
    some(:branch(_)) => :branch
    some(:whiteout) | none => :absent
  }
}

// The node that a layer has at a path.
pub spec fn node_at<V: Owned>(node: Node<V>?, path: [Text]) -> Node<V>? {
  decreases path.size

  if path.size == 0 { return node }
  some(:branch(branch)) = node else return none
  node_at(branch.children.get(path[0]), path[1..])
}

// What a layer would say about a path if it had no node there.
pub spec fn beneath_at<V: Owned>(node: Node<V>?, path: [Text]) -> Answer<V> {
  claim if result is :settled(sight) { sight is :absent }
  decreases path.size

  if path.size == 0 or node is none { return :unchanged }
  some(:branch(branch)) = node else return :settled(:absent)
  or_from(beneath_at(branch.children.get(path[0]), path[1..]), branch.base, path)
}

// The path in the layers below that a layer lets through to a path, if it lets any through.
pub spec fn covered<V: Owned>(root: Node<V>, path: [Text]) -> [Text]? {
  match beneath_at(some(root), path) {
    :settled(_) => none
    :unchanged => path
    :elsewhere(source) => source
  }
}

// Whether a layer has a whiteout at a path, though nothing would show there without it.
pub spec fn is_idle_whiteout<V: Owned>(
  root: Node<V>,
  lower: [Frozen<Node<V>>],
  path: [Text],
) -> Bool {
  node_at(some(root), path) is some(:whiteout)
    and seen_at(lower, covered(root, path), []) is :absent
}

pub spec fn has_no_idle_whiteout<V: Owned>(root: Node<V>, lower: [Frozen<Node<V>>]) -> Bool {
  every path: AnyPath { not is_idle_whiteout(root, lower, path.names) }
}

// Extends what's said about a branch's place to a path under it, if that's been left unchanged.
pub spec fn or_under<V: Owned>(answer: Answer<V>, beneath: Answer<V>, rest: [Text]) -> Answer<V> {
  if answer is not :unchanged { return answer }
  if beneath is :elsewhere(source) { :elsewhere(source + rest) } else { beneath }
}

// Whether neither path is at or under the other.
pub spec fn apart(a: [Text], b: [Text]) -> Bool { not a.is_prefix_of(b) and not b.is_prefix_of(a) }

pub proof fn split_path<V: Owned>(node: Node<V>?, path: [Text], rest: [Text]) {
  claim identical(
    says(node, path + rest),
    or_under(says(node_at(node, path), rest), beneath_at(node, path), rest),
  )
  decreases path.size

  if path.size > 0 and node is some(:branch(branch)) {
    split_path(branch.children.get(path[0]), path[1..], rest)
  }
}

pub proof fn split_node<V: Owned>(node: Node<V>?, path: [Text], rest: [Text]) {
  claim identical(node_at(node, path + rest), node_at(node_at(node, path), rest))
  decreases path.size

  if path.size > 0 and node is some(:branch(branch)) {
    split_node(branch.children.get(path[0]), path[1..], rest)
  }
}

pub proof fn split_beneath<V: Owned>(node: Node<V>?, path: [Text], rest: [Text]) {
  claim identical(
    beneath_at(node, path + rest),
    or_under(beneath_at(node_at(node, path), rest), beneath_at(node, path), rest),
  )
  decreases path.size

  if path.size > 0 and node is some(:branch(branch)) {
    split_beneath(branch.children.get(path[0]), path[1..], rest)
  }
}

// Nothing shows under a path unless that's a branch.
pub proof fn only_branches_hold<V: Owned>(layers: [Frozen<Node<V>>], path: [Text], rest: [Text]) {
  claim if rest.size > 0 and seen(layers, path) is not :branch {
    seen(layers, path + rest) is :absent
  }

  decreases layers.size

  if layers.size > 0 {
    top = some(layers[layers.size - 1].value)
    split_path(top, path, rest)
    split_path(top, path, [])
    only_branches_hold(layers[..layers.size - 1], path, rest)
    if beneath_at(top, path) is :elsewhere(source) {
      only_branches_hold(layers[..layers.size - 1], source, rest)
    }
  }
}

// What some layers say together is what they show over any others.
pub proof fn said_over<V: Owned>(
  layers: [Frozen<Node<V>>],
  lower: [Frozen<Node<V>>],
  path: [Text],
) {
  claim identical(
    seen(lower + layers, path),
    if said(layers, path) is :elsewhere(other) { seen(lower, other) } else { seen(layers, path) },
  )
  decreases layers.size

  if layers.size > 0 {
    answer = says(some(layers[layers.size - 1].value), path)
    said_over(
      layers[..layers.size - 1],
      lower,
      if answer is :elsewhere(other) { other } else { path },
    )
  }
}

// A layer only depends on what the layers under it show, and not on how they hold it.
pub proof fn same_over<V: Owned>(
  top: Node<V>,
  a: [Frozen<Node<V>>],
  b: [Frozen<Node<V>>],
  path: [Text],
) {
  require every other: AnyPath { identical(seen(a, other.names), seen(b, other.names)) }

  claim identical(seen_over(top, a, path), seen_over(top, b, path))
}

// If two stacks show the same up to some layer, and have the same layers above that, they show the
// same.
proof fn same_under<V: Owned>(
  a: [Frozen<Node<V>>],
  a_count: Size,
  b: [Frozen<Node<V>>],
  b_count: Size,
) {
  require a_count <= a.size, b_count <= b.size, identical(a[a_count..], b[b_count..])
  require every path: AnyPath {
    identical(seen(a[..a_count], path.names), seen(b[..b_count], path.names))
  }

  claim every path: AnyPath { identical(seen(a, path.names), seen(b, path.names)) }
  decreases a.size

  if a.size > a_count {
    same_under(a[..a.size - 1], a_count, b[..b.size - 1], b_count)
    prove every path: AnyPath { identical(seen(a, path.names), seen(b, path.names)) } by {
      same_over(a[a.size - 1].value, a[..a.size - 1], b[..b.size - 1], path.names)
    }
  }
}

// Layers may be replaced by one that shows what they did, whatever is above them.
pub proof fn replaced_layers<V: Owned>(
  after: [Frozen<Node<V>>],
  before: [Frozen<Node<V>>],
  first: Size,
  last: Size,
) {
  require first <= last < before.size, first < after.size
  require identical(after[..first], before[..first]),
    identical(after[first + 1..], before[last + 1..])
  require every path: AnyPath {
    identical(
      seen_over(after[first].value, before[..first], path.names),
      seen_over(before[last].value, before[..first] + before[first..last], path.names),
    )
  }

  claim every path: AnyPath { identical(seen(after, path.names), seen(before, path.names)) }

  same_under(after, first + 1, before, last + 1)
}

// The same as `only_branches_hold`, with one more layer on top.
pub proof fn only_branches_hold_over<V: Owned>(
  top: Node<V>,
  lower: [Frozen<Node<V>>],
  path: [Text],
  rest: [Text],
) {
  claim if rest.size > 0 and seen_over(top, lower, path) is not :branch {
    seen_over(top, lower, path + rest) is :absent
  }

  split_path(some(top), path, rest)
  split_path(some(top), path, [])
  if beneath_at(some(top), path) is :elsewhere(source) { only_branches_hold(lower, source, rest) }
}
