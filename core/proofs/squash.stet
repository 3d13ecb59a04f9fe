part of squash

// Passes on to the next layer down what a node left to it.
spec fn through<V: Owned>(
  answer: Answer<V>,
  under: Node<V>?,
  root: Node<V>,
  path: [Text],
) -> Answer<V> {
  match answer {
    :settled(_) => answer
    :unchanged => says(under, path)
    :elsewhere(other) => if says(some(root), other) is :unchanged {
      answer
    } else {
      says(some(root), other)
    }
  }
}

spec fn absorbs_at<V: Owned>(
  both: Node<V>?,
  upper: Node<V>?,
  under: Node<V>?,
  root: Node<V>,
  path: [Text],
) -> Bool {
  identical(says(both, path), through(says(upper, path), under, root, path))
}

// Whether one node says all that `upper` and the layer under it say together.
spec fn absorbs<V: Owned>(both: Node<V>?, upper: Node<V>?, under: Node<V>?, root: Node<V>) -> Bool {
  every path: AnyPath { absorbs_at(both, upper, under, root, path.names) }
}

spec fn reads_as_base<V: Owned>(
  spot: Spot<V>,
  base: tree.Base,
  under: Node<V>?,
  root: Node<V>,
  path: [Text],
) -> Bool {
  identical(
    meaning.or_from(says(spot.node, path), spot.beneath, path),
    through(meaning.or_from<V>(:unchanged, base, path), under, root, path),
  )
}

// Whether a spot is the place in the next layer down that a base refers to.
spec fn is_spot_for<V: Owned>(
  spot: Spot<V>,
  base: tree.Base,
  under: Node<V>?,
  root: Node<V>,
) -> Bool {
  every path: AnyPath { reads_as_base(spot, base, under, root, path.names) }
}

proof fn absorbed_layer<V: Owned>(
  both: Node<V>,
  upper: Node<V>,
  layers: [Frozen<Node<V>>],
  path: [Text],
) {
  require layers.size > 0
  require absorbs_at(
    some(both),
    some(upper),
    some(layers[layers.size - 1].value),
    layers[layers.size - 1].value,
    path,
  )

  claim identical(seen_over(both, layers[..layers.size - 1], path), seen_over(upper, layers, path))
}

spec fn extended(start: [Text]?, name: Text) -> [Text]? {
  if start is some(path) { path + [name] } else { none }
}

spec fn shows_same<V: Owned>(
  a: Node<V>?,
  b: Node<V>?,
  beneath: [Text]?,
  lower: [Frozen<Node<V>>],
) -> Bool {
  every path: AnyPath {
    identical(shown(a, beneath, lower, path.names), shown(b, beneath, lower, path.names))
  }
}

proof fn idle_whiteout<V: Owned>(beneath: [Text]?, lower: [Frozen<Node<V>>]) {
  claim if seen_at(lower, beneath, []) is :absent {
    shows_same(none, some(:whiteout), beneath, lower)
  }

  if beneath is some(start) and seen(lower, start) is :absent {
    prove every path: AnyPath { seen(lower, start + path.names) is :absent } by {
      only_branches_hold(lower, start, path.names)
    }
  }
}

proof fn step_down<V: Owned>(
  branch: Branch<V>,
  beneath: [Text]?,
  lower: [Frozen<Node<V>>],
  path: [Text],
) {
  require path.size > 0

  claim identical(
    shown(some(:branch(branch)), beneath, lower, path),
    shown(
      branch.children.get(path[0]),
      extended(source_of(branch.base, beneath), path[0]),
      lower,
      path[1..],
    ),
  )
}

proof fn trimmed_branch<V: Owned>(
  after: Branch<V>,
  before: Branch<V>,
  beneath: [Text]?,
  lower: [Frozen<Node<V>>],
  path: [Text],
) {
  spec source = source_of(before.base, beneath)

  require path.size == 0
    or identical(seen_at(lower, source_of(after.base, beneath), path), seen_at(lower, source, path))
  require if path.size > 0 {
    shows_same(
      after.children.get(path[0]),
      before.children.get(path[0]),
      extended(source, path[0]),
      lower,
    )
  }

  claim identical(
    shown(some(:branch(after)), beneath, lower, path),
    shown(some(:branch(before)), beneath, lower, path),
  )

  if path.size > 0 { step_down(before, beneath, lower, path) }
}

// What would show at a path under a node that covers `beneath`, if there were no node at that path.
spec fn hidden<V: Owned>(
  node: Node<V>?,
  beneath: [Text]?,
  lower: [Frozen<Node<V>>],
  path: [Text],
) -> Sight<V> {
  match meaning.beneath_at(node, path) {
    :settled(_) => :absent
    :unchanged => seen_at(lower, beneath, path)
    :elsewhere(other) => seen(lower, other)
  }
}

spec fn is_trimmed_at<V: Owned>(
  node: Node<V>?,
  beneath: [Text]?,
  lower: [Frozen<Node<V>>],
  path: [Text],
) -> Bool {
  meaning.node_at(node, path) is not some(:whiteout)
    or hidden(node, beneath, lower, path) is not :absent
}

// Whether each whiteout at or under a node hides something.
spec fn is_trimmed<V: Owned>(node: Node<V>?, beneath: [Text]?, lower: [Frozen<Node<V>>]) -> Bool {
  every path: AnyPath { is_trimmed_at(node, beneath, lower, path.names) }
}

// A branch is trimmed if its children were trimmed over a source that shows what its base does.
proof fn trimmed_children<V: Owned>(
  branch: Branch<V>,
  source: [Text]?,
  beneath: [Text]?,
  lower: [Frozen<Node<V>>],
  path: [Text],
) {
  require if path.size > 0 {
    identical(seen_at(lower, source_of(branch.base, beneath), path), seen_at(lower, source, path))
      and is_trimmed(branch.children.get(path[0]), extended(source, path[0]), lower)
  }

  claim is_trimmed_at(some(:branch(branch)), beneath, lower, path)
}
