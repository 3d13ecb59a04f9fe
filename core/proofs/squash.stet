part of squash

// Passes on to the next layer down what a node left to it.
spec fn through<V: Owned>(
  answer: Answer<V>,
  under: Node<V>?,
  root: Node<V>,
  path: [Text],
) -> Answer<V> {
  match answer {
    :settled(_) => answer
    :unchanged => says(under, path)
    :elsewhere(other) => if says(some(root), other) is :unchanged {
      answer
    } else {
      says(some(root), other)
    }
  }
}

spec fn absorbs_at<V: Owned>(
  both: Node<V>?,
  upper: Node<V>?,
  under: Node<V>?,
  root: Node<V>,
  path: [Text],
) -> Bool {
  identical(says(both, path), through(says(upper, path), under, root, path))
}

// Whether one node says all that `upper` and the layer under it say together.
spec fn absorbs<V: Owned>(both: Node<V>?, upper: Node<V>?, under: Node<V>?, root: Node<V>) -> Bool {
  every path: List<Text> { absorbs_at(both, upper, under, root, path) }
}

spec fn reads_as_base<V: Owned>(
  spot: Spot<V>,
  base: tree.Base,
  under: Node<V>?,
  root: Node<V>,
  path: [Text],
) -> Bool {
  identical(
    meaning.or_from(says(spot.node, path), spot.beneath, path),
    through(meaning.or_from<V>(:unchanged, base, path), under, root, path),
  )
}

// Whether a spot is the place in the next layer down that a base refers to.
spec fn is_spot_for<V: Owned>(
  spot: Spot<V>,
  base: tree.Base,
  under: Node<V>?,
  root: Node<V>,
) -> Bool {
  every path: List<Text> { reads_as_base(spot, base, under, root, path) }
}

proof fn absorb_branch<V: Owned>(
  both: Branch<V>,
  upper: Branch<V>,
  spot: Spot<V>,
  under: Node<V>?,
  root: Node<V>,
  path: [Text],
) {
  require reads_as_base(spot, upper.base, under, root, path), both.base == spot.base()
  require if path.size > 0 {
    absorbs_at(
      both.children.get(path[0]),
      upper.children.get(path[0]),
      spot.child(path[0]),
      root,
      path[1..],
    )
  }

  claim absorbs_at(some(:branch(both)), some(:branch(upper)), under, root, path)
}
