part of squash

// Whether one node says all that `upper` and the place under it say together.
spec fn absorbs<V: Owned>(
  both: Node<V>?,
  upper: Node<V>?,
  under: Place<V>?,
  layers: [Frozen<Node<V>>],
) -> Bool {
  every path: AnyPath { absorbs_at(both, upper, under, layers, path.names) }
}

spec fn absorbs_at<V: Owned>(
  both: Node<V>?,
  upper: Node<V>?,
  under: Place<V>?,
  layers: [Frozen<Node<V>>],
  path: [Text],
) -> Bool {
  identical(
    says(both, path),
    places.or_else(places.onward(upper, layers, path), places.says_if_any(under, path)),
  )
}

spec fn says_all<V: Owned>(node: Node<V>, place: Place<V>) -> Bool {
  every path: AnyPath {
    identical(says(some(node), path.names), place.says(path.names))
  }
}

// Whether some children and a new base say what a branch got from its old base.
spec fn inherits_at<V: Owned>(
  children: Map<Str, Place<V>>,
  base: Base,
  old_base: Base,
  under: Place<V>,
  layers: [Frozen<Node<V>>],
  name: Text,
  rest: [Text],
) -> Bool {
  path = [name] + rest
  identical(
    meaning.or_from(places.says_if_any(children.get(name), rest), base, path),
    match old_base {
      :merged => under.says(path)
      :sealed => :settled(:absent)
      :moved(source) => meaning.said(layers, source + path)
    },
  )
}

proof fn absorbed_branch<V: Owned>(
  after: Branch<V>,
  before: Branch<V>,
  inherited: Map<Str, Place<V>>,
  under: Place<V>,
  layers: [Frozen<Node<V>>],
) {
  require every name: Text {
    absorbs(after.children.get(name), before.children.get(name), inherited.get(name), layers)
  }

  require every name: AnyName {
    every rest: AnyPath {
      inherits_at(inherited, after.base, before.base, under, layers, name.text, rest.names)
    }
  }

  claim absorbs(some(:branch(after)), some(:branch(before)), some(under), layers)

  prove every path: AnyPath {
    absorbs_at(some(:branch(after)), some(:branch(before)), some(under), layers, path.names)
  } by {
    if path.names.size > 0 {
      spec name = AnyName { text: path.names[0] }.text
      spec rest = AnyPath { names: path.names[1..] }
      prove inherits_at(inherited, after.base, before.base, under, layers, name, rest.names)
    }
  }
}

spec fn extended(start: [Text]?, name: Text) -> [Text]? {
  if start is some(path) { path + [name] } else { none }
}

spec fn shows_same<V: Owned>(
  a: Node<V>?,
  b: Node<V>?,
  beneath: [Text]?,
  lower: [Frozen<Node<V>>],
) -> Bool {
  every path: AnyPath {
    identical(shown(a, beneath, lower, path.names), shown(b, beneath, lower, path.names))
  }
}

proof fn idle_whiteout<V: Owned>(beneath: [Text]?, lower: [Frozen<Node<V>>]) {
  claim if seen_at(lower, beneath, []) is :absent {
    shows_same(none, some(:whiteout), beneath, lower)
  }

  if beneath is some(start) and seen(lower, start) is :absent {
    prove every path: AnyPath { seen(lower, start + path.names) is :absent } by {
      only_branches_hold(lower, start, path.names)
    }
  }
}

proof fn step_down<V: Owned>(
  branch: Branch<V>,
  beneath: [Text]?,
  lower: [Frozen<Node<V>>],
  path: [Text],
) {
  require path.size > 0

  claim identical(
    shown(some(:branch(branch)), beneath, lower, path),
    shown(
      branch.children.get(path[0]),
      extended(source_of(branch.base, beneath), path[0]),
      lower,
      path[1..],
    ),
  )
}

proof fn trimmed_branch<V: Owned>(
  after: Branch<V>,
  before: Branch<V>,
  beneath: [Text]?,
  lower: [Frozen<Node<V>>],
  path: [Text],
) {
  spec source = source_of(before.base, beneath)

  require path.size == 0
    or identical(seen_at(lower, source_of(after.base, beneath), path), seen_at(lower, source, path))
  require if path.size > 0 {
    shows_same(
      after.children.get(path[0]),
      before.children.get(path[0]),
      extended(source, path[0]),
      lower,
    )
  }

  claim identical(
    shown(some(:branch(after)), beneath, lower, path),
    shown(some(:branch(before)), beneath, lower, path),
  )

  if path.size > 0 { step_down(before, beneath, lower, path) }
}

// What would show at a path under a node that covers `beneath`, if there were no node at that path.
spec fn hidden<V: Owned>(
  node: Node<V>?,
  beneath: [Text]?,
  lower: [Frozen<Node<V>>],
  path: [Text],
) -> Sight<V> {
  match meaning.beneath_at(node, path) {
    :settled(_) => :absent
    :unchanged => seen_at(lower, beneath, path)
    :elsewhere(other) => seen(lower, other)
  }
}

spec fn is_trimmed_at<V: Owned>(
  node: Node<V>?,
  beneath: [Text]?,
  lower: [Frozen<Node<V>>],
  path: [Text],
) -> Bool {
  meaning.node_at(node, path) is not some(:whiteout)
    or hidden(node, beneath, lower, path) is not :absent
}

// Whether each whiteout at or under a node hides something.
spec fn is_trimmed<V: Owned>(node: Node<V>?, beneath: [Text]?, lower: [Frozen<Node<V>>]) -> Bool {
  every path: AnyPath { is_trimmed_at(node, beneath, lower, path.names) }
}

// A branch is trimmed if its children were trimmed over a source that shows what its base does.
proof fn trimmed_children<V: Owned>(
  branch: Branch<V>,
  source: [Text]?,
  beneath: [Text]?,
  lower: [Frozen<Node<V>>],
  path: [Text],
) {
  require if path.size > 0 {
    identical(seen_at(lower, source_of(branch.base, beneath), path), seen_at(lower, source, path))
      and is_trimmed(branch.children.get(path[0]), extended(source, path[0]), lower)
  }

  claim is_trimmed_at(some(:branch(branch)), beneath, lower, path)
}
