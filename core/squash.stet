// Turns adjacent layers into one that shows the same.

part proofs/squash

import ./meaning {
  AnyPath, Answer, Sight, says, seen, seen_at, seen_over, shown, source_of, split_path,
  only_branches_hold,
}
import ./tree { Branch, Node, Spot }
import ./view

// Returns one layer to stand for `upper` and the `middle` layers under it, on top of `lower`.
pub fn squash<V: Owned + Copy>(
  take upper: Node<V>,
  middle: [Frozen<Node<V>>],
  lower: [Frozen<Node<V>>],
) -> Node<V> {
  claim every path: AnyPath {
    identical(
      seen_over(result, lower, path.names),
      seen_over(old upper, lower + middle, path.names),
    )
  }

  claim result is :whiteout or meaning.has_no_idle_whiteout(result, lower)

  for at, layer in reverse middle {
    invariant every path: AnyPath {
      identical(
        seen_over(upper, lower + middle[..at], path.names),
        seen_over(old upper, lower + middle, path.names),
      )
    }

    spec before = upper
    absorb(edit upper, layer.value, layer.value)
    prove every path: AnyPath {
      identical(
        seen_over(upper, lower + middle[..at], path.names),
        seen_over(before, lower + middle[..at + 1], path.names),
      )
    } by {
      absorbed_layer(upper, before, lower + middle[..at + 1], path.names)
    }
  }

  var root_path: List<Text>? = some([])
  trim(edit upper, edit root_path, lower)

  upper
}

// Copies into a node all that it gets from the next layer down, so that it can do without that
// layer. `root` is that layer's root, and `under` is its node at the place that this one covers.
// allow(may-not-terminate): each call goes one level down the tree.
fn absorb<V: Owned + Copy>(edit node: Node<V>, under: read Node<V>?, root: Node<V>) {
  claim absorbs(some(node), some(old node), under, root)

  spec original = node
  :branch(branch) = edit node else return
  spot: Spot<V> = match branch.base {
    :merged => Spot { node: under, beneath: :merged }
    :sealed => Spot { node: none, beneath: :sealed }
    :moved(source) => follow_pointer(root, source)
  }

  prove is_spot_for(spot, branch.base, under, root) by {
    if branch.base is :moved(source) {
      prove every rest: AnyPath { reads_as_base(spot, branch.base, under, root, rest.names) } by {
        split_path(some(root), source, rest.names)
      }
    }
  }

  branch.base = spot.base()
  absorb_children(edit branch.children, spot, root)
  prove every path: AnyPath {
    absorbs_at(some(node), some(original), under, root, path.names)
  }
}

fn absorb_children<V: Owned + Copy>(
  edit children: Map<Text, Node<V>>,
  spot: Spot<V>,
  root: Node<V>,
) {
  claim every name: Text {
    absorbs(children.get(name), (old children).get(name), spot.child(name), root)
  }

  for at in 0..children.size {
    invariant every i in at..children.size {
      identical(children.value_at(i), (old children).value_at(i))
    }

    invariant every i in 0..at {
      absorbs(
        some(children.value_at(i)),
        some((old children).value_at(i)),
        spot.child(children.key_at(i)),
        root,
      )
    }

    under = spot.child(children.key_at(at))
    absorb(edit children.value_at(at), under, root)
  }

  prove every name: Text { children.has(name) == (old children).has(name) }
  prove every name, child in children {
    absorbs(some(child), (old children).get(name), spot.child(name), root)
  }

  if spot.node is some(:branch(inherited)) { add_missing(edit children, inherited.children) }
}

fn add_missing<V: Owned + Copy>(edit children: Map<Text, Node<V>>, others: Map<Text, Node<V>>) {
  claim every name: Text {
    identical(
      children.get(name),
      if (old children).has(name) { (old children).get(name) } else { others.get(name) },
    )
  }

  for name, child in others {
    if not children.has(name) { children[name] = child }
  }
}

// Returns the spot at `source`, as a branch that's somewhere else sees it.
fn follow_pointer<V: Owned>(root: Node<V>, source: [Text]) -> Spot<V> {
  from root

  var spot = root.locate(source)
  if spot.beneath is :merged { spot.beneath = :moved(source) }
  spot
}

// Drops the whiteouts, seals and pointers that make no difference over `lower`. `beneath` is the
// path in those layers that the node covers, if it covers any. It's extended and restored on the
// way through, since a copy for each level would take gigabytes in a deep tree.
// allow(may-not-terminate): each call goes one level down the tree.
fn trim<V: Owned>(edit node: Node<V>, edit beneath: List<Text>?, lower: [Frozen<Node<V>>]) {
  claim beneath == old beneath
  claim shows_same(some(node), some(old node), beneath, lower)
  claim old node is :whiteout or is_trimmed(some(node), beneath, lower)

  spec original = node
  :branch(branch) = edit node else return
  spec before = branch
  if branch.base is :merged {
    trim_children(edit branch.children, edit beneath, lower)
  } else {
    var source: List<Text>? = if branch.base is :moved(path) { path } else { none }
    branch.base = view.base_for(lower, source, beneath)
    trim_children(edit branch.children, edit source, lower)
  }

  prove every path: AnyPath {
    identical(
      shown(some(node), beneath, lower, path.names),
      shown(some(original), beneath, lower, path.names),
    )
  } by {
    trimmed_branch(branch, before, beneath, lower, path.names)
  }

  prove every path: AnyPath { is_trimmed_at(some(node), beneath, lower, path.names) } by {
    trimmed_children(branch, source_of(before.base, beneath), beneath, lower, path.names)
  }
}

fn trim_children<V: Owned>(
  edit children: Map<Text, Node<V>>,
  edit source: List<Text>?,
  lower: [Frozen<Node<V>>],
) {
  claim source == old source
  claim every name: Text {
    shows_same(children.get(name), (old children).get(name), extended(source, name), lower)
  }

  claim every name: Text {
    is_trimmed(children.get(name), extended(source, name), lower)
  }

  drop_idle_whiteouts(edit children, source, lower)
  spec kept = children
  for at in 0..children.size {
    invariant source == old source and children.size == kept.size
    invariant every i in 0..children.size { children.key_at(i) == kept.key_at(i) }

    // The children that are done show what they did, and have no idle whiteouts.
    invariant every i in 0..at {
      shows_same(
        some(children.value_at(i)),
        some(kept.value_at(i)),
        extended(source, kept.key_at(i)),
        lower,
      )
    }

    invariant every i in 0..at {
      is_trimmed(some(children.value_at(i)), extended(source, kept.key_at(i)), lower)
    }

    if children.value_at(at) is not :branch(_) { continue }
    if edit source is some(path) { path.push(children.key_at(at)) }
    prove source == extended(old source, kept.key_at(at))
    trim(edit children.value_at(at), edit source, lower)
    if edit source is some(path) { _ = path.pop() }
  }
}

fn drop_idle_whiteouts<V: Owned>(
  edit children: Map<Text, Node<V>>,
  source: List<Text>?,
  lower: [Frozen<Node<V>>],
) {
  claim every name: Text {
    shows_same(children.get(name), (old children).get(name), extended(source, name), lower)
  }

  claim every name: Text {
    children.get(name) is some(:branch(_))
      or is_trimmed(children.get(name), extended(source, name), lower)
  }

  children.retain((name, child) => child is not :whiteout or has_child(lower, source, name))

  prove every name: Text {
    shows_same(children.get(name), (old children).get(name), extended(source, name), lower)
  } by {
    idle_whiteout(extended(source, name), lower)
  }
}

fn has_child<V: Owned>(layers: [Frozen<Node<V>>], parent: List<Text>?, name: Text) -> Bool {
  claim result == (seen_at(layers, extended(parent, name), []) is not :absent)

  parent is some(path) and view.find_in(layers, path + [name]) is not none
}
