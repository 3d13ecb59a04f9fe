// Turns adjacent layers into one that shows the same.

part proofs/squash

import ./meaning {
  AnyName, AnyPath, Answer, Sight, says, seen, seen_at, seen_over, shown, source_of, split_path,
  only_branches_hold,
}
import ./places { Place }
import ./tree { Base, Branch, Node }
import ./view

// Returns one layer to stand for `upper` and the `middle` layers under it, on top of `lower`.
pub fn squash<V: Owned + Copy>(
  take upper: Node<V>,
  middle: [Frozen<Node<V>>],
  lower: [Frozen<Node<V>>],
) -> Node<V> {
  claim every path: AnyPath {
    identical(
      seen_over(result, lower, path.names),
      seen_over(old upper, lower + middle, path.names),
    )
  }

  claim result is :whiteout or meaning.has_no_idle_whiteout(result, lower)

  absorb(edit upper, places.among(middle, []), middle)
  prove every path: AnyPath {
    identical(seen_over(upper, lower, path.names), seen_over(old upper, lower + middle, path.names))
  } by {
    meaning.said_over(middle, lower, path.names)
  }

  var root_path: List<Text>? = some([])
  trim(edit upper, edit root_path, lower)

  upper
}

// Copies into a node all that it gets from some layers, so that it can do without them. `under` is
// the place in those layers that it covers.
fn absorb<V: Owned + Copy>(edit node: Node<V>, take under: Place<V>, layers: [Frozen<Node<V>>]) {
  claim absorbs(some(node), some(old node), some(old under), layers)

  :branch(branch) = edit node else return
  spec before = branch
  inherited = inherit(edit branch.base, under, layers)
  spec opened = inherited
  absorb_children(edit branch.children, inherited, layers)
  proof absorbed_branch(branch, before, opened, old under, layers)
}

// Returns the children that a branch gets from some layers, and points its base past those layers.
fn inherit<V: Owned>(
  edit base: Base,
  take under: Place<V>,
  take layers: [Frozen<Node<V>>],
) -> Map<Str, Place<V>> {
  from under, layers
  claim every name: AnyName {
    every rest: AnyPath {
      inherits_at(result, base, old base, old under, layers, name.text, rest.names)
    }
  }

  source: Place<V> = match base {
    :merged => under
    :sealed => places.empty(:sealed)
    :moved(path) => places.among(layers, path)
  }

  (children, beneath) = source.open()
  base = beneath
  children
}

// It's inline so that each level of the tree takes one stack frame, and a deep one still fits.
// allow(may-not-terminate): each call goes one level down the tree.
inline fn absorb_children<V: Owned + Copy>(
  edit children: Map<Text, Node<V>>,
  take inherited: Map<Str, Place<V>>,
  layers: [Frozen<Node<V>>],
) {
  claim every name: Text {
    absorbs(children.get(name), (old children).get(name), (old inherited).get(name), layers)
  }

  for name, edit child in children {
    // Just the names that are done have been taken out.
    invariant every other: Text {
      identical(
        inherited.get(other),
        if (old children).has(other) and not _rest.has(other) {
          none
        } else {
          (old inherited).get(other)
        },
      )
    }

    spec before = child
    absorb(edit child, inherited.swap_remove(name) else places.empty(:merged), layers)
    prove absorbs(some(child), some(before), (old inherited).get(name), layers)
  }

  prove every name: Text { children.has(name) == (old children).has(name) }

  add_merged(edit children, inherited)
}

fn add_merged<V: Owned + Copy>(edit children: Map<Text, Node<V>>, take others: Map<Str, Place<V>>) {
  claim every name: Text {
    if (old others).get(name) is some(place) {
      children.get(name) is some(node) and says_all(node, place)
    } else {
      identical(children.get(name), (old children).get(name))
    }
  }

  for name, place in take others { children[name] = merge(place) }
}

// Returns one node that says all that a place does.
fn merge<V: Owned + Copy>(take place: Place<V>) -> Node<V> {
  claim says_all(result, old place)

  first = place.take_first()
  var node = copy first.node
  absorb(edit node, place, first.below)
  node
}

// Drops the whiteouts, seals and pointers that make no difference over `lower`. `beneath` is the
// path in those layers that the node covers, if it covers any. It's extended and restored on the
// way through, since a copy for each level would take gigabytes in a deep tree.
// allow(may-not-terminate): each call goes one level down the tree.
fn trim<V: Owned>(edit node: Node<V>, edit beneath: List<Text>?, lower: [Frozen<Node<V>>]) {
  claim beneath == old beneath
  claim shows_same(some(node), some(old node), beneath, lower)
  claim old node is :whiteout or is_trimmed(some(node), beneath, lower)

  spec original = node
  :branch(branch) = edit node else return
  spec before = branch
  if branch.base is :merged {
    trim_children(edit branch.children, edit beneath, lower)
  } else {
    var source: List<Text>? = if branch.base is :moved(path) { path } else { none }
    branch.base = view.base_for(lower, source, beneath)
    trim_children(edit branch.children, edit source, lower)
  }

  prove every path: AnyPath {
    identical(
      shown(some(node), beneath, lower, path.names),
      shown(some(original), beneath, lower, path.names),
    )
  } by {
    trimmed_branch(branch, before, beneath, lower, path.names)
  }

  prove every path: AnyPath { is_trimmed_at(some(node), beneath, lower, path.names) } by {
    trimmed_children(branch, source_of(before.base, beneath), beneath, lower, path.names)
  }
}

fn trim_children<V: Owned>(
  edit children: Map<Text, Node<V>>,
  edit source: List<Text>?,
  lower: [Frozen<Node<V>>],
) {
  claim source == old source
  claim every name: Text {
    shows_same(children.get(name), (old children).get(name), extended(source, name), lower)
  }

  claim every name: Text {
    is_trimmed(children.get(name), extended(source, name), lower)
  }

  drop_idle_whiteouts(edit children, source, lower)
  spec kept = children
  for at in 0..children.size {
    invariant source == old source and children.size == kept.size
    invariant every i in 0..children.size { children.key_at(i) == kept.key_at(i) }

    // The children that are done show what they did, and have no idle whiteouts.
    invariant every i in 0..at {
      shows_same(
        some(children.value_at(i)),
        some(kept.value_at(i)),
        extended(source, kept.key_at(i)),
        lower,
      )
    }

    invariant every i in 0..at {
      is_trimmed(some(children.value_at(i)), extended(source, kept.key_at(i)), lower)
    }

    if children.value_at(at) is not :branch(_) { continue }
    if edit source is some(path) { path.push(children.key_at(at)) }
    prove source == extended(old source, kept.key_at(at))
    trim(edit children.value_at(at), edit source, lower)
    if edit source is some(path) { _ = path.pop() }
  }
}

fn drop_idle_whiteouts<V: Owned>(
  edit children: Map<Text, Node<V>>,
  source: List<Text>?,
  lower: [Frozen<Node<V>>],
) {
  claim every name: Text {
    shows_same(children.get(name), (old children).get(name), extended(source, name), lower)
  }

  claim every name: Text {
    children.get(name) is some(:branch(_))
      or is_trimmed(children.get(name), extended(source, name), lower)
  }

  children.retain((name, child) => child is not :whiteout or has_child(lower, source, name))

  prove every name: Text {
    shows_same(children.get(name), (old children).get(name), extended(source, name), lower)
  } by {
    idle_whiteout(extended(source, name), lower)
  }
}

fn has_child<V: Owned>(layers: [Frozen<Node<V>>], parent: List<Text>?, name: Text) -> Bool {
  claim result == (seen_at(layers, extended(parent, name), []) is not :absent)

  parent is some(path) and view.find_in(layers, path + [name]) is not none
}
