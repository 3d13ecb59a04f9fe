// Reads a stack of layers as one tree.

import ./meaning {
  AnyPath, Sight, only_branches_hold, seen, seen_at, seen_over, sight_of, source_of, split_path,
}
import ./tree { Base, Node }

// The value or branch that a path shows, with the position of the layer that holds it and its path
// in that layer.
pub data Found<V: Owned> { node: read Node<V>, layer: Int, path: List<Text> }

// Looks up a path in `top`, and then in the layers under it.
pub fn find<V: Owned>(top: Node<V>, lower: [Frozen<Node<V>>], take path: List<Text>) -> Found<V>? {
  from top, lower
  claim identical(sight_of(result?.node), seen_over(top, lower, old path))
  claim result?.node is not some(:whiteout)

  proof split_path(some(top), path, [])
  spot = top.locate(path)
  node = spot.node else return find_in(lower, try spot.beneath.source(path))
  if node is :whiteout { none } else { Found { node, layer: lower.size, path } }
}

// Looks up a path in some layers, from the last to the first.
pub fn find_in<V: Owned>(layers: [Frozen<Node<V>>], take path: List<Text>) -> Found<V>? {
  from layers
  claim identical(sight_of(result?.node), seen(layers, old path))
  claim result?.node is not some(:whiteout)

  for layer, root in reverse layers {
    invariant identical(seen(layers[..layer], path), seen(layers, old path))

    proof split_path(some(root.value), path, [])
    spot = root.value.locate(path)
    if spot.node is some(node) {
      return if node is :whiteout { none } else { Found { node, layer, path } }
    }

    path = try spot.beneath.source(path)
  }

  none
}

pub fn has_branch<V: Owned>(layers: [Frozen<Node<V>>], path: [Text]) -> Bool {
  find_in(layers, path) is some(found) and found.node is :branch(_)
}

// Returns what's directly in the branch at a path, in order of name.
pub fn children<V: Owned>(
  top: Node<V>,
  lower: [Frozen<Node<V>>],
  take path: List<Text>,
) -> List<(Str, read Node<V>)> {
  from top, lower
  spec parent = old path
  claim every entry in result {
    entry.1 is not :whiteout
      and identical(sight_of(some(entry.1)), seen_over(top, lower, parent + [entry.0]))
  }

  claim every name: Text {
    seen_over(top, lower, parent + [name]) is :absent or result.any(entry => entry.0 == name)
  }

  claim every i in 1..result.size { result[i - 1].0 < result[i].0 }

  var nodes = Map<Str, read Node<V>>()
  var source = gather(edit nodes, top, lower, path)
  for layer, root in reverse lower {
    invariant every name: Text {
      identical(
        gathered(nodes, lower[..layer], source, name),
        seen_over(top, lower, parent + [name]),
      )
    }

    source = gather(edit nodes, root.value, lower[..layer], source else break)
  }

  prove every name: Text {
    identical(sight_of(nodes.get(name)), seen_over(top, lower, parent + [name]))
  }

  nodes.retain((_, node) => node is not :whiteout)
  prove every name: Text {
    identical(sight_of(nodes.get(name)), seen_over(top, lower, parent + [name]))
  }

  spec nodes_kept = nodes
  var entries = nodes.into_list()
  prove every entry in entries { identical(nodes_kept.get(entry.0), some(entry.1)) }
  prove every name, _ in nodes_kept { entries.any(entry => entry.0 == name) }
  prove every i in 0..entries.size {
    every j in 0..i { entries[i].0 != entries[j].0 }
  }

  entries.sort_by(((name, _)) => name)
  entries
}

// Adds the children that one layer has at a path, unless a higher layer had their names. Returns
// the path to go on with in the layers below. Only the claim needs those layers.
fn gather<V: Owned>(
  edit nodes: Map<Str, read Node<V>>,
  root: Node<V>,
  below: [Frozen<Node<V>>],
  take path: List<Text>,
) -> List<Text>? {
  from root

  claim every name: Text {
    identical(
      gathered(nodes, below, result, name),
      if (old nodes).has(name) {
        sight_of((old nodes).get(name))
      } else {
        seen_over(root, below, old path + [name])
      },
    )
  } by {
    split_path(some(root), old path, [name])
  }

  spot = root.locate(path)
  if spot.node is some(:branch(branch)) {
    for name, child in branch.children {
      if not nodes.has(name) { nodes[name] = child }
    }
  }

  prove every name: Text {
    identical(
      nodes.get(name),
      if (old nodes).has(name) { (old nodes).get(name) } else { spot.child(name) },
    )
  }

  spot.base().source(path)
}

// What a name shows, given the nodes that have been gathered and the layers that are left.
spec fn gathered<V: Owned>(
  nodes: Map<Str, read Node<V>>,
  layers: [Frozen<Node<V>>],
  source: [Text]?,
  name: Text,
) -> Sight<V> {
  if nodes.has(name) { sight_of(nodes.get(name)) } else { seen_at(layers, source, [name]) }
}

// Returns the simplest base that shows what `source` does in some layers, for a branch at a place
// where `beneath` would otherwise show. Both are paths in those layers, or none for nothing.
pub fn base_for<V: Owned>(
  layers: [Frozen<Node<V>>],
  source: List<Text>?,
  beneath: List<Text>?,
) -> Base {
  claim every rest: AnyPath {
    rest.names.size == 0
      or identical(
        seen_at(layers, source_of(result, beneath), rest.names),
        seen_at(layers, source, rest.names),
      )
  } by {
    if source is some(path) { only_branches_hold(layers, path, rest.names) }
  }

  if source is some(path) and has_branch(layers, path) {
    return if source == beneath { :merged } else { :moved(path) }
  }

  if beneath is some(path) and has_branch(layers, path) { :sealed } else { :merged }
}
