// Reads a stack of layers as one tree.

import ./meaning {
  AnyPath, only_branches_hold, seen, seen_at, seen_over, sight_of, source_of, split_path,
}
import ./tree { Base, Node }

// The value or branch that a path shows, with the position of the layer that holds it and its path
// in that layer.
pub data Found<V: Owned> { node: read Node<V>, layer: Int, path: List<Text> }

// Looks up a path in `top`, and then in the layers under it.
pub fn find<V: Owned>(top: Node<V>, lower: [Frozen<Node<V>>], take path: List<Text>) -> Found<V>? {
  from top, lower
  claim identical(sight_of(result?.node), seen_over(top, lower, old path))
  claim result?.node is not some(:whiteout)

  proof split_path(some(top), path, [])
  spot = top.locate(path)
  node = spot.node else return find_in(lower, try spot.beneath.source(path))
  if node is :whiteout { none } else { Found { node, layer: lower.size, path } }
}

// Looks up a path in some layers, from the last to the first.
pub fn find_in<V: Owned>(layers: [Frozen<Node<V>>], take path: List<Text>) -> Found<V>? {
  from layers
  claim identical(sight_of(result?.node), seen(layers, old path))
  claim result?.node is not some(:whiteout)

  for layer, root in reverse layers {
    invariant identical(seen(layers[..layer], path), seen(layers, old path))

    proof split_path(some(root.value), path, [])
    spot = root.value.locate(path)
    if spot.node is some(node) {
      return if node is :whiteout { none } else { Found { node, layer, path } }
    }

    path = try spot.beneath.source(path)
  }

  none
}

pub fn has_branch<V: Owned>(layers: [Frozen<Node<V>>], path: [Text]) -> Bool {
  find_in(layers, path) is some(found) and found.node is :branch(_)
}

// Returns the simplest base that shows what `source` does in some layers, for a branch at a place
// where `beneath` would otherwise show. Both are paths in those layers, or none for nothing.
pub fn base_for<V: Owned>(
  layers: [Frozen<Node<V>>],
  source: List<Text>?,
  beneath: List<Text>?,
) -> Base {
  claim every rest: AnyPath {
    rest.names.size == 0
      or identical(
        seen_at(layers, source_of(result, beneath), rest.names),
        seen_at(layers, source, rest.names),
      )
  } by {
    if source is some(path) { only_branches_hold(layers, path, rest.names) }
  }

  if source is some(path) and has_branch(layers, path) {
    return if source == beneath { :merged } else { :moved(path) }
  }

  if beneath is some(path) and has_branch(layers, path) { :sealed } else { :merged }
}
