// Reads a stack of layers as one tree.

import ./tree { Node }

// The value or branch that a path shows, and the position of the layer that holds it.
pub data Found<V: Owned> { node: read Node<V>, layer: Int }

// Looks up a path in `top`, and then in `lower` from last to first.
pub fn find<V: Owned>(top: Node<V>, lower: [Frozen<Node<V>>], path: [Text]) -> Found<V>? {
  from top, lower

  for layer in reverse 0..=lower.size {
    root = if layer == lower.size { top } else { lower[layer].value }
    spot = root.locate(path)
    if spot.node is some(node) {
      return if node is :whiteout { none } else { Found { node, layer } }
    }

    if spot.beneath is :sealed { return none }
  }

  none
}

// Returns what's directly in the branch at a path, in no particular order.
pub fn children<V: Owned>(
  top: Node<V>,
  lower: [Frozen<Node<V>>],
  path: [Text],
) -> Map<Str, read Node<V>> {
  from top, lower

  var nodes = Map<Str, read Node<V>>()
  for layer in reverse 0..=lower.size {
    root = if layer == lower.size { top } else { lower[layer].value }
    spot = root.locate(path)
    if spot.node is some(:branch(branch)) {
      for name, child in branch.children {
        if not nodes.has(name) { nodes[name] = child }
      }
    }

    if spot.base() is :sealed { break }
  }

  nodes.retain((_, node) => node is not :whiteout)
  nodes
}
