// Reads a stack of layers as one tree.

import ./tree { Node }

// The value or branch that a path shows, and the position of the layer that holds it.
pub data Found<V: Owned> { node: read Node<V>, layer: Int }

// Looks up a path in `top`, and then in `lower` from last to first.
pub fn find<V: Owned>(top: Node<V>, lower: [Frozen<Node<V>>], path: [Text]) -> Found<V>? {
  from top, lower

  for layer in reverse 0..=lower.size {
    root = if layer == lower.size { top } else { lower[layer].value }
    spot = root.locate(path)
    if spot.node is some(node) { return Found { node, layer } }
    if not spot.is_open { return none }
  }

  none
}
