// Builds what takes a whiteout's place when one of the entries that it hid comes back.

import ./places { Place }
import ./tree { Branch, Node }

// Returns a branch that lets through the entry at a path under a place, and hides each entry that's
// beside it or beside a branch that leads to it. It has no node at the path itself.
// allow(may-not-terminate): each call takes one name off the path.
pub fn all_but<V: Owned>(take place: Place<V>, path: [Text]) -> Node<V> {
  require path.size > 0

  var children = Map<Text, Node<V>>()
  for (name, inner) in take place.children() {
    if name != path[0] {
      children[name] = :whiteout
    } else if path.size > 1 {
      children[name] = all_but(inner, path[1..])
    }
  }

  :branch(Branch { base: :merged, children })
}
