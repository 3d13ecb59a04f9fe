// Builds what takes a whiteout's place when `revert` brings back one of the entries that it hid.

part proofs/partial_whiteout

import ./meaning { AnyName, AnyPath, Sight, apart, beneath_at, node_at, says }
import ./places { Place }
import ./tree { Branch, Node }

// Returns a branch that lets through the entry at a path under a place, and hides each entry that's
// beside it or beside a branch that leads to it. It has no node at the path itself.
// allow(may-not-terminate): each call takes one name off the path.
pub fn all_but<V: Owned>(take place: Place<V>, path: [Text]) -> Node<V> {
  require path.size > 0
  claim lets_through(result, path)
  claim every at: AnyPath {
    hides_at(result, path, at.names, (old place).shows(at.names))
  }

  var children = Map<Text, Node<V>>()
  entries = place.children()
  spec listed = entries
  for at, (name, inner) in take entries {
    invariant every other: AnyName {
      if children.get(other.text) is some(child) { hides_child(child, old place, path, other.text) }
    }

    invariant every i in 0..at { children.has(listed[i].0) or path == [listed[i].0] }

    if name != path[0] {
      children[name] = :whiteout
    } else if path.size > 1 {
      children[name] = all_but(inner, path[1..])
    }
  }

  branch = Branch { base: :merged, children }
  proof hiding_branch(branch, old place, path)
  :branch(branch)
}
