// What some layers show, as one plain tree that borrows their names and values.

part proofs/outline

import ./meaning { AnyName, AnyPath, Sight, seen }
import ./path_ids { PathId, PathIds }
import ./places { Place }
import ./tree { Base, Node }

pub type Outline<V: Owned> = value(read V) | branch(Fork<V>)

pub data Fork<V: Owned> { id: PathId, children: Map<Str, Outline<V>> }

// The root is a branch even if there are no layers.
pub fn of<V: Owned>(layers: [Frozen<Node<V>>], edit ids: PathIds) -> Outline<V> {
  from layers
  claim result.is_of(layers)

  place = places.among(layers, [])
  spec original = place
  root: Outline<V> = :branch(fork_of(place, path_ids.root, edit ids))
  proof outlines_branch(root, original)
  root
}

// allow(may-not-terminate): each call goes one level down the tree.
fn fork_of<V: Owned>(take place: Place<V>, id: PathId, edit ids: PathIds) -> Fork<V> {
  from place
  claim every name: AnyName {
    is_child(result.children.get(name.text), old place, name.text)
  }

  var children = Map<Str, Outline<V>>()
  entries = place.children()
  spec listed = entries
  for at, (name, inner) in take entries {
    invariant every other: AnyName {
      not children.has(other.text) or is_child(children.get(other.text), old place, other.text)
    }

    invariant every i in 0..at { children.has(listed[i].0) }

    spec original = inner
    entry: Outline<V> = if inner.node() is some(:branch(_)) {
      :branch(fork_of(inner, ids.child(id, name), edit ids))
    } else {
      :value(inner.into_value() else panic("a child is a branch or a value"))
    }

    prove every path: AnyPath {
      identical(shows(some(entry), path.names), original.shows(path.names))
    } by {
      if entry is :branch(_) { outlines_branch(entry, original) }
    }

    prove is_child(some(entry), old place, name)
    children[name] = entry
  }

  prove every name: AnyName {
    children.has(name.text) or (old place).has_nothing_at(name.text)
  }

  prove every name: AnyName {
    children.has(name.text) or is_child(none, old place, name.text)
  }

  Fork { id, children }
}

pub fn child<V: Owned>(parent: read Outline<V>?, name: Str) -> read Outline<V>? {
  from parent
  claim identical(result, child_of(parent, name))

  some(:branch(fork)) = parent else return none
  fork.children.get(name)
}

pub fn Outline.at(self, path: [Text]) -> read Outline<V>? {
  from self
  claim identical(result, entry_at(some(self), path))

  var found: read Outline<V>? = self
  for name in path { found = child(found, name) }

  found
}

// Returns what shows through a branch that has this base, and has `below` at its own place.
pub fn Outline.through(self, base: Base, below: read Outline<V>?) -> read Outline<V>? {
  from self, below
  claim identical(result, @inside(base, below))

  match base {
    :merged => below
    :sealed => none
    :moved(source) => @at(source)
  }
}

// Returns the branch that a base leads to, if it's a pointer and there is one.
pub fn Outline.target_of(self, base: Base) -> read Fork<V>? {
  from self

  if @through(base, none) is some(:branch(fork)) { fork } else { none }
}
