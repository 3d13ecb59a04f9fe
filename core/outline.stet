// What some layers show, as one plain tree that borrows their names and values.

import ./path_ids { PathId, PathIds }
import ./places { Place }
import ./tree { Base, Node }

pub type Outline<V: Owned> = value(read V) | branch(Fork<V>)

pub data Fork<V: Owned> { id: PathId, children: Map<Str, Outline<V>> }

// The root is a branch even if there are no layers.
pub fn of<V: Owned>(layers: [Frozen<Node<V>>], edit ids: PathIds) -> Outline<V> {
  from layers

  :branch(fork_of(places.among(layers, []), path_ids.root, edit ids))
}

// allow(may-not-terminate): each call goes one level down the tree.
fn fork_of<V: Owned>(take place: Place<V>, id: PathId, edit ids: PathIds) -> Fork<V> {
  from place

  var children = Map<Str, Outline<V>>()
  for name, inner in take place.open().0 {
    if inner.node() is some(:branch(_)) {
      children[name] = :branch(fork_of(inner, ids.child(id, name), edit ids))
    } else if inner.into_value() is some(value) {
      children[name] = :value(value)
    }
  }

  Fork { id, children }
}

pub fn child<V: Owned>(parent: read Outline<V>?, name: Str) -> read Outline<V>? {
  from parent

  some(:branch(fork)) = parent else return none
  fork.children.get(name)
}

pub fn Outline.at(self, path: [Text]) -> read Outline<V>? {
  from self

  var found: read Outline<V>? = self
  for name in path { found = child(found, name) }
  found
}

// Returns what shows through a branch that has this base, and has `below` at its own place.
pub fn Outline.through(self, base: Base, below: read Outline<V>?) -> read Outline<V>? {
  from self, below

  match base {
    :merged => below
    :sealed => none
    :moved(source) => @at(source)
  }
}

// Returns the branch that a base leads to, if it's a pointer and there is one.
pub fn Outline.target_of(self, base: Base) -> read Fork<V>? {
  from self

  if @through(base, none) is some(:branch(fork)) { fork } else { none }
}
