part of outline

pub spec fn child_of<V: Owned>(parent: Outline<V>?, name: Text) -> Outline<V>? {
  if parent is some(:branch(fork)) { fork.children.get(name) } else { none }
}

pub spec fn entry_at<V: Owned>(start: Outline<V>?, path: [Text]) -> Outline<V>? {
  claim start is not none or result is none
  decreases path.size

  if path.size == 0 { start } else { entry_at(child_of(start, path[0]), path[1..]) }
}

pub spec fn shows<V: Owned>(start: Outline<V>?, path: [Text]) -> Sight<V> {
  match entry_at(start, path) {
    some(:value(value)) => :value(value)
    some(:branch(_)) => :branch
    none => :absent
  }
}

// Whether this is the outline of some layers.
pub spec fn Outline.is_of(self, layers: [Frozen<Node<V>>]) -> Bool {
  self is :branch(_) and every path: AnyPath {
    path.names.size == 0 or identical(shows(some(self), path.names), seen(layers, path.names))
  }
}

pub spec fn Outline.inside(self, base: Base, below: Outline<V>?) -> Outline<V>? {
  match base {
    :merged => below
    :sealed => none
    :moved(source) => entry_at(some(self), source)
  }
}

pub proof fn split_entry<V: Owned>(start: Outline<V>?, path: [Text], rest: [Text]) {
  claim identical(entry_at(start, path + rest), entry_at(entry_at(start, path), rest))
  decreases path.size

  if path.size > 0 { split_entry(child_of(start, path[0]), path[1..], rest) }
}

// Whether an entry shows, all the way down, what a place has under a name.
spec fn is_child<V: Owned>(entry: Outline<V>?, parent: Place<V>, name: Text) -> Bool {
  every rest: AnyPath {
    identical(shows(entry, rest.names), parent.shows([name] + rest.names))
  }
}

proof fn outlines_branch<V: Owned>(entry: Outline<V>, place: Place<V>) {
  require every name: AnyName { is_child(child_of(some(entry), name.text), place, name.text) }

  claim every path: AnyPath {
    path.names.size == 0 or identical(shows(some(entry), path.names), place.shows(path.names))
  }
}

// Whether two entries show the same, all the way down.
pub spec fn alike<V: Owned>(a: Outline<V>?, b: Outline<V>?) -> Bool {
  identical(shows(a, []), shows(b, []))
    and every path: AnyPath { identical(shows(a, path.names), shows(b, path.names)) }
}

pub proof fn alike_at<V: Owned>(a: Outline<V>?, b: Outline<V>?, path: [Text]) {
  claim if alike(a, b) { alike(entry_at(a, path), entry_at(b, path)) }

  if alike(a, b) {
    prove every rest: AnyPath {
      identical(shows(entry_at(a, path), rest.names), shows(entry_at(b, path), rest.names))
    } by {
      spec whole = AnyPath { names: path + rest.names }
      prove identical(shows(a, whole.names), shows(b, whole.names))
      split_entry(a, path, rest.names)
    }
  }
}

pub proof fn alike_children<V: Owned>(a: Outline<V>?, b: Outline<V>?, name: Text) {
  claim if alike(a, b) { alike(child_of(a, name), child_of(b, name)) }

  alike_at(a, b, [name])
}
