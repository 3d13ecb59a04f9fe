// Goes from a branch to what's in it, without searching the layers from their roots again.
// homes.stet merges layers by the same rule, and says why it can't use this.

part proofs/places

import ./meaning {
  AnyName, AnyPath, Answer, Sight, or_from, said, says, seen_over, sight_of, split_path,
}
import ./tree { Base, Branch, Node }

// The nodes that some layers have for one path, from the highest down. `beneath` is where the
// names that none of them has come from, in any layers under those.
pub type Place<V: Owned> { parts: List<Part<V>>, beneath: Base }

// `below` is the layers under the one that has the node, which is where its pointers lead.
pub data Part<V: Owned> { node: read Node<V>, below: [Frozen<Node<V>>] }

pub fn empty<V: Owned>(take beneath: Base) -> Place<V> { Place { parts: [], beneath } }

// Finds a path in `top`, and then in the layers under it.
pub fn at<V: Owned>(top: Node<V>, lower: [Frozen<Node<V>>], take path: List<Text>) -> Place<V> {
  from top, lower
  claim every rest: AnyPath {
    identical(result.shows(rest.names), seen_over(top, lower, old path + rest.names))
  }

  var parts = List<Part<V>>()
  source = add_part(edit parts, top, lower, path)
  add_layers(parts, lower, source)
}

// Finds a path in some layers, from the last to the first.
pub fn among<V: Owned>(take layers: [Frozen<Node<V>>], take path: List<Text>) -> Place<V> {
  from layers
  claim every rest: AnyPath {
    identical(result.says(rest.names), said(layers, old path + rest.names))
  }

  claim height(result.parts) <= layers.size

  add_layers([], layers, path)
}

// Completes a place with what some layers have at `source`, if that isn't none.
fn add_layers<V: Owned>(
  take parts: List<Part<V>>,
  take layers: [Frozen<Node<V>>],
  take source: List<Text>?,
) -> Place<V> {
  from parts, layers
  claim every rest: AnyPath {
    identical(result.says(rest.names), continued(old parts, layers, old source, rest.names))
  }

  claim height(result.parts) <= max(height(old parts), layers.size)

  for layer, root in reverse layers {
    invariant every rest: AnyPath {
      identical(
        continued(parts, layers[..layer], source, rest.names),
        continued(old parts, layers, old source, rest.names),
      )
    }

    source = add_part(edit parts, root.value, layers[..layer], source else break)
  }

  Place { parts, beneath: if source is some(path) { :moved(path) } else { :sealed } }
}

// Adds the node that one layer has at a path. Returns the path to go on with in the layers below,
// unless they can't add to this place.
fn add_part<V: Owned>(
  edit parts: List<Part<V>>,
  root: Node<V>,
  below: [Frozen<Node<V>>],
  take path: List<Text>,
) -> List<Text>? {
  from root, below
  claim height(parts) <= max(height(old parts), below.size + 1)
  claim every rest: AnyPath {
    spec whole = old path + rest.names
    identical(
      continued(parts, below, result, rest.names),
      or_else(
        decided(old parts, rest.names),
        or_else(onward(some(root), below, whole), said(below, whole)),
      ),
    )
  } by {
    split_path(some(root), old path, rest.names)
  }

  spot = root.locate(path)
  if spot.node is some(node) {
    parts.push(Part { node, below })
    if not node.is_ordinary() { return none }
  }

  spot.beneath.source(path)
}

// Returns the node that decides what's here, if any layer has one.
pub fn Place.node(self) -> read Node<V>? {
  from self
  claim identical(sight_of(result), @shows([]))

  proof decided_early(@parts, min(1, @parts.size), [])
  (try @parts.first()).node
}

// Returns the value that's here. It borrows from the layers, so it can outlast the place.
pub fn Place.into_value(take self) -> read V? {
  from self
  claim every rest: AnyPath {
    (old self).shows([]) is :branch
      or identical(
        (old self).shows(rest.names),
        if result is some(value) and rest.names.size == 0 { :value(value) } else { :absent },
      )
  } by {
    only_a_branch_holds(old self)
    decided_early(old @parts, min(1, (old @parts).size), [])
  }

  if (try @parts.first()).node is :value(value) { value } else { none }
}

// Takes out the highest part, and leaves the place that it covers.
pub fn Place.take_first(edit self) -> Part<V> {
  require @parts.size > 0
  claim every path: AnyPath {
    identical(
      or_else(onward(some(result.node), result.below, path.names), @says(path.names)),
      (old self).says(path.names),
    )
  } by {
    decided_by_first(old @parts, path.names)
  }

  @parts.remove(0)
}

// Returns what's directly in a branch, in order of name.
pub fn Place.children(take self) -> List<(Str, Place<V>)> {
  from self
  spec parent = old self
  claim every entry in result {
    entry.1.shows([]) is not :absent and entry.1.is_child(parent, entry.0)
  }

  claim every name: Text {
    parent.has_nothing_at(name) or result.any(entry => entry.0 == name)
  }

  claim every i in 1..result.size { result[i - 1].0 < result[i].0 }

  var (places, _) = @open()
  prove every name: Text {
    if places.get(name) is some(place) {
      place.is_child(parent, name)
    } else {
      parent.has_nothing_at(name)
    }
  }

  spec opened = places
  places.retain((_, place) => place.node() is some(:value(_) | :branch(_)))
  prove every name: Text {
    if places.get(name) is some(place) {
      place.shows([]) is not :absent and place.is_child(parent, name)
    } else {
      parent.has_nothing_at(name)
    }
  } by {
    if opened.get(name) is some(place) { only_a_branch_holds(place) }
  }

  spec kept = places
  var entries = places.into_list()
  prove every entry in entries { identical(kept.get(entry.0), some(entry.1)) }
  prove every name, _ in kept { entries.any(entry => entry.0 == name) }
  prove every i in 0..entries.size {
    every j in 0..i { entries[i].0 != entries[j].0 }
  }

  entries.sort_by(((name, _)) => name)
  entries
}

// Returns the place of each name that these layers have in a branch, even as a whiteout, and the
// base that the branch's other names come from.
pub fn Place.open(take self) -> (Map<Str, Place<V>>, Base) {
  from self
  claim (old self).opens_to(result.0, result.1)

  var places = Map<Str, Place<V>>()
  var left = self
  while not left.parts.is_empty() {
    decreases height(left.parts)
    invariant are_merged(places)
    invariant every name: AnyName {
      every rest: AnyPath {
        identical(
          gathered(places, left, name.text, rest.names),
          (old self).says([name.text] + rest.names),
        )
      }
    }

    left = left.gather(edit places)
  }

  (places, left.beneath)
}

// Adds this place's children under those of higher layers. Returns the place that has the rest of
// them, which is empty unless this one ends in a pointer.
fn Place.gather(take self, edit places: Map<Str, Place<V>>) -> Place<V> {
  from self
  claim result.parts.size == 0 or height(result.parts) < height(old @parts)
  claim are_merged(places) or not are_merged(old places)
  claim every name: AnyName {
    every rest: AnyPath {
      identical(
        gathered(places, result, name.text, rest.names),
        gathered(old places, old self, name.text, rest.names),
      )
    }
  }

  for index, part in @parts {
    invariant are_merged(places) or not are_merged(old places)
    invariant every name: AnyName {
      every rest: AnyPath {
        identical(
          decided(parts_of(places, name.text), rest.names),
          or_else(
            decided(parts_of(old places, name.text), rest.names),
            decided(@parts[..index], [name.text] + rest.names),
          ),
        )
      }
    }

    prove every name: AnyName {
      every rest: AnyPath {
        is_decided_early(@parts, index + 1, [name.text] + rest.names)
      }
    } by {
      decided_early(@parts, index + 1, [name.text] + rest.names)
    }

    :branch(branch) = part.node else return empty(:sealed)
    add_children(edit places, branch, part.below)
    match branch.base {
      :merged => {}
      :sealed => return empty(:sealed)
      :moved(source) => return among(part.below, source)
    }
  }

  empty(take @beneath)
}

fn add_children<V: Owned>(
  edit places: Map<Str, Place<V>>,
  take branch: read Branch<V>,
  take below: [Frozen<Node<V>>],
) {
  claim are_merged(places) or not are_merged(old places)
  claim every name: Text {
    identical(
      parts_of(places, name),
      if branch.children.get(name) is some(node) {
        parts_of(old places, name) + [Part { node, below }]
      } else {
        parts_of(old places, name)
      },
    )
  }

  for name, node in branch.children {
    places.get_or_insert(name, empty(:merged)).parts.push(Part { node, below })
  }
}
