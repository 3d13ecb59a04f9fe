// Goes from a branch to what's in it, without searching the layers from their roots again.

part proofs/places

import ./meaning { AnyPath, Sight, says, seen, seen_at, seen_over, sight_of, split_path }
import ./tree { Branch, Node }

// The nodes that the layers have for one path, from the highest down.
pub type Place<V: Owned> { parts: List<Part<V>> }

// `below` is the layers under the one that has the node, which is where its pointers lead.
data Part<V: Owned> { node: read Node<V>, below: [Frozen<Node<V>>] }

// Finds a path in `top`, and then in the layers under it.
pub fn at<V: Owned>(top: Node<V>, lower: [Frozen<Node<V>>], take path: List<Text>) -> Place<V> {
  from top, lower
  spec start = old path
  claim every rest: AnyPath {
    identical(result.shows(rest.names), seen_over(top, lower, start + rest.names))
  }

  var parts = List<Part<V>>()
  var source = add_part(edit parts, top, lower, path)
  for layer, root in reverse lower {
    invariant every rest: AnyPath {
      identical(
        decided(parts, rest.names) else seen_at(lower[..layer], source, rest.names),
        seen_over(top, lower, start + rest.names),
      )
    }

    source = add_part(edit parts, root.value, lower[..layer], source else break)
  }

  Place { parts }
}

// Adds the node that one layer has at a path. Returns the path to go on with in the layers below,
// unless they can't add to this place.
fn add_part<V: Owned>(
  edit parts: List<Part<V>>,
  root: Node<V>,
  below: [Frozen<Node<V>>],
  take path: List<Text>,
) -> List<Text>? {
  from root, below
  claim every rest: AnyPath {
    identical(
      decided(parts, rest.names) else seen_at(below, result, rest.names),
      decided(old parts, rest.names) else seen_over(root, below, old path + rest.names),
    )
  } by {
    split_path(some(root), old path, rest.names)
  }

  spot = root.locate(path)
  if spot.node is some(node) {
    parts.push(Part { node, below })
    if not (node is :branch(branch) and branch.base is :merged) { return none }
  }

  spot.beneath.source(path)
}

// Returns the node that decides what's here, if any layer has one.
pub fn Place.node(self) -> read Node<V>? {
  from self
  claim identical(sight_of(result), @shows([]))

  proof decided_early(@parts, min(1, @parts.size), [])
  (try @parts.first()).node
}

// Returns what's directly in a branch, in order of name.
pub fn Place.children(take self) -> List<(Str, Place<V>)> {
  from self
  spec parent = old self
  claim every entry in result {
    entry.1.shows([]) is not :absent and entry.1.is_child(parent, entry.0)
  }

  claim every name: Text {
    parent.shows([name]) is :absent or result.any(entry => entry.0 == name)
  }

  claim every i in 1..result.size { result[i - 1].0 < result[i].0 }

  var places = Map<Str, Place<V>>()
  var left = self
  while not left.parts.is_empty() {
    invariant every name: Text {
      every rest: AnyPath {
        identical(gathered(places, left, name, rest.names), parent.shows([name] + rest.names))
      }
    }

    left = left.gather(edit places)
  }

  prove every name: Text {
    if places.get(name) is some(place) {
      place.is_child(parent, name)
    } else {
      parent.shows([name]) is :absent
    }
  }

  places.retain((_, place) => place.node() is some(:value(_) | :branch(_)))
  prove every name: Text {
    if places.get(name) is some(place) {
      place.shows([]) is not :absent and place.is_child(parent, name)
    } else {
      parent.shows([name]) is :absent
    }
  }

  spec kept = places
  var entries = places.into_list()
  prove every entry in entries { identical(kept.get(entry.0), some(entry.1)) }
  prove every name, _ in kept { entries.any(entry => entry.0 == name) }
  prove every i in 0..entries.size {
    every j in 0..i { entries[i].0 != entries[j].0 }
  }

  entries.sort_by(((name, _)) => name)
  entries
}

// Adds this place's children under those of higher layers. Returns the place that has the rest of
// them, which is empty unless this one ends in a pointer.
fn Place.gather(take self, edit places: Map<Str, Place<V>>) -> Place<V> {
  from self
  claim every name: Text {
    every rest: AnyPath {
      identical(
        gathered(places, result, name, rest.names),
        gathered(old places, old self, name, rest.names),
      )
    }
  }

  for index, part in @parts {
    invariant every name: Text {
      every rest: AnyPath {
        identical(
          decided(parts_of(places, name), rest.names),
          decided(parts_of(old places, name), rest.names)
            else decided(@parts[..index], [name] + rest.names),
        )
      }
    }

    prove every name: Text {
      every rest: AnyPath { is_decided_early(@parts, index + 1, [name] + rest.names) }
    } by {
      decided_early(@parts, index + 1, [name] + rest.names)
    }

    :branch(branch) = part.node else break
    add_children(edit places, branch, part.below)
    match branch.base {
      :merged => {}
      :sealed => break
      :moved(source) => return follow_pointer(part.below, source)
    }
  }

  Place { parts: [] }
}

fn follow_pointer<V: Owned>(take layers: [Frozen<Node<V>>], source: [Text]) -> Place<V> {
  from layers
  claim every rest: AnyPath {
    identical(result.shows(rest.names), seen(layers, source + rest.names))
  }

  root = layers.last() else return Place { parts: [] }
  at(root.value, layers[..layers.size - 1], source)
}

fn add_children<V: Owned>(
  edit places: Map<Str, Place<V>>,
  take branch: read Branch<V>,
  take below: [Frozen<Node<V>>],
) {
  claim every name: Text {
    identical(
      parts_of(places, name),
      if branch.children.get(name) is some(node) {
        parts_of(old places, name) + [Part { node, below }]
      } else {
        parts_of(old places, name)
      },
    )
  }

  for name, node in branch.children {
    places.get_or_insert(name, Place { parts: [] }).parts.push(Part { node, below })
  }
}
