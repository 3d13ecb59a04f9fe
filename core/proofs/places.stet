part of places

// What a place's layers say about a path under it.
pub spec fn Place.says(self, path: [Text]) -> Answer<V> {
  or_from(decided(@parts, path), @beneath, path)
}

// What shows there, if there are no other layers.
pub spec fn Place.shows(self, path: [Text]) -> Sight<V> {
  if @says(path) is :settled(sight) { sight } else { :absent }
}

// Whether a place shows, all the way down, what another has under a name.
pub spec fn Place.is_child(self, parent: Place<V>, name: Text) -> Bool {
  every rest: AnyPath {
    identical(@shows(rest.names), parent.shows([name] + rest.names))
  }
}

// Whether a place shows nothing at or under a name.
pub spec fn Place.has_nothing_at(self, name: Text) -> Bool {
  @shows([name]) is :absent and every rest: AnyPath { @shows([name] + rest.names) is :absent }
}

// Whether some children, and a base for the other names, say all that's under a place.
pub spec fn Place.opens_to(self, children: Map<Str, Place<V>>, base: Base) -> Bool {
  every name: AnyName {
    every rest: AnyPath {
      identical(
        or_from(says_if_any(children.get(name.text), rest.names), base, [name.text] + rest.names),
        @says([name.text] + rest.names),
      )
    }
  }
}

pub spec fn says_if_any<V: Owned>(place: Place<V>?, path: [Text]) -> Answer<V> {
  if place is some(found) { found.says(path) } else { :unchanged }
}

pub spec fn or_else<V: Owned>(answer: Answer<V>, next: Answer<V>) -> Answer<V> {
  if answer is :unchanged { next } else { answer }
}

// What a node says, once its pointers have been followed through the layers below it.
pub spec fn onward<V: Owned>(node: Node<V>?, below: [Frozen<Node<V>>], path: [Text]) -> Answer<V> {
  answer = says(node, path)
  if answer is :elsewhere(other) { said(below, other) } else { answer }
}

// What's said about a path by the first part that doesn't leave it unchanged.
spec fn decided<V: Owned>(parts: [Part<V>], path: [Text]) -> Answer<V> {
  decreases parts.size

  if parts.size == 0 { return :unchanged }
  last = parts[parts.size - 1]
  or_else(decided(parts[..parts.size - 1], path), onward(some(last.node), last.below, path))
}

// What's said about a path, given the parts that have been found and the layers that are left.
spec fn continued<V: Owned>(
  parts: [Part<V>],
  layers: [Frozen<Node<V>>],
  source: [Text]?,
  rest: [Text],
) -> Answer<V> {
  or_else(
    decided(parts, rest),
    if source is some(path) { said(layers, path + rest) } else { :settled(:absent) },
  )
}

// How many layers there are, up to the highest that has one of these parts.
spec fn height<V: Owned>(parts: [Part<V>]) -> Int {
  claim result >= 0 and every part in parts { part.below.size < result }
  claim result == 0 or any part in parts { part.below.size + 1 == result }
  decreases parts.size

  if parts.size == 0 { return 0 }
  max(height(parts[..parts.size - 1]), parts[parts.size - 1].below.size + 1)
}

spec fn parts_of<V: Owned>(places: Map<Str, Place<V>>, name: Text) -> [Part<V>] {
  if places.get(name) is some(place) { place.parts } else { [] }
}

spec fn are_merged<V: Owned>(places: Map<Str, Place<V>>) -> Bool {
  every _, place in places { place.beneath is :merged }
}

// What's said under a name, given the children that have been gathered and the place that's left.
spec fn gathered<V: Owned>(
  places: Map<Str, Place<V>>,
  left: Place<V>,
  name: Text,
  rest: [Text],
) -> Answer<V> {
  or_else(decided(parts_of(places, name), rest), left.says([name] + rest))
}

spec fn is_decided_early<V: Owned>(parts: [Part<V>], count: Size, path: [Text]) -> Bool {
  count > parts.size
    or decided(parts[..count], path) is :unchanged
    or identical(decided(parts, path), decided(parts[..count], path))
}

// Lower parts can't change what higher ones have decided.
proof fn decided_early<V: Owned>(parts: [Part<V>], count: Size, path: [Text]) {
  claim is_decided_early(parts, count, path)
  decreases parts.size

  if count < parts.size { decided_early(parts[..parts.size - 1], count, path) }
}

proof fn decided_by_first<V: Owned>(parts: [Part<V>], path: [Text]) {
  require parts.size > 0
  claim identical(
    decided(parts, path),
    or_else(onward(some(parts[0].node), parts[0].below, path), decided(parts[1..], path)),
  )
  decreases parts.size

  if parts.size > 1 { decided_by_first(parts[..parts.size - 1], path) }
}

proof fn only_a_branch_holds<V: Owned>(place: Place<V>) {
  claim every rest: AnyPath {
    rest.names.size == 0 or place.shows([]) is :branch or place.shows(rest.names) is :absent
  } by {
    decided_early(place.parts, min(1, place.parts.size), rest.names)
    decided_early(place.parts, min(1, place.parts.size), [])
  }
}
