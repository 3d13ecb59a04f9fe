part of places

// What shows at a path under a place.
pub spec fn Place.shows(self, path: [Text]) -> Sight<V> { decided(@parts, path) else :absent }

// Whether a place shows, all the way down, what another has under a name.
pub spec fn Place.is_child(self, parent: Place<V>, name: Text) -> Bool {
  every rest: AnyPath {
    identical(@shows(rest.names), parent.shows([name] + rest.names))
  }
}

// What the first of these parts that doesn't leave a path to the next one says about it.
spec fn decided<V: Owned>(parts: [Part<V>], path: [Text]) -> Sight<V>? {
  decreases parts.size

  if parts.size == 0 { return none }
  if decided(parts[..parts.size - 1], path) is some(sight) { return sight }
  match says(some(parts[parts.size - 1].node), path) {
    :settled(sight) => sight
    :unchanged => none
    :elsewhere(other) => seen(parts[parts.size - 1].below, other)
  }
}

spec fn parts_of<V: Owned>(places: Map<Str, Place<V>>, name: Text) -> [Part<V>] {
  if places.get(name) is some(place) { place.parts } else { [] }
}

// What shows under a name, given the children that have been gathered and the place that's left.
spec fn gathered<V: Owned>(
  places: Map<Str, Place<V>>,
  left: Place<V>,
  name: Text,
  rest: [Text],
) -> Sight<V> {
  decided(parts_of(places, name), rest) else left.shows([name] + rest)
}

spec fn is_decided_early<V: Owned>(parts: [Part<V>], count: Size, path: [Text]) -> Bool {
  count > parts.size
    or decided(parts[..count], path) is none
    or identical(decided(parts, path), decided(parts[..count], path))
}

// Lower parts can't change what higher ones have decided.
proof fn decided_early<V: Owned>(parts: [Part<V>], count: Size, path: [Text]) {
  claim is_decided_early(parts, count, path)
  decreases parts.size

  if count < parts.size { decided_early(parts[..parts.size - 1], count, path) }
}
