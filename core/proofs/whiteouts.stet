part of strata

// Whether each whiteout that isn't at or under a path was there before, over the same place.
spec fn Stack.has_old_whiteouts_outside(self, path: [Text], before: Stack<V>) -> Bool {
  identical(@lower, before.lower) and every at: AnyPath {
    path.is_prefix_of(at.names) or tree.has_no_new_whiteout(@top, before.top, at.names)
  }
}

proof fn wrote_leaf<V: Owned>(after: Stack<V>, before: Stack<V>, path: [Text]) {
  require after.has_old_whiteouts_outside(path, before), not after.is_idle_whiteout(path)
  require every name: Text { meaning.child_of(after.stored(path), name) is none }

  claim after.adds_no_idle_whiteout(before)

  prove every at: AnyPath {
    if after.is_idle_whiteout(at.names) { before.is_idle_whiteout(at.names) }
  } by {
    if path.is_prefix_of(at.names) {
      spec rest = at.names[path.size..]
      meaning.split_node(some(after.top), path, rest)
    }
  }
}

proof fn sealed_whiteouts<V: Owned>(after: Stack<V>, before: Stack<V>, path: [Text]) {
  require after.has_old_whiteouts_outside(path, before), after.is_sealed(path)
  require every name: Text {
    tree.is_cleared(
      meaning.child_of(after.stored(path), name),
      meaning.child_of(before.stored(path), name),
    )
  }

  claim after.adds_no_idle_whiteout(before)

  prove every at: AnyPath {
    if after.is_idle_whiteout(at.names) { before.is_idle_whiteout(at.names) }
  } by {
    if path.is_prefix_of(at.names) {
      spec rest = at.names[path.size..]
      meaning.split_node(some(after.top), path, rest)
      meaning.split_node(some(before.top), path, rest)
      meaning.split_beneath(some(after.top), path, rest)
      meaning.split_beneath(some(before.top), path, rest)
      if rest.size > 0 {
        spec inner = AnyPath { names: rest[1..] }
        prove tree.is_cleared_at(
          meaning.child_of(after.stored(path), rest[0]),
          meaning.child_of(before.stored(path), rest[0]),
          inner.names,
        )
      }
    }
  }
}

// `emptied` is the stack after the entry left its old path, and before it reached the new one.
proof fn moved_whiteouts<V: Owned>(
  after: Stack<V>,
  emptied: Stack<V>,
  before: Stack<V>,
  start: [Text],
  target: [Text],
) {
  require identical(after.lower, before.lower), emptied.adds_no_idle_whiteout(before)
  require after.has_old_whiteouts_outside(target, emptied)
  require after.stored(target) is some(node)
    and before.is_carried_by(start, node, meaning.covered(after.top, target))

  claim after.only_moves_idle_whiteouts(target, before, start)

  prove every at: AnyPath {
    if after.is_idle_whiteout(at.names) {
      before.is_idle_whiteout(moved_back(at.names, target, start))
    }
  } by {
    if target.is_prefix_of(at.names) {
      spec rest = AnyPath { names: at.names[target.size..] }
      prove at.names == target + rest.names
      meaning.split_node(some(after.top), target, rest.names)
      meaning.split_node(some(before.top), start, rest.names)
      meaning.split_beneath(some(after.top), target, rest.names)
      meaning.split_beneath(some(before.top), start, rest.names)
      if rest.names.size > 0 {
        prove identical(
          meaning.child_of(after.stored(target), rest.names[0]),
          meaning.child_of(before.stored(start), rest.names[0]),
        )
      }
    }
  }
}
