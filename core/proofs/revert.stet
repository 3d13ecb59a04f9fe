part of strata

proof fn erased_shows_inherited<V: Owned>(after: Stack<V>, before: Stack<V>, path: [Text]) {
  require identical(after.lower, before.lower), after.stored(path) is none
  require identical(
    meaning.beneath_at(some(after.top), path),
    meaning.beneath_at(some(before.top), path),
  )

  claim after.shows_inherited(path, before)

  prove every rest: AnyPath { after.shows_inherited_at(path, before, rest.names) } by {
    meaning.split_path(some(after.top), path, rest.names)
  }
}

// Whether the writable layer has a partial whiteout in place of a whole one, and is otherwise as it
// was.
spec fn Stack.has_partial_whiteout(self, removed: [Text], rest: [Text], before: Stack<V>) -> Bool {
  before.stored(removed) is some(:whiteout)
    and @has_old_whiteouts_outside(removed, before)
    and @only_differs_at(removed, before)
    and identical(
      meaning.beneath_at(some(@top), removed),
      meaning.beneath_at(some(before.top), removed),
    )
    and @stored(removed) is some(node)
    and partial_whiteout.lets_through(node, rest)
    and every at: AnyPath {
      partial_whiteout.hides_at(node, rest, at.names, before.inherited(removed, at.names))
    }
}

proof fn entry_comes_back<V: Owned>(
  after: Stack<V>,
  before: Stack<V>,
  removed: [Text],
  rest: [Text],
) {
  require after.has_partial_whiteout(removed, rest, before)

  claim after.stored(removed + rest) is none
  claim every under: AnyPath {
    identical(
      after.sight(removed + rest + under.names),
      before.inherited(removed, rest + under.names),
    )
  } by {
    meaning.split_path(some(after.top), removed, rest + under.names)
    meaning.split_path(after.stored(removed), rest, under.names)
  }

  meaning.split_node(some(after.top), removed, rest)
}

proof fn others_stay_hidden<V: Owned>(
  after: Stack<V>,
  before: Stack<V>,
  removed: [Text],
  rest: [Text],
) {
  require after.has_partial_whiteout(removed, rest, before)

  claim after.only_differs_at(removed + rest, before)

  prove every at: AnyPath {
    if meaning.apart(at.names, removed + rest) {
      identical(after.sight(at.names), before.sight(at.names))
    }
  } by {
    if removed.is_prefix_of(at.names) {
      spec inner = AnyPath { names: at.names[removed.size..] }
      prove meaning.apart(inner.names, rest)
      meaning.split_path(some(after.top), removed, inner.names)
      meaning.split_path(some(before.top), removed, inner.names)
    }
  }
}

proof fn reverted_whiteouts<V: Owned>(
  after: Stack<V>,
  before: Stack<V>,
  removed: [Text],
  rest: [Text],
) {
  require after.has_partial_whiteout(removed, rest, before)

  claim after.adds_no_idle_whiteout(before)

  prove every at: AnyPath {
    if after.is_idle_whiteout(at.names) { before.is_idle_whiteout(at.names) }
  } by {
    if removed.is_prefix_of(at.names) {
      spec inner = AnyPath { names: at.names[removed.size..] }
      prove at.names == removed + inner.names
      meaning.split_node(some(after.top), removed, inner.names)
      meaning.split_beneath(some(after.top), removed, inner.names)
    }
  }
}

// A path that has a whiteout above it has no parent.
proof fn whiteouts_hide_parent<V: Owned>(stack: Stack<V>, path: [Text]) {
  require path.size > 0
  claim every depth in 0..path.size {
    if stack.stored(path[..depth]) is some(:whiteout) {
      stack.sight(path[..path.size - 1]) is :absent
    }
  } by {
    meaning.split_path(some(stack.top), path[..depth], path[depth..path.size - 1])
  }
}
