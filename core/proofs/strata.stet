part of strata

// Two stacks that show the same, as they do before and after a squash, give a caller the same
// answers.
pub proof fn same_answers<V: Owned>(a: Stack<V>, b: Stack<V>, path: Str) {
  require a.shows_same_as(b)

  claim identical(a.get(path), b.get(path)) and a.kind(path) == b.kind(path)
  claim a.list(path) == b.list(path)

  spec asked = AnyPath { names: paths.parse(path) }
  if a.list(path) is some(first) and b.list(path) is some(second) {
    listed_in_both(a, b, asked.names, first, second)
    listed_in_both(b, a, asked.names, second, first)
    same_members_sorted(
      first.map(entry => entry.name),
      second.map(entry => entry.name),
      (x, y) => x < y,
    )
  }
}

proof fn listed_in_both<V: Owned>(
  a: Stack<V>,
  b: Stack<V>,
  path: [Text],
  first: [Entry],
  second: [Entry],
) {
  require a.shows_same_as(b), a.is_listing(path, first), b.is_listing(path, second)

  claim every entry in first {
    any other in second { other.name == entry.name }
  }

  prove every entry in first {
    any other in second { other.name == entry.name }
  } by {
    is_listed(b, path, second, entry)
  }
}

proof fn is_listed<V: Owned>(stack: Stack<V>, path: [Text], entries: [Entry], entry: Entry) {
  require stack.is_listing(path, entries), stack.sight(path + [entry.name]) is not :absent

  claim any other in entries { other.name == entry.name }

  prove stack.is_listed_if_seen(path, entries, entry.name)
}

proof fn leaves_hold_nothing<V: Owned>(stack: Stack<V>, path: [Text]) {
  claim stack.sight(path) is :branch or stack.has_nothing_under(path)

  if stack.sight(path) is not :branch {
    prove every rest: AnyPath {
      rest.names.size == 0 or stack.sight(path + rest.names) is :absent
    } by {
      meaning.only_branches_hold_over(stack.top, stack.lower, path, rest.names)
    }
  }
}

proof fn branches_lead_to<V: Owned>(stack: Stack<V>, path: [Text]) {
  claim stack.sight(path) is :absent or stack.has_branches_above(path)

  if stack.sight(path) is not :absent {
    prove every depth in 0..path.size { stack.sight(path[..depth]) is :branch } by {
      meaning.only_branches_hold_over(stack.top, stack.lower, path[..depth], path[depth..])
    }
  }
}

proof fn written_under_branches<V: Owned>(stack: Stack<V>, path: [Text]) {
  claim stack.stored(path) is none or stack.has_branches_above(path)

  if stack.stored(path) is not none {
    prove every depth in 0..path.size { stack.sight(path[..depth]) is :branch } by {
      meaning.split_node(some(stack.top), path[..depth], path[depth..])
      meaning.split_path(some(stack.top), path[..depth], [])
    }
  }
}

// Two stacks that both have a branch at a path agree at and above it.
proof fn same_above<V: Owned>(a: Stack<V>, b: Stack<V>, path: [Text]) {
  claim if a.sight(path) is :branch and b.sight(path) is :branch {
    every at: AnyPath {
      if at.names.is_prefix_of(path) { identical(a.sight(at.names), b.sight(at.names)) }
    }
  }

  branches_lead_to(a, path)
}

// A new branch shows nothing if it's sealed, or if nothing showed through where it was made.
proof fn starts_empty<V: Owned>(after: Stack<V>, before: Stack<V>, path: [Text]) {
  require identical(after.lower, before.lower), before.has_nothing_under(path)
  require identical(
    meaning.beneath_at(some(after.top), path),
    meaning.beneath_at(some(before.top), path),
  )
  require meaning.node_at(some(after.top), path) is some(:branch(branch))
    and branch.children.size == 0
    and (branch.base is :sealed
      or (branch.base is :merged and meaning.node_at(some(before.top), path) is none))

  claim after.sight(path) is :branch and after.has_nothing_under(path)

  prove every rest: AnyPath {
    rest.names.size == 0 or after.sight(path + rest.names) is :absent
  } by {
    meaning.split_path(some(after.top), path, rest.names)
    meaning.split_path(some(before.top), path, rest.names)
  }
}

proof fn was_sealed<V: Owned>(after: Stack<V>, before: Stack<V>, path: [Text]) {
  require identical(after.lower, before.lower)
  require after.is_sealed(path)
  require every name: Text {
    tree.is_cleared(
      meaning.child_of(after.stored(path), name),
      meaning.child_of(before.stored(path), name),
    )
  }

  claim after.shows_only_own(path, before)

  prove every rest: AnyPath {
    identical(
      after.sight(path + rest.names),
      meaning.held(before.stored(path), before.lower, rest.names),
    )
  } by {
    meaning.split_path(some(after.top), path, rest.names)
    if rest.names.size > 0 {
      spec inner = AnyPath { names: rest.names[1..] }
      prove tree.is_cleared_at(
        meaning.child_of(after.stored(path), rest.names[0]),
        meaning.child_of(before.stored(path), rest.names[0]),
        inner.names,
      )
    }
  }
}

proof fn sealing_only_hides<V: Owned>(
  after: Stack<V>,
  before: Stack<V>,
  path: [Text],
  rest: [Text],
) {
  require before.sight(path) is :branch
  require identical(after.sight(path + rest), meaning.held(before.stored(path), before.lower, rest))

  claim after.only_hides(path + rest, before)

  meaning.split_path(some(before.top), path, rest)
  meaning.split_node(some(before.top), path, rest)
  if rest.size > 0 {
    meaning.split_path(meaning.child_of(before.stored(path), rest[0]), rest[1..], [])
  }
}

// Whether a node shows what a path does, and has the same children as the writable layer has there.
spec fn Stack.is_shown_by(self, path: [Text], node: Node<V>) -> Bool {
  node is not :whiteout
    and identical(meaning.sight_of(some(node)), @sight(path))
    and every name: Text {
      identical(meaning.child_of(some(node), name), meaning.child_of(@stored(path), name))
    }
}

// The same, and it would inherit the same entries if it were put where it covers `beneath`.
spec fn Stack.is_carried_by(self, path: [Text], node: Node<V>, beneath: [Text]?) -> Bool {
  @is_shown_by(path, node)
    and if node is :branch(branch) {
      every rest: AnyPath {
        rest.names.size == 0
          or identical(
            meaning.seen_at(@lower, meaning.source_of(branch.base, beneath), rest.names),
            meaning.seen_at(@lower, @inherits_from(path), rest.names),
          )
      }
    }
}

proof fn was_moved<V: Owned>(after: Stack<V>, before: Stack<V>, start: [Text], target: [Text]) {
  require identical(after.lower, before.lower)
  require after.stored(target) is some(node)
    and before.is_carried_by(start, node, meaning.covered(after.top, target))

  claim after.shows_at(target, before, start) and after.stores_under(target, before, start)

  prove every rest: AnyPath {
    rest.names.size == 0
      or identical(after.stored(target + rest.names), before.stored(start + rest.names))
  } by {
    meaning.split_node(some(after.top), target, rest.names)
    meaning.split_node(some(before.top), start, rest.names)
  }

  prove every rest: AnyPath {
    identical(after.sight(target + rest.names), before.sight(start + rest.names))
  } by {
    meaning.split_path(some(after.top), target, rest.names)
    meaning.split_path(some(before.top), start, rest.names)
    meaning.split_path(some(before.top), start, [])
    meaning.only_branches_hold_over(before.top, before.lower, start, rest.names)
    if rest.names.size > 0 {
      prove identical(
        meaning.child_of(after.stored(target), rest.names[0]),
        meaning.child_of(before.stored(start), rest.names[0]),
      )
    }
  }
}

proof fn held_is_shown<V: Owned>(stack: Stack<V>, value: V) {
  require landing.holds(stack.top, value)

  claim stack.shows_own(value)

  spec at = AnyPath { names: landing.path_to(stack.top, value) }
  meaning.split_path(some(stack.top), at.names, [])
}
