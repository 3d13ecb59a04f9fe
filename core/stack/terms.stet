// The terms that strata.stet's claims are written in. None of this is compiled.

part of strata

spec fn Stack.sight(self, path: [Text]) -> Sight<V> { meaning.seen_over(@top, @lower, path) }

// The node that the writable layer has at a path.
spec fn Stack.stored(self, path: [Text]) -> Node<V>? { meaning.node_at(some(@top), path) }

// What would show at `rest` under a path, if the writable layer had no node at that path.
spec fn Stack.inherited(self, path: [Text], rest: [Text]) -> Sight<V> {
  meaning.seen_at(@lower, meaning.covered(@top, path), rest)
}

// Whether a path shows just what it inherited before, all the way down. The root itself is a branch
// whatever is below.
spec fn Stack.shows_inherited(self, path: [Text], before: Stack<V>) -> Bool {
  every rest: AnyPath { @shows_inherited_at(path, before, rest.names) }
}

spec fn Stack.shows_inherited_at(self, path: [Text], before: Stack<V>, rest: [Text]) -> Bool {
  path.size + rest.size == 0 or identical(@sight(path + rest), before.inherited(path, rest))
}

// Whether the writable layer has a whiteout at a path's first `depth` names, and an entry would
// show at the path without it.
spec fn Stack.whiteout_hides(self, path: [Text], depth: Int) -> Bool {
  0 <= depth < path.size
    and @stored(path[..depth]) is some(:whiteout)
    and @inherited(path[..depth], path[depth..]) is not :absent
}

spec fn Stack.is_only_hidden_by_whiteout(self, path: [Text]) -> Bool {
  any depth in 0..path.size { @whiteout_hides(path, depth) }
}

// If there was such a whiteout, whether the path shows just what it hid there, all the way down.
spec fn Stack.shows_what_whiteout_hid(self, path: [Text], before: Stack<V>) -> Bool {
  every depth in 0..path.size {
    if before.whiteout_hides(path, depth) {
      every rest: AnyPath {
        identical(
          @sight(path + rest.names),
          before.inherited(path[..depth], path[depth..] + rest.names),
        )
      }
    }
  }
}

spec fn Stack.kind_seen(self, path: [Text]) -> Kind? {
  match @sight(path) {
    :absent => none
    :value(_) => :value
    :branch => :branch
  }
}

// Whether these are just the names that a lookup finds in a branch, once each and in order.
spec fn Stack.is_listing(self, path: [Text], entries: [Entry]) -> Bool {
  (every entry in entries { @kind_seen(path + [entry.name]) == entry.kind })
    and (every name: Text { @is_listed_if_seen(path, entries, name) })
    and every i in 1..entries.size { entries[i - 1].name < entries[i].name }
}

spec fn Stack.is_listed_if_seen(self, path: [Text], entries: [Entry], name: Text) -> Bool {
  @sight(path + [name]) is :absent or any entry in entries { entry.name == name }
}

pub spec fn Stack.shows_same_as(self, other: Stack<V>) -> Bool {
  every path: AnyPath { identical(@sight(path.names), other.sight(path.names)) }
}

// Whether every path that's not at, above or under this one shows the same in both stacks.
spec fn Stack.only_differs_at(self, path: [Text], other: Stack<V>) -> Bool {
  every at: AnyPath {
    if meaning.apart(at.names, path) { identical(@sight(at.names), other.sight(at.names)) }
  }
}

// The same, and the branches above the path are as they were too.
spec fn Stack.only_differs_within(self, path: [Text], other: Stack<V>) -> Bool {
  every at: AnyPath {
    path.is_prefix_of(at.names) or identical(@sight(at.names), other.sight(at.names))
  }
}

// Whether a path shows, at and under it, just what another path did before.
spec fn Stack.shows_at(self, path: [Text], before: Stack<V>, old_path: [Text]) -> Bool {
  every rest: AnyPath {
    identical(@sight(path + rest.names), before.sight(old_path + rest.names))
  }
}

// Whether the writable layer has just the nodes under a path that it had under another before.
spec fn Stack.stores_under(self, path: [Text], before: Stack<V>, old_path: [Text]) -> Bool {
  every rest: AnyPath {
    rest.names.size == 0
      or identical(@stored(path + rest.names), before.stored(old_path + rest.names))
  }
}

// Whether the writable layer has a value at some path, and that path shows it.
spec fn Stack.shows_own(self, value: V) -> Bool {
  any at: AnyPath {
    @stored(at.names) is some(:value(_)) and identical(@sight(at.names), :value(value))
  }
}

spec fn Stack.is_sealed(self, path: [Text]) -> Bool {
  @stored(path) is some(:branch(branch)) and branch.base is :sealed
}

spec fn Stack.has_pointer(self, path: [Text]) -> Bool {
  @stored(path) is some(:branch(branch)) and branch.base is :moved(_)
}

// The path in the lower layers that the branch at a path gets its other entries from.
spec fn Stack.inherits_from(self, path: [Text]) -> [Text]? {
  match @stored(path) {
    none => meaning.covered(@top, path)
    some(:branch(branch)) => meaning.source_of(branch.base, meaning.covered(@top, path))
    some(:value(_) | :whiteout) => none
  }
}

spec fn Stack.can_rename(self, start: [Text], target: [Text]) -> Bool {
  if start.size == 0 or @sight(start) is :absent { return false }
  target == start
    or (@sight(target) is :absent
      and not @has_value_above(target)
      and not start.is_prefix_of(target))
}

// Whether a branch shows just what the writable layer had in it before. That includes the entries
// of branches that were moved into it.
spec fn Stack.shows_only_own(self, path: [Text], before: Stack<V>) -> Bool {
  every rest: AnyPath {
    identical(
      @sight(path + rest.names),
      meaning.held(before.stored(path), before.lower, rest.names),
    )
  }
}

// Whether a path shows what it did, or else nothing in place of a lower layer's entry.
spec fn Stack.only_hides(self, path: [Text], before: Stack<V>) -> Bool {
  identical(@sight(path), before.sight(path))
    or (@sight(path) is :absent and before.stored(path) is none)
}

spec fn Stack.has_nothing_under(self, path: [Text]) -> Bool {
  every rest: AnyPath { rest.names.size == 0 or @sight(path + rest.names) is :absent }
}

spec fn Stack.has_value_above(self, path: [Text]) -> Bool {
  any depth in 0..path.size { @sight(path[..depth]) is :value(_) }
}

spec fn Stack.has_branches_above(self, path: [Text]) -> Bool {
  every depth in 0..path.size { @sight(path[..depth]) is :branch }
}

spec fn Stack.is_idle_whiteout(self, path: [Text]) -> Bool {
  meaning.is_idle_whiteout(@top, @lower, path)
}

// A layer that was made over other layers may have such whiteouts from the start.
spec fn Stack.adds_no_idle_whiteout(self, before: Stack<V>) -> Bool {
  every at: AnyPath {
    if @is_idle_whiteout(at.names) { before.is_idle_whiteout(at.names) }
  }
}

// The same, where what's under `path` used to be under `old_path`.
spec fn Stack.only_moves_idle_whiteouts(
  self,
  path: [Text],
  before: Stack<V>,
  old_path: [Text],
) -> Bool {
  every at: AnyPath {
    if @is_idle_whiteout(at.names) {
      before.is_idle_whiteout(moved_back(at.names, path, old_path))
    }
  }
}

spec fn moved_back(at: [Text], path: [Text], old_path: [Text]) -> [Text] {
  if path.is_prefix_of(at) { old_path + at[path.size..] } else { at }
}
