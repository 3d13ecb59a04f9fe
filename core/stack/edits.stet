// The steps that strata.stet's edits are made of.

part of strata

// Returns the path in the lower layers that the writable layer's branches let through to a path.
fn Stack.path_below(self, path: [Text]) -> List<Text>? { @top.locate(path).beneath.source(path) }

// Writes a whiteout at a path where the writable layer has nothing, if anything shows there.
fn Stack.hide(edit self, path: [Text]) {
  proved require @stored(path) is none
  claim (@stored(path) is some(:whiteout)) == ((old self).sight(path) is not :absent)
  claim @sight(path) is :absent and @only_differs_within(path, old self)
  claim identical(@lower, old @lower) and @adds_no_idle_whiteout(old self)

  proof branches_lead_to(self, path)
  proof meaning.split_path(some(@top), path, [])
  if @kind_at(path) is not none {
    @top.write(path, :whiteout)
    proof wrote_leaf(self, old self, path)
  }

  proof meaning.split_path(some(@top), path, [])
  proof written_under_branches(self, path)
}

// Drops a branch from the writable layer if it was only there to hold edits that are now gone, and
// then each such branch above it. Otherwise `origin` would go on naming that layer.
fn Stack.drop_empty_holders(edit self, path: [Text]) {
  claim identical(@lower, old @lower)
  claim @shows_same_as(old self) and @adds_no_idle_whiteout(old self)
  claim every at: AnyPath {
    at.names.is_prefix_of(path) or tree.same_spot(@top, old @top, at.names)
  }

  spec before = self
  spot = @top.locate(path)
  if not (spot.node is some(node) and node.is_bare()) { return }
  source = spot.beneath.source(path) else return
  if view.has_branch(@lower, source) { @top.prune(path) }
  proof meaning.split_path(some(before.top), path, [])
  proof meaning.split_path(some(@top), path, [])
  proof same_above(self, before, path)
  prove @adds_no_idle_whiteout(before) by {
    prove every at: AnyPath {
      if @is_idle_whiteout(at.names) { before.is_idle_whiteout(at.names) }
    } by {
      meaning.split_path(some(@top), at.names, [])
      branches_lead_to(self, path)
    }
  }
}

// Returns a node for the writable layer that shows the same as a lower layer's entry.
fn Stack.stand_in<V: Owned + Copy>(self, path: [Text]) -> Node<V> {
  found = view.find(@top, @lower, path) else panic("callers check that the entry exists")
  if found.node is :value(value) { :value(value) } else { tree.empty_branch(:merged) }
}

// Gives a branch that's being renamed the base that it needs at its new path, so that it goes on
// inheriting from `source` in the lower layers, and gets nothing from what's below that path.
fn Stack.settle_base(self, edit base: Base, source: List<Text>?, new_path: [Text]) {
  match base {
    // A seal is kept even where it has nothing to hide, since the caller may have asked for it.
    :sealed => {}

    // A pointer is kept even if it leads to nothing, since other layers may have its source. It's
    // only needless where that source would show through anyway.
    :moved(_) => if source == @path_below(new_path) { base = :merged }

    // An ordinary branch gets a pointer if it leaves a lower branch behind, or else a seal if it
    // would merge with another one.
    :merged => base = view.base_for(@lower, source, @path_below(new_path))
  }
}

// Empties the writable layer.
fn Stack.forget_all(edit self) {
  claim @shows_inherited([], old self)
  claim @top is :branch(root) and root.base is :merged and root.children.size == 0
  claim identical(@lower, old @lower)

  @top = tree.empty_branch(:merged)
}

// Drops the writable layer's marks at and under a path.
fn Stack.forget(edit self, path: [Text]) {
  require path.size > 0
  claim @shows_inherited(path, old self) and @stored(path) is none
  claim @only_differs_within(path, old self)
  claim identical(@lower, old @lower) and @adds_no_idle_whiteout(old self)

  _ = @top.erase(path)
  proof erased_shows_inherited(self, old self, path)
  @drop_empty_holders(paths.parent(path))
}

// Shows an entry that only a whiteout above it in the writable layer hides, and keeps the rest of
// that branch removed. Returns false if there's no such entry at the path.
fn Stack.bring_back(edit self, path: [Text]) -> Bool {
  require path.size > 0
  claim result == (old self).is_only_hidden_by_whiteout(path)
  claim if result {
    @stored(path) is none and @has_branches_above(path)
  } else {
    identical(self, old self)
  }

  claim @shows_what_whiteout_hid(path, old self) and @only_differs_at(path, old self)
  claim identical(@lower, old @lower) and @adds_no_idle_whiteout(old self)

  depth = @top.find_whiteout(paths.parent(path)) else return false
  removed = path[..depth]
  rest = path[depth..]
  source = @path_below(removed) else return false
  if view.find_in(@lower, source + rest) is none { return false }

  @top.write(removed, partial_whiteout.all_but(places.among(@lower, source), rest))
  proof entry_comes_back(self, old self, removed, rest)
  proof others_stay_hidden(self, old self, removed, rest)
  proof reverted_whiteouts(self, old self, removed, rest)
  @drop_empty_holders(paths.parent(path))
  proof branches_lead_to(self, path)
  true
}
