// Finds what a path is, and refuses an edit that it gets in the way of.

part of strata

fn kind_of<V: Owned>(node: Node<V>) -> Kind {
  if node is :value(_) { :value } else { :branch }
}

fn Stack.kind_at(self, path: [Text]) -> Kind? {
  found = try view.find(@top, @lower, path)
  kind_of(found.node)
}

fn refused(path: [Text], reason: Reason) -> Refused { Refused { path: paths.show(path), reason } }

fn Stack.check_branch(self, path: [Text]) fails Refused {
  kind = @kind_at(path) else fail refused(path, :missing)
  if kind is :value { fail refused(path, :is_value) }
}

// Fails if there's a value above the path, which a branch would have to replace.
fn Stack.check_ancestors(self, path: [Text]) fails Refused {
  claim fails == @has_value_above(path)

  if path.is_empty() { return }
  proof branches_lead_to(self, paths.parent(path))
  if @kind_at(paths.parent(path)) is some(:branch) { return }

  // Only the highest ancestor that isn't a branch can be a value. A binary search finds it, since
  // looking up each one in turn would be quadratic in the path's length.
  var low = 0, high = path.size - 1
  while high - low > 1 {
    invariant @sight(path[..low]) is :branch and @sight(path[..high]) is not :branch

    middle = (low + high) / 2
    if @kind_at(path[..middle]) is some(:branch) { low = middle } else { high = middle }
  }

  if @kind_at(path[..high]) is some(:value) { fail refused(path[..high], :is_value) }
}
