// The steps of strata.stet's calls that convert, squash or change whole layers.

part of strata

fn node_for<V: Owned>(take mark: Mark<V>) -> Node<V> {
  match take mark {
    :value(value) => :value(value)
    :whiteout => :whiteout
    :branch => tree.empty_branch(:merged)
    :sealed => tree.empty_branch(:sealed)
    :moved_from(source) => tree.empty_branch(:moved(paths.parse(source)))
  }
}

fn mark_for<V: Owned + Copy>(node: Node<V>) -> Mark<V> {
  match node {
    :value(value) => :value(value)
    :whiteout => :whiteout
    :branch(branch) => match branch.base {
      :merged => :branch
      :sealed => :sealed
      :moved(source) => :moved_from(paths.show(source))
    }
  }
}

fn Stack.squash_into_top<V: Owned + Copy>(edit self, first: Size) {
  require first <= @lower.size
  claim identical(@lower, (old @lower)[..first]) and @shows_same_as(old self)
  claim meaning.has_no_idle_whiteout(@top, @lower)

  top = replace(edit @top, tree.empty_branch(:merged))
  @top = squash.squash(top, @lower[first..], @lower[..first])
  @lower.truncate(first)
}

// Returns what the writable layer would be over other layers, and its clashes with them.
fn Stack.carried_over<V: Owned + Copy + Equal>(
  self,
  lower: [Frozen<Node<V>>],
) -> (Node<V>, List<Clash>) fails Refused {
  claim if succeeds {
    result.0 is :branch(_) and meaning.has_no_idle_whiteout(result.0, lower)
  }

  spec is_same = meaning.show_the_same(@lower, lower)
  claim if is_same {
    succeeds and result.1.is_empty() and every path: AnyPath {
      identical(meaning.seen_over(result.0, lower, path.names), @sight(path.names))
    }
  }

  var ids = PathIds.new()
  before = outline.of(@lower, edit ids)
  after = outline.of(lower, edit ids)

  // If the outlines are alike then nothing moves, so each mark lands alone over what it had.
  prove if is_same { outline.alike(some(before), some(after)) }
  moved = moves.find(@lower, before, lower, after, ids)
  landed = landing.land(@top, before, moved)
  prove if is_same { landed.fits(some(after), after) } by {
    landing.still_fits(landed, some(before), before, some(after), after)
  }

  if landed.collision() is some(path) { fail refused(path, :collision) }
  top = landed.settle(after)
  proof landing.no_whiteout_is_idle(top, after, lower)
  prove if is_same {
    every path: AnyPath {
      identical(meaning.seen_over(top, lower, path.names), @sight(path.names))
    }
  } by {
    landing.shows_as_before(landed, @top, @lower, top, lower, after)
  }

  found = clashes.find(landed, top, after, reveals.find(@top, before, top, after, moved))
  (top, found)
}
