// Shows that a writable layer comes through unharmed if the new layers show what the old ones did.

part of landing

// Whether these are just a node's marks, each where it was and over what it had.
pub spec fn Landing.is_unmoved(
  self,
  node: Node<V>,
  below: Outline<V>?,
  is_enclosed: Bool,
  root: Outline<V>,
) -> Bool {
  @is_plain(is_enclosed) and @stands_for(node) and @fits(below, root)
}

spec fn is_unmoved_child<V: Owned>(
  landed: Landing<V>?,
  node: Node<V>?,
  below: Outline<V>?,
  is_enclosed: Bool,
  root: Outline<V>,
) -> Bool {
  some(own) = node else return landed is none
  landed is some(found) and found.is_unmoved(own, below, is_enclosed, root)
}

spec fn Route.stays(self) -> Bool { @start == @end }

// Whether each path has one mark, which isn't inside anything that it wasn't in.
pub spec fn Landing.is_plain(self, is_enclosed: Bool) -> Bool {
  @marks.size == 1 and @marks[0].is_enclosed == is_enclosed and every _, child in @children {
    @marks[0].role is :holder | :branch(_)
      and child.is_plain(is_enclosed or @marks[0].role is :branch(:sealed | :moved(_)))
  }
}

spec fn Role.is_of(self, node: Node<V>) -> Bool {
  match node {
    :value(value) => self is :value(own) and identical(own, value)
    :whiteout => self is :whiteout
    :branch(branch) => self is :holder | :branch(_) and @base() == branch.base
  }
}

// Whether a node is this path's edit, or an ordinary branch if it has none.
spec fn Landing.ends_as(self, node: Node<V>) -> Bool {
  if @final_edit() is some(role) { return role.is_of(node) }
  node is :branch(branch) and branch.base is :merged
}

pub spec fn Landing.stands_for(self, node: Node<V>) -> Bool {
  @ends_as(node)
    and (every name: Text {
      @children.has(name) == (meaning.child_of(some(node), name) is not none)
    })
    and every name, child in @children {
      meaning.child_of(some(node), name) is some(inner) and child.stands_for(inner)
    }
}

// Whether a mark still has all that it had in the old layers.
pub spec fn Carried.fits(self, below: Outline<V>?, root: Outline<V>) -> Bool {
  outline.alike(@was_below, below)
    and (@role is not :holder or below is some(:branch(_)))
    and (@role is not :branch(:merged) or below is not some(:branch(_)))
    and (@led_to_itself or not @leads_to_itself)
    and if @led_to is some(fork) {
      outline.alike(some(Outline<V>.branch(fork)), root.inside(@role.base(), none))
    }
}

pub spec fn Landing.fits(self, below: Outline<V>?, root: Outline<V>) -> Bool {
  (every mark in @marks { mark.fits(below, root) }) and every name, child in @children {
    child.fits(outline.child_of(root.inside(@base(), below), name), root)
  }
}

// Whether a node is what these marks leave, once the leftovers are dropped.
pub spec fn Landing.settles_to(self, node: Node<V>?, below: Outline<V>?, root: Outline<V>) -> Bool {
  role = @final_edit()
  if role is some(:whiteout) {
    return if below is none { node is none } else { node is some(:whiteout) }
  }

  if role is some(:value(_)) { return node is some(own) and @ends_as(own) }
  (if node is some(own) { @ends_as(own) } else { role is none })
    and (every name: Text { @children.has(name) or meaning.child_of(node, name) is none })
    and every name, child in @children {
      child.settles_to(
        meaning.child_of(node, name),
        outline.child_of(root.inside(@base(), below), name),
        root,
      )
    }
}

pub proof fn still_fits<V: Owned>(
  landed: Landing<V>,
  was: Outline<V>?,
  before: Outline<V>,
  now: Outline<V>?,
  after: Outline<V>,
) {
  require landed.fits(was, before),
    outline.alike(was, now),
    outline.alike(some(before), some(after))

  claim landed.fits(now, after)

  prove every mark in landed.marks { mark.fits(now, after) } by {
    if mark.role.base() is :moved(source) { outline.alike_at(some(before), some(after), source) }
  }

  spec base = landed.base()
  prove every name, child in landed.children {
    child.fits(outline.child_of(after.inside(base, now), name), after)
  } by {
    outline.alike_children(before.inside(base, was), after.inside(base, now), name)
    still_fits(
      child,
      outline.child_of(before.inside(base, was), name),
      before,
      outline.child_of(after.inside(base, now), name),
      after,
    )
  }
}

// What shows at a path under a node that has `below` at its own place.
spec fn laid<V: Owned>(
  node: Node<V>?,
  below: Outline<V>?,
  root: Outline<V>,
  path: [Text],
) -> Sight<V> {
  decreases path.size

  if node is none { return outline.shows(below, path) }
  if path.size == 0 { return meaning.sight_of(node) }
  some(:branch(branch)) = node else return :absent
  laid(
    branch.children.get(path[0]),
    outline.child_of(root.inside(branch.base, below), path[0]),
    root,
    path[1..],
  )
}

proof fn laid_as_said<V: Owned>(
  node: Node<V>?,
  below: Outline<V>?,
  root: Outline<V>,
  path: [Text],
) {
  claim match says(node, path) {
    :settled(sight) => identical(laid(node, below, root, path), sight)
    :unchanged => identical(laid(node, below, root, path), outline.shows(below, path))
    :elsewhere(other) =>
      other.size > 0 and identical(laid(node, below, root, path), outline.shows(some(root), other))
  }

  decreases path.size

  if path.size > 0 and node is some(:branch(branch)) {
    spec inside = root.inside(branch.base, below)
    laid_as_said(branch.children.get(path[0]), outline.child_of(inside, path[0]), root, path[1..])
    if branch.base is :moved(source) { outline.split_entry(some(root), source, path) }
  }
}

proof fn leftovers_do_nothing<V: Owned>(
  landed: Landing<V>,
  node: Node<V>,
  settled: Node<V>?,
  below: Outline<V>?,
  root: Outline<V>,
  is_enclosed: Bool,
  path: [Text],
) {
  require landed.is_unmoved(node, below, is_enclosed, root), landed.settles_to(settled, below, root)

  claim identical(laid(settled, below, root, path), laid(some(node), below, root, path))
  decreases path.size

  if path.size > 0
      and node is :branch(branch)
      and branch.children.get(path[0]) is some(inner)
      and landed.children.get(path[0]) is some(child) {
    leftovers_do_nothing(
      child,
      inner,
      meaning.child_of(settled, path[0]),
      outline.child_of(root.inside(branch.base, below), path[0]),
      root,
      is_enclosed or branch.base is not :merged,
      path[1..],
    )
  }
}

pub proof fn shows_as_before<V: Owned>(
  landed: Landing<V>,
  top: Node<V>,
  old_lower: [Frozen<Node<V>>],
  settled: Node<V>,
  lower: [Frozen<Node<V>>],
  after: Outline<V>,
) {
  require top is :branch(_),
    settled is :branch(_),
    after.is_of(lower),
    meaning.show_the_same(old_lower, lower)
  require landed.is_unmoved(top, some(after), false, after)
  require landed.settles_to(some(settled), some(after), after)
    or (landed.settles_to(none, some(after), after) and settled.is_bare())

  claim every path: AnyPath {
    identical(
      meaning.seen_over(settled, lower, path.names),
      meaning.seen_over(top, old_lower, path.names),
    )
  } by {
    spec left = if landed.settles_to(some(settled), some(after), after) {
      some(settled)
    } else {
      none
    }

    leftovers_do_nothing(landed, top, left, some(after), after, false, path.names)
    laid_as_said(left, some(after), after, path.names)
    laid_as_said(some(top), some(after), after, path.names)
  }
}
