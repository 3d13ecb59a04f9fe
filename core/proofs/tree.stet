part of tree

// Names the rest of `other`, so that what's known of a child is applied to it.
proof fn step_into(path: [Text], other: [Text]) {
  claim path.is_prefix_of(other)
    == (path.size == 0
      or (other.size > 0
        and path[0] == other[0]
        and path[1..].is_prefix_of(AnyPath { names: other[1..] }.names)))
  claim other.is_prefix_of(path)
    == (other.size == 0
      or (path.size > 0
        and path[0] == other[0]
        and AnyPath { names: other[1..] }.names.is_prefix_of(path[1..])))
}

// The base that a node has, or gets when something is written under it.
spec fn base_of<V: Owned>(node: Node<V>) -> Base {
  if node is :branch(branch) { branch.base } else { :sealed }
}

// Whether two nodes only differ in one child.
spec fn differs_in_child<V: Owned>(after: Node<V>, before: Node<V>, name: Text) -> Bool {
  base_of(after) == base_of(before) and every other: Text {
    other == name or identical(child_of(some(after), other), child_of(some(before), other))
  }
}

// Takes what's known of an edited child up to its parent.
proof fn step_up<V: Owned>(after: Node<V>, before: Node<V>, path: [Text], other: [Text]) {
  claim if path.size > 0 and other.size > 0 and differs_in_child(after, before, path[0]) {
    spec rest = AnyPath { names: other[1..] }
    if other[0] != path[0] {
      says_same(after, before, other) and same_spot(after, before, other)
    } else if child_of(some(after), path[0]) is some(now)
        and child_of(some(before), path[0]) is some(was) {
      (not says_same(now, was, rest.names) or says_same(after, before, other))
        and (not same_spot(now, was, rest.names) or same_spot(after, before, other))
        and (not has_no_new_whiteout(now, was, rest.names)
          or has_no_new_whiteout(after, before, other))
    } else {
      true
    }
  }
}

proof fn cleared_branch<V: Owned>(after: Node<V>, before: Node<V>) {
  require before is not :whiteout
  require if before is :branch(was) and was.base is :merged {
    after is :branch(now)
      and now.base is :merged
      and every name: Text { is_cleared(now.children.get(name), was.children.get(name)) }
  } else {
    identical(after, before)
  }

  claim is_cleared(some(after), some(before))
}
