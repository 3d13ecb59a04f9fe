part of tree

// Names the rest of `other`, so that what's known of a child is applied to it.
proof fn step_into(path: [Text], other: [Text]) {
  claim path.is_prefix_of(other)
    == (path.size == 0
      or (other.size > 0
        and path[0] == other[0]
        and path[1..].is_prefix_of(AnyPath { names: other[1..] }.names)))
  claim other.is_prefix_of(path)
    == (other.size == 0
      or (path.size > 0
        and path[0] == other[0]
        and AnyPath { names: other[1..] }.names.is_prefix_of(path[1..])))
}

proof fn cleared_branch<V: Owned>(after: Node<V>, before: Node<V>) {
  require before is not :whiteout
  require if before is :branch(was) and was.base is :merged {
    after is :branch(now)
      and now.base is :merged
      and every name: Text { is_cleared(now.children.get(name), was.children.get(name)) }
  } else {
    identical(after, before)
  }

  claim is_cleared(some(after), some(before))

  prove every path: AnyPath { is_cleared_at(some(after), some(before), path.names) } by {
    if path.names.size > 0 and before is :branch(was) and was.base is :merged {
      spec rest = AnyPath { names: path.names[1..] }
      prove is_cleared_at(
        child_of(some(after), path.names[0]),
        child_of(some(before), path.names[0]),
        rest.names,
      )
    }
  }
}
