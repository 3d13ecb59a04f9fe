part of strata

// Two stacks that show the same, as they do before and after a squash, give a caller the same
// answers.
pub proof fn same_answers<V: Owned>(a: Stack<V>, b: Stack<V>, path: Str) {
  require a.shows_same_as(b)

  claim identical(a.get(path), b.get(path)) and a.kind(path) == b.kind(path)
  claim a.list(path) == b.list(path)

  spec asked = AnyPath { names: paths.parse(path) }
  prove identical(a.sight(asked.names), b.sight(asked.names))
  if a.list(path) is some(first) and b.list(path) is some(second) {
    listed_in_both(a, b, asked.names, first, second)
    listed_in_both(b, a, asked.names, second, first)
    same_members_sorted(
      first.map(entry => entry.name),
      second.map(entry => entry.name),
      (x, y) => x < y,
    )
    prove every i in 0..first.size { first[i] == second[i] } by {
      same_child(a, b, asked.names, first[i].name)
    }
  }
}

proof fn same_child<V: Owned>(a: Stack<V>, b: Stack<V>, path: [Text], name: Text) {
  require a.shows_same_as(b)

  claim identical(a.sight(path + [name]), b.sight(path + [name]))

  spec asked = AnyPath { names: path + [name] }
  prove identical(a.sight(asked.names), b.sight(asked.names))
}

proof fn listed_in_both<V: Owned>(
  a: Stack<V>,
  b: Stack<V>,
  path: [Text],
  first: [Entry],
  second: [Entry],
) {
  require a.shows_same_as(b), a.is_listing(path, first), b.is_listing(path, second)

  claim every entry in first {
    any other in second { other.name == entry.name }
  }

  prove every entry in first { b.sight(path + [entry.name]) is not :absent } by {
    same_child(a, b, path, entry.name)
    prove a.kind_seen(path + [entry.name]) == entry.kind
  }

  prove every entry in first {
    any other in second { other.name == entry.name }
  } by {
    is_listed(b, path, second, entry)
  }
}

proof fn is_listed<V: Owned>(stack: Stack<V>, path: [Text], entries: [Entry], entry: Entry) {
  require stack.is_listing(path, entries), stack.sight(path + [entry.name]) is not :absent

  claim any other in entries { other.name == entry.name }

  prove stack.is_listed_if_seen(path, entries, entry.name)
}
