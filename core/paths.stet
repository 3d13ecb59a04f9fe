// Converts between a path as callers write it and the list of names that the package works with.

// Empty names are skipped, so "/a//b/" is the same as "a/b", and "" is the root.
pub fn parse(path: Str) -> List<Text> {
  claim result == path.parts('/').filter(name => name.size > 0)

  var names = List<Text>()
  for name in path.split('/') {
    if not name.is_empty() { names.push(name) }
  }

  names
}

pub fn show(names: [Text]) -> Text { names.join("/") }

pub fn child(path: Str, name: Str) -> Text {
  if path.is_empty() { name } else { "{path}/{name}" }
}

// Moves a depth-first walk's path on to the next entry. That entry's parent is at or above the last
// one, so `path` already starts with it. Keeping just its size lets a walk reuse one Text, where a
// path for each entry would be quadratic in the tree's depth. An empty name stays at the parent.
pub fn step_to(edit path: Text, parent_size: Size, name: Str) {
  path.truncate(parent_size)
  if not path.is_empty() and not name.is_empty() { path.push('/') }
  path.add(name)
}

pub fn parent(path: [Text]) -> [Text] {
  require path.size > 0

  path[..path.size - 1]
}

// A path is within itself.
pub fn is_within(path: [Text], branch: [Text]) -> Bool {
  path.size >= branch.size and path[..branch.size] == branch
}

expect parse("/a//b c/") == ["a", "b c"]
expect parse("").is_empty() and parse("/").is_empty()
expect show(parse("/a/../b/")) == "a/../b"
