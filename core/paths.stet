// Converts between a path as callers write it and the list of names that the package works with.

// Empty names are skipped, so "/a//b/" is the same as "a/b", and "" is the root.
pub fn parse(path: Str) -> List<Text> {
  claim result == path.parts('/').filter(name => name.size > 0)

  var names = List<Text>()
  for name in path.split('/') {
    if not name.is_empty() { names.push(name) }
  }

  names
}

pub fn show(names: [Text]) -> Text { names.join("/") }

pub fn child(path: Str, name: Str) -> Text {
  if path.is_empty() { name } else { "{path}/{name}" }
}

pub fn parent(path: [Text]) -> [Text] {
  require path.size > 0

  path[..path.size - 1]
}

// A path is within itself.
pub fn is_within(path: [Text], branch: [Text]) -> Bool {
  path.size >= branch.size and path[..branch.size] == branch
}

expect parse("/a//b c/") == ["a", "b c"]
expect parse("").is_empty() and parse("/").is_empty()
expect show(parse("/a/../b/")) == "a/../b"
