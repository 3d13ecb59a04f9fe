// Gives each path a number, so that keeping or comparing one doesn't cost more in a deep tree.

pub type PathId = Size

pub const root: PathId = 0

// A path's id is one more than the position of its parent's id and its own name.
pub type PathIds { steps: Set<(PathId, Text)> }

pub fn PathIds.new() -> PathIds { PathIds { steps: Set() } }

pub fn PathIds.child(edit self, parent: PathId, name: Str) -> PathId {
  step: (PathId, Text) = (parent, name)
  if @steps.position(step) is some(position) { return position + 1 }
  @steps.put(step)
  @steps.size
}

pub fn PathIds.of(edit self, path: [Text]) -> PathId {
  var id = root
  for name in path { id = @child(id, name) }
  id
}

// Returns a path's parent and its last name.
pub fn PathIds.step(self, id: PathId) -> (PathId, Str) {
  require id != root

  (parent, name) = @steps.key_at(id - 1)
  (parent, name)
}

pub fn PathIds.names(self, id: PathId) -> List<Str> {
  var names = List<Str>()
  var at = id
  while at != root {
    (parent, name) = @step(at)
    names.push(name)
    at = parent
  }

  names.reverse()
  names
}
