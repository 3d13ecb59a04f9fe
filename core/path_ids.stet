// Gives each path a number, so that keeping or comparing one doesn't cost more in a deep tree.

pub type PathId = Size

pub const root: PathId = 0

// A path's id is one more than the position of its parent's id and its own name.
pub type PathIds { steps: Set<(PathId, Str)> }

pub fn PathIds.new() -> PathIds { PathIds { steps: Set() } }

pub fn PathIds.child(edit self, parent: PathId, take name: Str) -> PathId {
  if @steps.position((parent, name)) is some(position) { return position + 1 }
  @steps.put((parent, name))
  @steps.size
}
