// Finds the branches that have moved from one list of read-only layers to another.

import ./homes
import ./outline { Fork, Outline }
import ./path_ids { PathId, PathIds }
import ./tree { Node }

// `new_paths` leaves out a branch that just went along with its parent.
pub type Moves { new_paths: Map<PathId, PathId>, ids: PathIds }

// `before` and `after` are the outlines of the two lists, and `ids` numbered their branches.
pub fn find<V: Owned>(
  old_layers: [Frozen<Node<V>>],
  before: Outline<V>,
  new_layers: [Frozen<Node<V>>],
  after: Outline<V>,
  take ids: PathIds,
) -> Moves {
  claim if outline.alike(some(before), some(after)) { result.is_empty() }

  var missing = List<PathId>()
  add_missing(edit missing, before, after)
  if missing.is_empty() { return Moves { new_paths: Map(), ids } }

  // This has none for a home that several branches share.
  var by_home = Map<PathId, PathId?>()
  for path, home in homes.find(new_layers, edit ids) {
    by_home[home] = if by_home.has(home) { none } else { path }
  }

  old_homes = homes.find(old_layers, edit ids)
  var moved = Map<PathId, PathId>()
  for path in missing {
    if by_home.get(old_homes[path]) is some(some(new_path)) { moved[path] = new_path }
  }

  new_paths = moved.filter((path, new_path) => {
    (parent, name) = ids.step(path)
    (new_parent, new_name) = ids.step(new_path)
    moved.get(parent) != new_parent or name != new_name
  })

  Moves { new_paths, ids }
}

// Adds the branches at and under a path where the new layers show no branch.
// allow(may-not-terminate): each call goes one level down the tree.
fn add_missing<V: Owned>(edit missing: List<PathId>, was: Outline<V>, now: read Outline<V>?) {
  claim if outline.alike(some(was), now) { missing == old missing }

  :branch(fork) = was else return
  if now is not some(:branch(_)) { missing.push(fork.id) }
  for name, child in fork.children {
    proof outline.alike_children(some(was), now, name)
    add_missing(edit missing, child, outline.child(now, name))
  }
}

// Returns where an entry of the old layers went, if it's a branch that moved by itself.
pub fn Moves.new_path<V: Owned>(self, entry: read Outline<V>?) -> List<Str>? {
  from self
  claim if @is_empty() { result is none }

  some(:branch(fork)) = entry else return none
  @ids.names(try @new_id(fork.id))
}

// The same, by the ids of the two paths.
pub fn Moves.new_id(self, old_id: PathId) -> PathId? { @new_paths.get(old_id) }

// Returns where a path goes, by the deepest branch at or above it that moved.
pub fn Moves.redirect<V: Owned>(self, path: [Text], before: Outline<V>) -> List<Text> {
  claim if @is_empty() { result == path }

  var redirected = List<Text>()
  var entry: read Outline<V>? = before
  for name in path {
    entry = outline.child(entry, name)
    if @new_path(entry) is some(names) {
      redirected = names.map(new_name => copy new_name)
    } else {
      redirected.push(name)
    }
  }

  redirected
}

pub spec fn Moves.is_empty(self) -> Bool { @new_paths.size == 0 }
