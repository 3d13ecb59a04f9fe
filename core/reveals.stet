// Finds the branches that have moved out from under my marks. NOTES.md has the rule. A mark covers
// the paths at and under its own, unless it's an ordinary branch.

import ./moves { Moves }
import ./outline { Fork, Outline }
import ./path_ids { PathId }
import ./tree { Node }

// Either a path is revealed, or some of the names in it lead to paths that are.
pub type Reveals = here | inside(Map<Str, Reveals>)

// Returns none if no path is revealed. `old_top` was over `before`, and `new_top` is over `after`.
pub fn find<V: Owned>(
  old_top: Node<V>,
  before: Outline<V>,
  new_top: Node<V>,
  after: Outline<V>,
  moves: Moves,
) -> Reveals? {
  from after
  claim if moves.is_empty() { result is none }

  arrivals = covered_moves(old_top, before, moves)
  if arrivals.is_empty() { none } else { uncovered(new_top, after, arrivals) }
}

// Returns the new paths of the moved branches that a mark used to cover. One that only went along
// with its parent is left out: either that was covered too, or the mark was its own and has
// followed.
fn covered_moves<V: Owned>(top: Node<V>, before: Outline<V>, moves: Moves) -> Set<PathId> {
  claim if moves.is_empty() { result.is_empty() }

  var arrivals = Set<PathId>()

  // Each entry comes with my mark at its path, or the outermost one that covers it.
  var pending: List<(read Node<V>, read Outline<V>)> = [(top, before)]
  while pending.pop() is some((node, entry)) {
    :branch(fork) = entry else continue
    is_covered = not node.is_ordinary()
    if is_covered and moves.new_id(fork.id) is some(id) { arrivals.add(id) }
    for name, child in fork.children {
      mark = if is_covered { node } else { tree.child_node(node, name) else continue }
      pending.push((mark, child))
    }
  }

  arrivals
}

// Returns the outermost of the arrivals at or under an entry, apart from those that a mark covers.
// allow(may-not-terminate): each call goes one level down the tree.
fn uncovered<V: Owned>(node: read Node<V>?, entry: Outline<V>, arrivals: Set<PathId>) -> Reveals? {
  from entry

  :branch(fork) = entry else return none
  if node is some(mark) and not mark.is_ordinary() { return none }
  if arrivals.has(fork.id) { return :here }
  var inside = Map<Str, Reveals>()
  for name, child in fork.children {
    inside[name] = uncovered(tree.child_node(node, name), child, arrivals) else continue
  }

  if inside.is_empty() { none } else { :inside(inside) }
}
