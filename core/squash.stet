// Turns adjacent layers into one that shows the same.

import ./tree { Node, Spot }
import ./view

// Returns one layer to stand for `upper` and the `middle` layers under it, on top of `lower`.
pub fn squash<V: Owned + Copy>(
  take upper: Node<V>,
  middle: [Frozen<Node<V>>],
  lower: [Frozen<Node<V>>],
) -> Node<V> {
  for layer in reverse middle { absorb(edit upper, layer.value, layer.value) }
  trim(edit upper, some([]), lower)
  upper
}

// Copies into a node all that it gets from the next layer down, so that it can do without that
// layer. `root` is that layer's root, and `under` is its node at the place that this one covers.
fn absorb<V: Owned + Copy>(edit node: Node<V>, under: read Node<V>?, root: Node<V>) {
  :branch(branch) = edit node else return
  spot: Spot<V> = match branch.base {
    :merged => Spot { node: under, beneath: :merged }
    :sealed => Spot { node: none, beneath: :sealed }
    :moved(source) => follow_pointer(root, source)
  }

  branch.base = spot.base()
  for name, edit child in branch.children { absorb(edit child, spot.child(name), root) }
  some(:branch(inherited)) = spot.node else return
  for name, child in inherited.children {
    if not branch.children.has(name) { branch.children[name] = child }
  }
}

// Returns the spot at `source`, as a branch that's somewhere else sees it.
fn follow_pointer<V: Owned>(root: Node<V>, source: [Text]) -> Spot<V> {
  from root

  var spot = root.locate(source)
  if spot.beneath is :merged { spot.beneath = :moved(source) }
  spot
}

// Drops the whiteouts, seals and pointers that make no difference over `lower`. `beneath` is the
// path in those layers that the node covers, if it covers any.
fn trim<V: Owned>(edit node: Node<V>, beneath: List<Text>?, lower: [Frozen<Node<V>>]) {
  :branch(branch) = edit node else return
  var source: List<Text>? = match branch.base {
    :merged => beneath
    :sealed => none
    :moved(path) => path
  }

  if source is some(path) and not view.has_branch(lower, path) { source = none }
  branch.base = view.base_for(lower, source, beneath)
  branch.children.retain((name, child) => {
    child is not :whiteout
      or (source is some(path) and view.find_in(lower, path + [name]) is not none)
  })

  for name, edit child in branch.children {
    if child is :branch(_) { trim(edit child, source.map(path => path + [name]), lower) }
  }
}
