part of partial_whiteout

// Whether a node leaves a path, and all that's under it, to the layers below.
pub spec fn lets_through<V: Owned>(node: Node<V>, path: [Text]) -> Bool {
  node_at(some(node), path) is none and beneath_at(some(node), path) is :unchanged
}

// Whether a node shows nothing at `at` if that's apart from `path`, and only has a whiteout there
// if it hides something. `below` is what the layers under the node show there.
pub spec fn hides_at<V: Owned>(node: Node<V>, path: [Text], at: [Text], below: Sight<V>) -> Bool {
  answer = says(some(node), at)
  (not apart(at, path)
      or answer is :settled(:absent)
      or (answer is :unchanged and below is :absent))
    and if node_at(some(node), at) is some(:whiteout) {
      beneath_at(some(node), at) is :unchanged and below is not :absent
    }
}

// Whether a node does that job under one of the names in a place.
spec fn hides_child<V: Owned>(child: Node<V>, place: Place<V>, path: [Text], name: Text) -> Bool {
  if path.size == 0 or name != path[0] {
    return child is :whiteout and place.shows([name]) is not :absent
  }

  path.size > 1 and lets_through(child, path[1..]) and every rest: AnyPath {
    hides_at(child, path[1..], rest.names, place.shows([name] + rest.names))
  }
}

proof fn hiding_branch<V: Owned>(branch: Branch<V>, place: Place<V>, path: [Text]) {
  require path.size > 0, branch.base is :merged
  require every name: AnyName {
    if branch.children.get(name.text) is some(child) {
      hides_child(child, place, path, name.text)
    } else {
      path == [name.text] or place.has_nothing_at(name.text)
    }
  }

  claim lets_through(:branch(branch), path)
  claim every at: AnyPath {
    hides_at(:branch(branch), path, at.names, place.shows(at.names))
  } by {
    if at.names.size > 0 {
      spec name = AnyName { text: at.names[0] }
      spec rest = AnyPath { names: at.names[1..] }
      prove at.names == [name.text] + rest.names
    }
  }
}
