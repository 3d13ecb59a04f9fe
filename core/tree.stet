// The tree that one layer holds. Nothing here looks at any other layer.

pub type Node<V: Owned> = value(V) | branch(Branch<V>)

pub data Branch<V: Owned> { children: Map<Text, Node<V>> }

pub fn empty_branch<V: Owned>() -> Node<V> { :branch(Branch { children: Map() }) }

// What a layer has at a path. If it has no node there, `is_open` says whether the layers below
// show through.
pub data Spot<V: Owned> { node: read Node<V>?, is_open: Bool }

pub fn Node.locate(self, path: [Text]) -> Spot<V> {
  from self

  [name, ..] = path else return Spot { node: self, is_open: true }
  :branch(branch) = self else return Spot { node: none, is_open: false }
  child = branch.children.get(name) else return Spot { node: none, is_open: true }
  child.locate(path[1..])
}

// Puts a node at a path, in place of whatever was there, and adds the branches that lead to it.
pub fn Node.write(edit self, path: [Text], take node: Node<V>) {
  [name, ..] = path else {
    self = node
    return
  }

  :branch(branch) = edit self else panic("callers check that no value is in the way")
  branch.children.get_or_insert(name, empty_branch()).write(path[1..], node)
}
