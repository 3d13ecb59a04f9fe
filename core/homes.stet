// Finds each branch's home, which is its path in the lowest layer that it merges with.
//
// This merges layers by the same rule as places.stet, so a change to that rule goes in both. It
// can't use a Place, for two reasons:
// - A home is a path, so each Share has its path in its own layer. A Part has none, and numbering
//   one for each would slow down every listing, walk and squash.
// - A Place says what shows, so it ends at the first pointer, and only follows that when it's
//   opened. A home is at the far end of the pointers, so they're followed here at once.

import ./path_ids { PathId, PathIds }
import ./tree { Branch, Node }

// One layer's part of a branch, with its path in that layer and the layers under that one.
type Share<V: Owned> { branch: read Branch<V>, path: PathId, below: [Frozen<Node<V>>] }

// The shares of a branch, from the highest down. Once it's closed, lower layers add no more.
type Merge<V: Owned> { shares: List<Share<V>>, is_closed: Bool }

// Returns the home of each branch that some layers show, apart from the root.
pub fn find<V: Owned>(layers: [Frozen<Node<V>>], edit ids: PathIds) -> Map<PathId, PathId> {
  var homes = Map<PathId, PathId>()
  var pending: List<(PathId, List<Share<V>>)> = [(path_ids.root, shares_at(layers, [], edit ids))]
  while pending.pop() is some((parent, shares)) {
    for name, merge in take merges_in(shares, edit ids) {
      lowest = merge.shares.last() else continue
      path = ids.child(parent, name)
      homes[path] = lowest.path
      pending.push((path, take merge.shares))
    }
  }

  homes
}

// Returns the shares of the branch at a path, if there is one.
fn shares_at<V: Owned>(
  take layers: [Frozen<Node<V>>],
  take path: List<Text>,
  edit ids: PathIds,
) -> List<Share<V>> {
  from layers

  var shares = List<Share<V>>()
  for layer, root in reverse layers {
    spot = root.value.locate(path)
    if spot.node is some(:branch(branch)) {
      shares.push(Share { branch, path: ids.of(path), below: layers[..layer] })
    }

    path = spot.base().source(path) else break
  }

  shares
}

// Gathers the shares of the names in a branch. A value or a whiteout has none.
fn merges_in<V: Owned>(take shares: List<Share<V>>, edit ids: PathIds) -> Map<Str, Merge<V>> {
  from shares

  var merges = Map<Str, Merge<V>>()
  for share in take shares {
    for name, node in share.branch.children {
      edit merge = merges.get_or_insert(name, Merge { shares: [], is_closed: false })
      if merge.is_closed { continue }
      merge.is_closed = not node.is_ordinary()
      :branch(branch) = node else continue
      merge.shares.push(Share { branch, path: ids.child(share.path, name), below: share.below })
      if branch.base is :moved(source) {
        merge.shares.append(shares_at(share.below, source, edit ids))
      }
    }
  }

  merges
}
