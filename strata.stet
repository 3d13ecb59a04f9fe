// A map from paths to values, made of read-only layers under one writable layer.
//
// A path is a list of names with "/" between them, and "" is the root. Each path shows a value, a
// branch or nothing, and the highest layer that says anything about it decides which.

pub module

// This file has the public calls. Their helpers and the terms of their claims are in core/stack.
part core/stack/checks, core/stack/edits, core/stack/layers, core/stack/terms
part core/proofs/revert, core/proofs/strata, core/proofs/whiteouts

import ./core/clashes
import ./core/landing
import ./core/meaning { AnyPath, Sight }
import ./core/moves
import ./core/outline
import ./core/partial_whiteout
import ./core/path_ids { PathIds }
import ./core/paths
import ./core/places { Place }
import ./core/reveals
import ./core/squash
import ./core/tree { Base, Node }
import ./core/view

// A tree that can't change. Copies share their memory, so any number of stacks can use one layer.
pub type Layer<V: Owned> { root: Frozen<Node<V>> }
  claim @root.value is :branch(_)

// Layers are numbered from 0 at the bottom, and the last is the writable one.
pub type Stack<V: Owned> { lower: List<Frozen<Node<V>>>, top: Node<V> }
  // The root is always a branch.
  claim @top is :branch(_) and every root in @lower { root.value is :branch(_) }
  claim every pub method except [freeze, squash, flatten, change_layers] {
    identical(@lower, old @lower)
  }
  claim every pub method except [walk] {
    if fails { identical(self, old self) }
  }

  // A whiteout is written only where it has something to hide. `rename` says so for itself, since
  // it moves whiteouts.
  claim every pub method except [rename] { @adds_no_idle_whiteout(old self) }

pub type Kind = value | branch

// One line of a listing.
pub data Entry { name: Text, kind: Kind }

// Where an entry is stored: a layer's number, and a path in that layer.
pub data Origin { layer: Int, path: Text }

// What one layer says about one path.
pub type Mark<V: Owned> =
  | value(V)
  | whiteout          // Hides what's below.
  | branch            // Merges with a branch that's below.
  | sealed            // A branch that hides what's below.
  | moved_from(Text)  // A branch that merges with the one at another path below.

// A path where a change of layers did something to the writable layer's edits that may surprise.
pub type Clash = clashes.Clash

pub type ClashKind = clashes.ClashKind

// An edit that was refused, and so changed nothing. `path` is where the trouble is, which may be a
// branch above the path that was given.
pub data Refused { path: Text, reason: Reason }

pub table Reason | explanation: Str {
  missing        | "doesn't exist"
  exists         | "already exists"
  is_whiteout    | "is a whiteout, and not a branch"
  is_root        | "is the root"
  is_branch      | "is a branch"
  is_value       | "is a value, and not a branch"
  inside_itself  | "is inside the branch that would move there"
  collision      | "is where two edits would collide"
}

Refused is Shown {
  fn text(self) -> Text { "/{@path} {@reason.explanation}" }
}

// The layers that were to be squashed aren't a range of the stack's.
pub data NoSuchLayers { first: Int, last: Int, layer_count: Int }

NoSuchLayers is Shown {
  fn text(self) -> Text {
    "a stack of {@layer_count} has no layers {@first} to {@last}"
  }
}

// Builds a layer from marks in any order, and adds the branches that lead to them. It refuses a
// path that's given twice or is under a value or a whiteout, since one of the marks would be lost.
pub fn Layer.of(take marks: List<(Text, Mark<V>)>) -> Layer<V> fails Refused {
  var placed = List<(List<Text>, Mark<V>)>()
  for (path, mark) in take marks { placed.push((paths.parse(path), mark)) }

  // This puts each mark directly before those that are under it.
  placed.sort_with((a, b) => a.0 < b.0)
  for at, (path, mark) in placed {
    if path.is_empty() and mark is :value(_) | :whiteout { fail refused(path, :is_root) }
    (next, _) = placed.get(at + 1) else break
    if next == path { fail refused(path, :exists) }
    if paths.is_within(next, path) {
      if mark is :value(_) { fail refused(path, :is_value) }
      if mark is :whiteout { fail refused(path, :is_whiteout) }
    }
  }

  var root: Node<V> = tree.empty_branch(:merged)
  for (path, mark) in take placed { root.write(path, node_for(mark)) }
  Layer { root: Frozen.of(root) }
}

// Returns all that a layer says, depth first and in order of name, in the form that `Layer.of`
// takes. The root is left out if it's an ordinary branch.
pub fn Layer.marks<V: Owned + Copy>(self) -> List<(Text, Mark<V>)> {
  var marks = List<(Text, Mark<V>)>()
  var pending: List<(Text, read Node<V>)> = [("", @root.value)]
  while pending.pop() is some((path, node)) {
    mark = mark_for(node)
    if not (path.is_empty() and mark is :branch) { marks.push((path, mark)) }
    :branch(branch) = node else continue
    for name in reverse branch.children.keys().sorted() {
      pending.push((paths.child(path, name), branch.children[name]))
    }
  }

  marks
}

// Returns a stack that has only an empty writable layer.
pub fn Stack.new() -> Stack<V> { Stack { lower: [], top: tree.empty_branch(:merged) } }

// Lays an empty writable layer over some others, which are given from the bottom up.
pub fn Stack.over(lower: [Layer<V>]) -> Stack<V> {
  Stack { lower: lower.map(layer => layer.root), top: tree.empty_branch(:merged) }
}

// The same, but the writable layer starts as a copy of `top`, as when saved edits are reopened.
pub fn Stack.resume<V: Owned + Copy>(lower: [Layer<V>], top: Layer<V>) -> Stack<V> {
  Stack { lower: lower.map(layer => layer.root), top: top.root.value }
}

// Counts the writable layer too.
pub fn Stack.layer_count(self) -> Int { @lower.size + 1 }

// Returns the read-only layers, from the bottom up.
pub fn Stack.lower_layers(self) -> List<Layer<V>> { @lower.map(root => Layer { root }) }

// Returns a copy of the writable layer as it is now.
pub fn Stack.top_layer<V: Owned + Copy>(self) -> Layer<V> { Layer { root: Frozen.of(@top) } }

// Makes the writable layer read-only, returns it, and starts an empty one above it.
pub fn Stack.freeze(edit self) -> ignorable Layer<V> {
  claim identical(@lower, old @lower + [result.root]) and identical(result.root.value, old @top)
  claim @shows_same_as(old self)

  root = Frozen.of(replace(edit @top, tree.empty_branch(:merged)))
  @lower.push(root)
  Layer { root }
}

// Returns the value at a path, or none if that's a branch or nothing is there.
pub fn Stack.get(self, path: Str) -> read V? {
  from self
  claim identical(
    result,
    if @sight(paths.parse(path)) is :value(value) { some(value) } else { none },
  )

  found = try view.find(@top, @lower, paths.parse(path))
  if found.node is :value(value) { value } else { none }
}

pub fn Stack.kind(self, path: Str) -> Kind? {
  claim result == @kind_seen(paths.parse(path))

  @kind_at(paths.parse(path))
}

pub fn Stack.has(self, path: Str) -> Bool {
  claim result == (@sight(paths.parse(path)) is not :absent)

  @kind(path) is not none
}

// Says which layer supplied an entry. For a branch, that's the highest layer that has it.
pub fn Stack.origin(self, path: Str) -> Origin? {
  found = try view.find(@top, @lower, paths.parse(path))
  Origin { layer: found.layer, path: paths.show(found.path) }
}

// Returns what's directly in a branch, sorted by the bytes of the names. Returns none if the path
// isn't a branch.
pub fn Stack.list(self, path: Str) -> List<Entry>? {
  claim (result is not none) == (@sight(paths.parse(path)) is :branch)
  claim if result is some(entries) { @is_listing(paths.parse(path), entries) }

  place = places.at(@top, @lower, paths.parse(path))
  if place.node() is not some(:branch(_)) { return none }
  place.children().map(((name, child)) => {
    Entry { name, kind: kind_of(child.node() else panic("a child has a node")) }
  })
}

// Calls `visit` with the path and value of everything at or under a path, depth first and in the
// order of `list`. It stops at the first call that fails.
pub fn Stack.walk<V: Owned, E>(self, path: Str, visit: fn(Str, V) fails E) fails E {
  names = paths.parse(path)
  var at = paths.show(names)

  // Each place comes with the size of its parent's path, and its own name.
  var pending: List<(Size, Str, Place<V>)> = [(at.size, "", places.at(@top, @lower, names))]
  while pending.pop() is some((parent_size, name, place)) {
    paths.step_to(edit at, parent_size, name)
    if place.node() is some(:value(value)) {
      visit(at, value)
    } else {
      var children = place.children()
      while children.pop() is some((child_name, child)) {
        pending.push((at.size, child_name, child))
      }
    }
  }
}

// Sets the value at a path, and makes any branches above it that are missing.
pub fn Stack.put(edit self, path: Str, take value: V) fails Refused {
  spec target = paths.parse(path)
  claim fails == ((old self).sight(target) is :branch or (old self).has_value_above(target))
  claim if succeeds {
    @sight(target) is :value(stored) and identical(stored, old value)
  }

  claim if succeeds { @has_branches_above(target) and @has_nothing_under(target) }

  claim @only_differs_at(target, old self)

  names = paths.parse(path)
  if @kind_at(names) is some(:branch) { fail refused(names, :is_branch) }
  @check_ancestors(names)
  @top.write(names, :value(value))
  proof wrote_leaf(self, old self, names)
  proof meaning.split_path(some(@top), names, [])
  proof branches_lead_to(self, names)
}

// Makes a branch, and any above it that are missing. If it's already there, nothing changes.
pub fn Stack.make_branch(edit self, path: Str) fails Refused {
  spec target = paths.parse(path)
  claim fails == ((old self).sight(target) is :value(_) or (old self).has_value_above(target))
  claim if succeeds { @sight(target) is :branch and @has_branches_above(target) }
  claim if (old self).sight(target) is :branch { identical(self, old self) }
  claim if (old self).sight(target) is :absent { @has_nothing_under(target) }
  claim @only_differs_at(target, old self)

  names = paths.parse(path)
  proof branches_lead_to(self, names)
  match @kind_at(names) {
    some(:branch) => {}
    some(:value) => fail refused(names, :is_value)
    none => {
      @check_ancestors(names)
      is_recreated = @top.locate(names).node is some(:whiteout)
      @top.write(names, tree.empty_branch(if is_recreated { :sealed } else { :merged }))
      proof starts_empty(self, old self, names)
      proof wrote_leaf(self, old self, names)
    }
  }
}

// Removes a value, or a branch and all that's in it.
pub fn Stack.remove(edit self, path: Str) fails Refused {
  spec target = paths.parse(path)
  claim succeeds == (target.size > 0 and (old self).sight(target) is not :absent)
  claim if succeeds { @sight(target) is :absent and @has_nothing_under(target) }
  claim @only_differs_within(target, old self)

  names = paths.parse(path)
  if names.is_empty() { fail refused(names, :is_root) }
  if @kind_at(names) is none { fail refused(names, :missing) }
  _ = @top.erase(names)
  @hide(names)
  @drop_empty_holders(paths.parent(names))
  proof leaves_hold_nothing(self, names)
}

// Moves a value or a branch to a path that's free, and makes any branches above that which are
// missing. A lower value is copied up, but a lower branch only gets a pointer to its old place, so
// the cost doesn't depend on what it holds.
pub fn Stack.rename<V: Owned + Copy>(edit self, old_path: Str, new_path: Str) fails Refused {
  spec start = paths.parse(old_path)
  spec target = paths.parse(new_path)
  claim succeeds == (old self).can_rename(start, target)
  claim if start == target { identical(self, old self) }

  // The new path shows all that the old one did, and nothing else. The old one is then gone.
  claim if succeeds {
    @shows_at(target, old self, start) and @has_branches_above(target)
  }

  claim if succeeds and start != target { @sight(start) is :absent and @has_nothing_under(start) }
  claim every at: AnyPath {
    if meaning.apart(at.names, target) and not start.is_prefix_of(at.names) {
      identical(@sight(at.names), (old self).sight(at.names))
    }
  }

  // Nothing in a branch is copied up from a lower layer, and a seal stays on it.
  claim if succeeds { @stores_under(target, old self, start) }
  claim if succeeds and (old self).is_sealed(start) { @is_sealed(target) }
  claim if succeeds { @only_moves_idle_whiteouts(target, old self, start) }

  // A branch with a pointer still inherits from its source, whether or not the layers have that.
  claim if succeeds and (old self).has_pointer(start) {
    @inherits_from(target) == (old self).inherits_from(start)
  }

  from_names = paths.parse(old_path)
  to_names = paths.parse(new_path)
  if from_names.is_empty() { fail refused(from_names, :is_root) }
  if @kind_at(from_names) is none { fail refused(from_names, :missing) }
  proof branches_lead_to(self, from_names)
  if to_names == from_names { return }
  if @kind_at(to_names) is not none { fail refused(to_names, :exists) }
  @check_ancestors(to_names)
  if paths.is_within(to_names, from_names) { fail refused(to_names, :inside_itself) }

  spec before = self
  prove meaning.apart(from_names, to_names)
  source = @top.locate(from_names).base().source(from_names)
  var node = @top.erase(from_names) else @stand_in(from_names)

  // The node stands for the entry, whether or not the writable layer had it.
  prove before.is_shown_by(from_names, node)
  @hide(from_names)
  spec emptied = self

  if edit node is :branch(branch) { @settle_base(edit branch.base, source, to_names) }

  // At its new place, the node will show just what the old path did.
  prove before.is_carried_by(from_names, node, meaning.covered(@top, to_names))
  @top.write(to_names, node)
  proof was_moved(self, before, from_names, to_names)
  proof moved_whiteouts(self, emptied, before, from_names, to_names)
  @drop_empty_holders(to_names)
  @drop_empty_holders(paths.parent(from_names))
}

// Hides what a branch gets from the lower layers, and keeps what the writable layer has in it.
pub fn Stack.seal(edit self, path: Str) fails Refused {
  spec target = paths.parse(path)
  claim succeeds == ((old self).sight(target) is :branch)
  claim if succeeds { @is_sealed(target) and @shows_only_own(target, old self) }
  claim @only_differs_within(target, old self)

  // It never brings back what was removed, changes a value or loses one of the writable layer's.
  claim every rest: AnyPath { @only_hides(target + rest.names, old self) } by {
    if succeeds { sealing_only_hides(self, old self, target, rest.names) }
  }

  names = paths.parse(path)
  @check_branch(names)
  proof meaning.split_path(some(@top), names, [])
  proof branches_lead_to(self, names)
  if names.is_empty() {
    @top.seal()
  } else {
    var node: Node<V> = @top.erase(names) else tree.empty_branch(:merged)
    node.seal()
    @top.write(names, node)
  }

  proof written_under_branches(self, names)
  proof was_sealed(self, old self, names)
  proof sealed_whiteouts(self, old self, names)
}

// Forgets what the writable layer says at and under a path, so that it shows what its parent gets
// from the layers below. The parent has to exist, unless one of that layer's whiteouts is all that
// hides the entry. Then the entry comes back with the branches that lead to it, and all else that
// the whiteout hid stays removed. Reverting the root forgets every edit.
pub fn Stack.revert(edit self, path: Str) fails Refused {
  spec target = paths.parse(path)
  spec has_parent = target.size == 0 or (old self).sight(target[..target.size - 1]) is :branch
  claim succeeds == (has_parent or (old self).is_only_hidden_by_whiteout(target))
  claim if has_parent { @shows_inherited(target, old self) }
  claim @shows_what_whiteout_hid(target, old self)
  claim if succeeds and target.size > 0 { @stored(target) is none }
  claim if target.size == 0 {
    @top is :branch(root) and root.base is :merged and root.children.size == 0
  }

  // Nothing else comes back, apart from any missing branches above the path.
  claim @only_differs_at(target, old self)
  claim if succeeds { @has_branches_above(target) }
  claim if has_parent { @only_differs_within(target, old self) }

  names = paths.parse(path)
  if names.is_empty() { return @forget_all() }
  parent = paths.parent(names)
  proof whiteouts_hide_parent(self, names)
  proof branches_lead_to(self, parent)
  match @kind_at(parent) {
    some(:branch) => @forget(names)
    some(:value) => fail refused(parent, :is_value)
    none => if not @bring_back(names) { fail refused(parent, :missing) }
  }
}

// Replaces the layers from `first` to `last`, inclusive, with one that shows the same. It keeps
// only the whiteouts, seals and pointers that the layers under it call for. If `last` is the
// writable layer, then the new one is writable.
pub fn Stack.squash<V: Owned + Copy>(edit self, first: Int, last: Int) fails NoSuchLayers {
  claim succeeds == (0 <= first <= last < (old self).layer_count())
  claim if succeeds { @layer_count() == (old self).layer_count() - (last - first) }
  claim @shows_same_as(old self)

  // The other layers stay as they are, and each whiteout in the new one hides something.
  claim if succeeds {
    identical(@lower[..first], (old @lower)[..first])
      and if last == old @lower.size {
        meaning.has_no_idle_whiteout(@top, @lower)
      } else {
        meaning.has_no_idle_whiteout(@lower[first].value, @lower[..first])
          and identical(@lower[first + 1..], (old @lower)[last + 1..])
          and identical(@top, old @top)
      }
  }

  if not 0 <= first <= last <= @lower.size {
    fail NoSuchLayers { first, last, layer_count: @layer_count() }
  }

  if last == @lower.size { return @squash_into_top(first) }
  root = Frozen.of(squash.squash(@lower[last].value, @lower[first..last], @lower[..first]))
  @lower = @lower[..first] + [root] + @lower[last + 1..]
  proof meaning.replaced_layers(@lower, old @lower, first, last)
}

// Squashes all the layers into the writable one, which then has only values and ordinary branches.
pub fn Stack.flatten<V: Owned + Copy>(edit self) {
  claim @layer_count() == 1 and @shows_same_as(old self)
  claim every at: AnyPath { @stored(at.names) is not some(:whiteout) }

  @squash_into_top(0)
}

// Puts the writable layer over other read-only layers, which are given from the bottom up. Its
// marks follow the branches that moved, and it's refused if two of them would collide. Returns the
// clashes, in the order of `walk`.
pub fn Stack.change_layers<V: Owned + Copy + Equal>(edit self, lower: [Layer<V>]) -> List<Clash>
    fails Refused {
  claim if succeeds {
    @lower.size == lower.size and every at, layer in lower { identical(@lower[at], layer.root) }
  }

  claim if succeeds { meaning.has_no_idle_whiteout(@top, @lower) }

  // Every value in the writable layer still shows.
  claim every at: AnyPath {
    if (old self).stored(at.names) is some(:value(value)) { @shows_own(value) }
  } by {
    landing.stored_is_held(old @top, at.names)
    if (old self).stored(at.names) is some(:value(value)) { held_is_shown(self, value) }
  }

  // Layers that show just what the old ones did make no difference.
  claim if meaning.show_the_same(old @lower, lower.map(layer => layer.root)) {
    succeeds and result.is_empty() and @shows_same_as(old self)
  }

  // The preview gives the same answer.
  claim succeeds == ((old self).preview_layers(lower) returns _)
  claim if succeeds {
    (old self).preview_layers(lower) returns previewed and previewed == result
  }

  roots = lower.map(layer => layer.root)
  (top, found) = @carried_over(roots)
  self = Stack { lower: roots, top }
  found
}

// Answers as `change_layers` would, and changes nothing.
pub fn Stack.preview_layers<V: Owned + Copy + Equal>(self, lower: [Layer<V>]) -> List<Clash>
    fails Refused {
  @carried_over(lower.map(layer => layer.root)).1
}
