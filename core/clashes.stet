// Finds what a change of layers did to the marks that were carried over. NOTES.md has the rules.

import ./landing { Carried, Landing }
import ./outline { Fork, Outline }
import ./path_ids { PathId }
import ./paths
import ./reveals { Reveals }
import ./tree { Base, Node }

pub data Clash { path: Text, kind: ClashKind }

// The cases are in order of rank: a path gets the first one that applies to it.
pub type ClashKind =
  | masking   // The mark hides something that's new or has changed.
  | orphaned  // What the mark covered or pointed to is gone, or has none of its old names.
  | revealed  // A branch has moved here, out from under one of my marks.
  | joined    // The layers now have a branch that was mine alone, or have made my rename.

// Marks in many pointers may all be over one large branch, so each comparison of an old branch with
// a new one is remembered. Its key needs the ids of both, since two old branches can become one,
// and one can become two.
type Judge<V: Owned> {
  after: read Outline<V>,
  targets: Set<PathId>,  // The branches that my pointers lead to.

  // The answers of `has_news_inside`. There's no old id if no branch was there.
  news_by_pair: Map<(PathId?, PathId), Bool> = Map(),

  // The answers of `has_lost_names`.
  lost_names_by_pair: Map<(PathId, PathId), Bool> = Map(),
}

// A path that's still to be judged, with what each of the trees has there, if anything.
type Visit<V: Owned> {
  parent_size: Size,  // The size of its parent's path, for `paths.step_to`.
  name: Str,
  landed: read Landing<V>?,
  kept: read Node<V>?,  // This is in the new writable layer.
  below: read Outline<V>?,
  revealed: read Reveals?,
}

// Returns the clashes in walking order. `top` is the layer that `landed` settled into.
pub fn find<V: Owned + Equal>(
  landed: Landing<V>,
  top: Node<V>,
  after: Outline<V>,
  revealed: Reveals?,
) -> List<Clash> {
  spec is_same = landed.fits(some(after), after) and revealed is none
  claim if is_same { result.is_empty() }

  var judge = Judge { after, targets: pointer_targets(top, after) }
  var clashes = List<Clash>()
  var at = ""
  var pending: List<Visit<V>> = [
    Visit { parent_size: 0, name: "", landed, kept: top, below: after, revealed },
  ]
  while pending.pop() is some(visit) {
    invariant if is_same {
      clashes.is_empty() and judge.is_content() and every left in pending { left.is_quiet(after) }
    }

    paths.step_to(edit at, visit.parent_size, visit.name)
    if judge.clash_at(visit) is some(kind) { clashes.push(Clash { path: at, kind }) }

    inside = after.through(visit.base(), visit.below)
    for name in reverse visit.names() {
      invariant if is_same {
        every left in pending { left.is_quiet(after) }
      }

      pending.push(visit.child(name, at.size, inside))
    }
  }

  clashes
}

// Returns the names that lead to a mark or to a revealed path, in order. A revealed path may have
// no mark at or above it, but it still has to take its turn among those that do.
fn Visit.names(self) -> List<Str> {
  from self

  var names = List<Str>()
  if @landed is some(landed) { names = landed.children.keys() }
  if @revealed is some(:inside(others)) { names.append(others.keys()) }
  names.sort()
  names.dedup()
  names
}

fn Visit.base(self) -> Base {
  if @landed is some(landed) { landed.base() } else { :merged }
}

// `inside` is what shows through the branch at this path.
fn Visit.child(self, name: Str, path_size: Size, inside: read Outline<V>?) -> Visit<V> {
  from self, name, inside

  Visit {
    parent_size: path_size,
    name,
    landed: if @landed is some(landed) { landed.children.get(name) } else { none },
    kept: tree.child_node(@kept, name),
    below: outline.child(inside, name),
    revealed: if @revealed is some(:inside(names)) { names.get(name) } else { none },
  }
}

// Returns the marks on this path that can clash. A holder only can if it still holds edits.
fn Visit.marks_to_judge(self) -> List<Carried<V>> {
  from self
  claim every mark in result {
    @landed is some(landed) and any own in landed.marks { identical(own, mark) }
  }

  landed = @landed else return []
  holds_edits = @kept is some(node) and node.is_ordinary() and not node.is_bare()
  var marks = landed.standing()
  marks.retain(mark => holds_edits or mark.role is not :holder)
  marks
}

fn pointer_targets<V: Owned>(top: Node<V>, after: Outline<V>) -> Set<PathId> {
  var targets = Set<PathId>()
  var pending: List<read Node<V>> = [top]
  while pending.pop() is some(node) {
    :branch(branch) = node else continue
    if after.target_of(branch.base) is some(fork) { targets.add(fork.id) }
    for _, child in branch.children { pending.push(child) }
  }

  targets
}

// Returns the first kind of clash that applies to a path.
fn Judge.clash_at<V: Owned + Equal>(edit self, visit: Visit<V>) -> ClashKind? {
  spec is_same = (old self).is_content() and visit.is_quiet(old @after)
  claim identical(@after, old @after)
  claim if is_same { @is_content() and result is none }

  marks = visit.marks_to_judge()
  for kind in ClashKind.all {
    invariant identical(@after, old @after) and if is_same { @is_content() }

    applies = match kind {
      :masking => visit.below is some(entry) and marks.any(mark => @is_masking(mark, entry))
      :orphaned => marks.any(mark => @is_orphaned(mark, visit.below))
      :revealed => visit.revealed is some(:here)
      :joined => marks.any(mark => is_joined(mark, visit.below))
    }

    if applies { return kind }
  }

  none
}

fn Judge.is_orphaned(edit self, mark: Carried<V>, below: read Outline<V>?) -> Bool {
  claim identical(@after, old @after)
  claim if (old self).is_content() and mark.fits(below, old @after) { @is_content() and not result }

  if mark.was_below is not none and below is none { return true }
  if mark.led_to is some(earlier) {
    target = @after.target_of(mark.role.base()) else return true
    if @has_lost_names(earlier, target) { return true }
  }

  mark.role is :whiteout | :branch(:sealed | :moved(_))
    and mark.was_below is some(:branch(earlier))
    and below is some(:branch(fork))
    and @has_lost_names(earlier, fork)
}

// Whether an old branch had entries, and a new one has none of their names.
fn Judge.has_lost_names(edit self, was: Fork<V>, now: Fork<V>) -> Bool {
  claim identical(@after, old @after)
  claim if (old self).is_content()
      and outline.alike(some(Outline<V>.branch(was)), some(Outline<V>.branch(now))) {
    @is_content() and not result
  }

  if was.children.is_empty() { return false }
  proof outline.alike_children(
    some(Outline<V>.branch(was)),
    some(Outline<V>.branch(now)),
    was.children.key_at(0),
  )
  @lost_names_by_pair.get_or_insert_by((was.id, now.id), () => not share_a_name(was, now))
}

// This goes through the smaller branch, since many small ones may be compared with one that's
// large.
fn share_a_name<V: Owned>(a: Fork<V>, b: Fork<V>) -> Bool {
  if a.children.size <= b.children.size {
    a.children.any((name, _) => b.children.has(name))
  } else {
    b.children.any((name, _) => a.children.has(name))
  }
}

fn is_joined<V: Owned>(mark: Carried<V>, below: read Outline<V>?) -> Bool {
  // A branch that already had one below it is a holder, so it doesn't count.
  shares_my_branch = mark.role is :branch(:merged) and below is some(:branch(_))
  makes_my_rename = mark.leads_to_itself and not mark.led_to_itself
  shares_my_branch or makes_my_rename
}

fn Judge.is_masking<V: Owned + Equal>(edit self, mark: Carried<V>, below: Outline<V>) -> Bool {
  claim identical(@after, old @after)
  claim if (old self).is_content() and outline.alike(mark.was_below, some(below)) {
    @is_content() and not result
  }

  match below {
    :value(value) if mark.role is :value(mine) and mine == value => false
    :value(_) => @has_news(mark.was_below, below)
    :branch(fork) => match mark.role {
      :value(_) | :whiteout => @has_news(mark.was_below, below)
      :holder | :branch(:merged) => false
      :branch(:sealed | :moved(_)) => @has_news_inside(mark.was_below, fork)
    }
  }
}

// Whether an entry, or any under it, is new or has changed, apart from what my pointers lead to.
// allow(may-not-terminate): each call goes one level down the tree.
fn Judge.has_news<V: Owned + Equal>(edit self, was: read Outline<V>?, entry: Outline<V>) -> Bool {
  claim identical(@after, old @after)
  claim if (old self).is_content() and outline.alike(was, some(entry)) {
    @is_content() and not result
  }

  match entry {
    :value(value) => not (was is some(:value(earlier)) and is_unchanged(earlier, value))
    :branch(fork) if was is some(:branch(_)) => @has_news_inside(was, fork)
    :branch(fork) => not @targets.has(fork.id)
  }
}

fn Judge.has_news_inside<V: Owned + Equal>(
  edit self,
  was: read Outline<V>?,
  fork: Fork<V>,
) -> Bool {
  claim identical(@after, old @after)
  claim if (old self).is_content() and outline.alike(was, some(Outline<V>.branch(fork))) {
    @is_content() and not result
  }

  if @targets.has(fork.id) { return false }
  pair: (PathId?, PathId) = (if was is some(:branch(earlier)) { earlier.id } else { none }, fork.id)
  if @news_by_pair.get(pair) is some(answer) { return answer }
  has_any = fork.children.any((name, child) => {
    invariant identical(@after, old @after)
    invariant if (old self).is_content() and outline.alike(was, some(Outline<V>.branch(fork))) {
      @is_content()
    }

    proof outline.alike_children(was, some(Outline<V>.branch(fork)), name)
    @has_news(outline.child(was, name), child)
  })

  @news_by_pair[pair] = has_any
  has_any
}

// A NaN doesn't equal itself, but layers that still hold one haven't changed.
fn is_unchanged<V: Equal>(was: V, now: V) -> Bool { was == now or (was != was and now != now) }

// Whether no remembered comparison has found anything new in a branch, or that it has lost its
// names.
spec fn Judge.is_content(self) -> Bool {
  (every _, has_news in @news_by_pair { not has_news })
    and every _, has_lost in @lost_names_by_pair { not has_lost }
}

// Whether nothing has changed for the marks at and under a path.
spec fn Visit.is_quiet(self, after: Outline<V>) -> Bool {
  @revealed is none and if @landed is some(landed) { landed.fits(@below, after) }
}
