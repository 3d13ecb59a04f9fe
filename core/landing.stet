// Carries a writable layer from one list of read-only layers to another. NOTES.md has the rules,
// and defines "below", "holder" and "edit".

import ./outline { Outline }
import ./tree { Base, Branch, Node }

// The marks that land on one path, and those that land under it.
pub data Landing<V: Owned> { marks: List<Carried<V>>, children: Map<Str, Landing<V>> }

// One mark, with what it had in the old layers. Only a pointer can have led to a branch.
pub data Carried<V: Owned> { role: Role<V>, was_below: read Outline<V>?, led_to_branch: Bool }

// A `branch` is an edit: a seal, a pointer, or an ordinary branch that had none below it.
pub type Role<V: Owned> = holder | value(read V) | whiteout | branch(Base)

// A value or a whiteout lets nothing through, just as a seal doesn't.
pub fn Role.base(self) -> Base {
  match self {
    :holder => :merged
    :value(_) | :whiteout => :sealed
    :branch(base) => base
  }
}

// Works out where each mark lands.
pub fn land<V: Owned>(top: Node<V>, before: Outline<V>) -> Landing<V> {
  from top, before

  carry(top, before, before)
}

// allow(may-not-terminate): each call goes one level down the tree.
fn carry<V: Owned>(node: Node<V>, below: read Outline<V>?, before: Outline<V>) -> Landing<V> {
  from node, below, before

  var children = Map<Str, Landing<V>>()
  if node is :branch(branch) {
    inside = before.through(branch.base, below)
    for name, child in branch.children {
      children[name] = carry(child, outline.child(inside, name), before)
    }
  }

  role = role_of(node, below)
  led_to_branch = before.target_of(role.base()) is not none
  Landing { marks: [Carried { role, was_below: below, led_to_branch }], children }
}

fn role_of<V: Owned>(node: Node<V>, below: read Outline<V>?) -> Role<V> {
  from node

  match node {
    :value(value) => :value(value)
    :whiteout => :whiteout
    :branch(branch) if branch.base is :merged and below is some(:branch(_)) => :holder
    :branch(branch) => :branch(branch.base)
  }
}

// Returns the edit that a path is left with, or else a holder.
pub fn Landing.role(self) -> Role<V> {
  from self

  if @marks.first() is some(mark) { mark.role } else { :holder }
}

// Returns the new writable layer.
pub fn Landing.settle<V: Owned + Copy>(self, after: Outline<V>) -> Node<V> {
  @without_leftovers(after, after) else tree.empty_branch(:merged)
}

// Returns none for a whiteout with nothing to hide, and for a holder that holds no edits.
// allow(may-not-terminate): each call goes one level down the tree.
fn Landing.without_leftovers<V: Owned + Copy>(
  self,
  below: read Outline<V>?,
  after: Outline<V>,
) -> Node<V>? {
  role = @role()
  if role is :value(value) { return :value(value) }
  if role is :whiteout {
    return if below is none { none } else { :whiteout }
  }

  base = role.base()
  inside = after.through(base, below)
  var children = Map<Text, Node<V>>()
  for name, child in @children {
    children[name] = child.without_leftovers(outline.child(inside, name), after) else continue
  }

  if role is :holder and children.is_empty() { none } else { :branch(Branch { base, children }) }
}
