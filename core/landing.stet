// Carries a writable layer from one list of read-only layers to another. NOTES.md has the rules,
// and defines "below", "holder" and "edit".

part proofs/landing, proofs/unchanged

import ./meaning { AnyName, AnyPath, Sight, beneath_at, node_at, says, seen }
import ./moves { Moves }
import ./outline { Fork, Outline }
import ./tree { Base, Branch, Node }

// The marks that land on one path, and those that land under it.
pub data Landing<V: Owned> { marks: List<Carried<V>>, children: Map<Str, Landing<V>> }

// One mark, with the facts that clashes.stet judges it by.
pub data Carried<V: Owned> {
  role: Role<V>,
  is_enclosed: Bool,  // It was inside one of my seals or pointers.
  was_below: read Outline<V>?,
  led_to: read Fork<V>?,  // It's a pointer, and the old layers showed this branch there.
  led_to_itself: Bool,    // It's a pointer whose source was its own path.
  leads_to_itself: Bool,  // It's a pointer that lands on its source.
}

// A `branch` is an edit: a seal, a pointer, or an ordinary branch that had none below it.
pub type Role<V: Owned> = holder | value(read V) | whiteout | branch(Base)

// A value or a whiteout lets nothing through, just as a seal doesn't.
pub fn Role.base(self) -> Base {
  match self {
    :holder => :merged
    :value(_) | :whiteout => :sealed
    :branch(base) => base
  }
}

fn Role.is_ordinary(self) -> Bool { self is :holder | :branch(:merged) }

// Works out where each mark lands.
pub fn land<V: Owned>(top: Node<V>, before: Outline<V>, moves: Moves) -> Landing<V> {
  from top, before, moves
  claim every value: V {
    if holds(top, value) { result.has(value) }
  }

  claim if moves.is_empty() { result.is_unmoved(top, some(before), false, before) }

  var moved = Landing<V> { marks: [], children: Map() }
  var route = Route { start: [], end: [] }
  var landed = carry(top, before, false, Trip { before, moves }, edit route, edit moved)
  landed.merge(moved)
  landed
}

// What `carry` needs at every level.
type Trip<V: Owned> { before: read Outline<V>, moves: read Moves }

// The path that a mark had, and the one that it lands on. It's passed down only to tell whether a
// pointer led or leads to itself, which the rule for a joined clash asks.
type Route { start: List<Str>, end: List<Str> }

// Returns a node's mark and those that stay under it. The ones that leave go into `moved`.
// allow(may-not-terminate): each call goes one level down the tree.
fn carry<V: Owned>(
  take node: read Node<V>,
  take below: read Outline<V>?,
  is_enclosed: Bool,
  take trip: Trip<V>,
  edit route: Route,
  edit moved: Landing<V>,
) -> Landing<V> {
  claim every value: V {
    if (old moved).has(value) { moved.has(value) }
  }

  claim every value: V {
    if holds(node, value) { result.has(value) or moved.has(value) }
  }

  claim identical(route, old route)
  claim if trip.moves.is_empty() and (old route).stays() {
    identical(moved, old moved) and result.is_unmoved(node, below, is_enclosed, trip.before)
  }

  var children = Map<Str, Landing<V>>()
  if node is :branch(branch) {
    inside = trip.before.through(branch.base, below)
    encloses = is_enclosed or branch.base is not :merged
    children = carry_children(branch, inside, encloses, trip, edit route, edit moved)
  }

  Landing { marks: [trip.mark_for(node, below, is_enclosed, route)], children }
}

// allow(may-not-terminate): each call goes one level down the tree.
fn carry_children<V: Owned>(
  take branch: read Branch<V>,
  take inside: read Outline<V>?,
  are_enclosed: Bool,
  take trip: Trip<V>,
  edit route: Route,
  edit moved: Landing<V>,
) -> Map<Str, Landing<V>> {
  claim every value: V {
    if (old moved).has(value) { moved.has(value) }
  }

  claim every name, child in branch.children {
    every value: V {
      if holds(child, value) { has_under(result, name, value) or moved.has(value) }
    }
  }

  spec is_still = (old trip).moves.is_empty() and (old route).stays()
  claim identical(route, old route)
  claim if is_still { identical(moved, old moved) }
  claim every name: Text {
    if is_still {
      is_unmoved_child(
        result.get(name),
        branch.children.get(name),
        outline.child_of(inside, name),
        are_enclosed,
        trip.before,
      )
    }
  }

  var children = Map<Str, Landing<V>>()
  for name, child in branch.children {
    invariant identical(route, old route)
    invariant every other: Text {
      if is_still {
        is_unmoved_child(
          children.get(other),
          if _rest.has(other) { none } else { branch.children.get(other) },
          outline.child_of(inside, other),
          are_enclosed,
          trip.before,
        )
      }
    }

    invariant every other, done in branch.children {
      every value: V {
        if not _rest.has(other) and holds(done, value) {
          has_under(children, other, value) or moved.has(value)
        }
      }
    }

    below = outline.child(inside, name)
    route.start.push(name)
    if not are_enclosed and trip.moves.new_path(below) is some(path) {
      outer = replace(edit route.end, path)
      carried = carry(child, below, are_enclosed, trip, edit route, edit moved)
      moved.merge(under(replace(edit route.end, outer), carried))
    } else {
      route.end.push(name)
      children[name] = carry(child, below, are_enclosed, trip, edit route, edit moved)
      _ = route.end.pop()
    }

    _ = route.start.pop()
  }

  children
}

fn Trip.mark_for(
  self,
  node: Node<V>,
  below: read Outline<V>?,
  is_enclosed: Bool,
  route: Route,
) -> Carried<V> {
  from self, node, below
  claim if node is :value(value) { result.role is :value(own) and identical(own, value) }
  claim result.is_enclosed == is_enclosed
  claim if @moves.is_empty() and route.stays() {
    result.role.is_of(node) and result.fits(below, @before)
  }

  role: Role<V> = match node {
    :value(value) => :value(value)
    :whiteout => :whiteout
    :branch(branch) => match branch.base {
      :merged => if below is some(:branch(_)) { :holder } else { :branch(:merged) }
      :sealed => :branch(:sealed)
      :moved(source) => :branch(:moved(@moves.redirect(source, @before)))
    }
  }

  led_to = if node is :branch(branch) { @before.target_of(branch.base) } else { none }
  led_to_itself = node is :branch(branch) and leads_to(branch.base, route.start)
  leads_to_itself = role is :branch(base) and leads_to(base, route.end)
  Carried { role, is_enclosed, was_below: below, led_to, led_to_itself, leads_to_itself }
}

fn leads_to(base: Base, path: [Str]) -> Bool {
  base is :moved(source) and source.map(name => name[..]) == path
}

// Puts some marks at a path, under branches that have no marks of their own.
fn under<V: Owned>(take path: List<Str>, take landed: Landing<V>) -> Landing<V> {
  claim every value: V {
    if (old landed).has(value) { result.has(value) }
  }

  for name in reverse path {
    var children = Map<Str, Landing<V>>()
    children[name] = landed
    landed = Landing { marks: [], children }
  }

  landed
}

// allow(may-not-terminate): each call goes one level down the tree.
fn Landing.merge(edit self, take other: Landing<V>) {
  claim every value: V {
    if (old self).has(value) or (old other).has(value) { @has(value) }
  }

  claim if (old other).marks.size == 0 and (old other).children.size == 0 {
    identical(self, old self)
  }

  Landing { marks, children } = take other
  @marks.append(marks)
  entries = children.into_list()
  spec listed = entries
  for at, (name, child) in take entries {
    invariant every known, earlier in old @children {
      every value: V {
        if earlier.has(value) { has_under(@children, known, value) }
      }
    }

    invariant every i in 0..at {
      every value: V {
        if listed[i].1.has(value) { has_under(@children, listed[i].0, value) }
      }
    }

    if edit @children.get(name) is some(own) { own.merge(child) } else { @children[name] = child }
  }
}

// Returns the marks on this path, without any whiteouts that give way to a pointer.
pub fn Landing.standing(self) -> List<Carried<V>> {
  from self

  has_pointer = @marks.any(mark => mark.role is :branch(:moved(_)))
  @marks.filter(mark => not (has_pointer and mark.role is :whiteout))
}

fn Landing.edits(self) -> List<Carried<V>> {
  from self

  @standing().filter(mark => mark.role is not :holder)
}

// Returns the edit that a path is left with if nothing collides, or none if no edit landed on it.
fn Landing.final_edit(self) -> Role<V>? {
  from self
  claim if @marks.size == 1 {
    identical(result, if @marks[0].role is :holder { none } else { some(@marks[0].role) })
  }

  (try @edits().first()).role
}

// Returns where the names under this path come from. With no edit, it's an ordinary branch.
pub fn Landing.base(self) -> Base {
  if @final_edit() is some(role) { role.base() } else { :merged }
}

// What a mark that isn't an ordinary branch is, to the edits that land under it.
type Cover = value_or_whiteout | seal_or_pointer

fn Landing.cover(self) -> Cover? {
  claim (result is some(:value_or_whiteout)) == (@final_edit() is some(:value(_) | :whiteout))

  match try @final_edit() {
    :value(_) | :whiteout => :value_or_whiteout
    :branch(:sealed | :moved(_)) => :seal_or_pointer
    :holder | :branch(:merged) => none
  }
}

// Returns the shared or outer path of the first collision, in walking order.
pub fn Landing.collision(self) -> List<Text>? {
  claim every value: V {
    if result is none and @has(value) { @keeps(value) }
  }

  claim if @is_plain(false) { result is none }

  (try @collision_within(none)).reversed()
}

// The same, with the names from last to first. `outer` is the nearest mark above this path that
// isn't an ordinary branch, if there is one.
// allow(may-not-terminate): each call goes one level down the tree.
fn Landing.collision_within(self, outer: Cover?) -> List<Text>? {
  claim every value: V {
    if result is none and @has(value) { @keeps(value) and outer is not some(:value_or_whiteout) }
  }

  claim if outer is not some(:value_or_whiteout) and @is_plain(outer is not none) { result is none }

  if @collides_within(outer) { return some([]) }
  cover = @cover()
  for name in @children.keys().sorted() {
    var names = @children[name].collision_within(cover else outer) else continue

    // Any collision in here is with an edit that came from outside.
    if cover is not none { return some([]) }
    names.push(name)
    return names
  }

  // Nothing collided in any child, so each has kept its values.
  prove every _, child in @children {
    every value: V {
      if child.has(value) { child.keeps(value) }
    }
  }

  // And none of those values is under a value or a whiteout on this path.
  prove every _, child in @children {
    every value: V {
      if child.has(value) { @final_edit() is not some(:value(_) | :whiteout) }
    }
  }

  none
}

fn Landing.collides_within(self, outer: Cover?) -> Bool {
  claim every mark in @marks {
    if not result and mark.role is :value(_) {
      identical(@final_edit(), some(mark.role)) and outer is not some(:value_or_whiteout)
    }
  }

  claim if outer is not some(:value_or_whiteout) and @is_plain(outer is not none) { not result }

  edits = @edits()
  if edits.size > 1 and edits.any(mark => not mark.role.is_ordinary()) { return true }
  match outer {
    none => false
    some(:value_or_whiteout) => not edits.is_empty()

    // An edit from another seal or pointer comes with that one, which collides first.
    some(:seal_or_pointer) => edits.any(mark => not mark.is_enclosed)
  }
}

// Returns the new writable layer, given that nothing collides.
pub fn Landing.settle<V: Owned + Copy>(self, after: Outline<V>) -> Node<V> {
  claim result is :branch(_)
  claim needs_its_whiteouts(result, some(after), after)
  claim every value: V {
    if @keeps(value) { holds(result, value) }
  }

  claim @settles_to(some(result), some(after), after)
    or (@settles_to(none, some(after), after) and result.is_bare())

  top = @without_leftovers(after, after) else return tree.empty_branch(:merged)
  if top is not :branch(_) { panic("the root's only mark is a branch") }
  top
}

// Returns none for a whiteout with nothing to hide, and for a holder that holds no edits.
// allow(may-not-terminate): each call goes one level down the tree.
fn Landing.without_leftovers<V: Owned + Copy>(
  self,
  below: read Outline<V>?,
  after: Outline<V>,
) -> Node<V>? {
  claim if result is some(node) { needs_its_whiteouts(node, below, after) }
  claim every value: V {
    if @keeps(value) { result is some(node) and holds(node, value) }
  }

  claim @settles_to(result, below, after)

  role = @final_edit()
  if role is some(:value(value)) { return :value(value) }
  if role is some(:whiteout) {
    return if below is none { none } else { :whiteout }
  }

  base: Base = if role is some(:branch(own)) { own } else { :merged }
  inside = after.through(base, below)
  var children = Map<Text, Node<V>>()
  for name, child in @children {
    invariant every other: Text {
      if children.has(other) { @children.has(other) and not _rest.has(other) }
    }

    invariant every other, done in @children {
      _rest.has(other)
        or done.settles_to(children.get(other), outline.child_of(inside, other), after)
    }

    invariant every other, done in @children {
      every value: V {
        if not _rest.has(other) and done.keeps(value) {
          children.get(other) is some(node) and holds(node, value)
        }
      }
    }

    children[name] = child.without_leftovers(outline.child(inside, name), after) else continue
  }

  if role is none and children.is_empty() { none } else { :branch(Branch { base, children }) }
}
