// A slow, plain model of changing the read-only layers, written from the rules in NOTES.md. It
// works on lists of marks with their full paths, and shares no logic with the package.

import strata { Clash, ClashKind, Mark }
import ./model { Model, key, parent, plain }

pub type Marks = List<(Text, Mark<Int>)>

pub type Outcome = refused(Text) | changed(Marks, List<Clash>)

fn shown_by(layers: [Marks]) -> Model {
  var view = Model {}
  for marks in layers { view = view.under(marks) }
  view
}

fn is_inside(path: Str, outer: Str) -> Bool { path != outer and path.starts_with(outer) }

fn walking_order(path: Str) -> List<Text> { path.split('/').map(name => copy name) }

// Returns the path that a layer lets through to this one, by its seals and pointers above it.
fn place_below(marks: [(Text, Mark<Int>)], path: Str) -> Text? {
  above = marks.filter(((at, mark)) => is_inside(path, key(at)) and mark is not :branch)
  (at, mark) = above.max_by(((at, _)) => key(at).size) else return path
  if mark is :moved_from(source) { key(source) + path[key(at).size..] } else { none }
}

// Returns none if these layers show no branch at the path.
fn home(layers: [Marks], path: Str) -> Text? {
  marks = try layers.last()
  own = marks.first_where(((at, _)) => key(at) == path)?.1
  source: Text? = match own {
    some(:value(_) | :whiteout) => return none
    some(:sealed) => none
    some(:moved_from(target)) => key(target)
    some(:branch) | none => place_below(marks, path)
  }

  if source is some(next) and home(layers[..layers.size - 1], next) is some(lower) { return lower }
  if own is not none or path == "" { path } else { none }
}

// Returns the old and new path of each branch that moved.
fn moves_between(old_layers: [Marks], new_layers: [Marks]) -> List<(Text, Text)> {
  after = shown_by(new_layers)
  homes = after.items.keys().filter(path => path != "").map(path => (path, home(new_layers, path)))
  shown_by(old_layers).items.filter_map((path, item) => {
    if item is not :branch or after.kind(path) == :branch { return none }
    its_home = home(old_layers, path)
    [(only, _)] = homes.filter(((_, other)) => other == its_home) else return none
    (path, only)
  })
}

fn follow(moves: [(Text, Text)], path: Str) -> Text {
  (start, end) =
    moves.filter(((at, _)) => path.starts_with(at)).max_by(((at, _)) => at.size) else return path
  end + path[start.size..]
}

// A mark, with its old and new paths, and the old path of what was below it.
data Landed { start: Text, end: Text, mark: Mark<Int>, old_place: Text?, is_holder: Bool }

fn land(top: Marks, before: Model, moves: [(Text, Text)]) -> List<Landed> {
  top.map(((at, mark)) => {
    start = key(at)
    outer =
      top.first_where(((other, kind)) => start.starts_with(key(other)) and kind is not :branch)
    leader = key(outer?.0 else start)
    old_place = place_below(top, start)
    Landed {
      start,
      end: follow(moves, leader) + start[leader.size..],
      mark,
      old_place,
      is_holder: mark is :branch and old_place is some(place) and before.kind(place) == :branch,
    }
  })
}

// Leaves out each whiteout that gives way to a pointer.
fn standing_marks(all: [Landed]) -> List<Landed> {
  all.filter(landed => {
    landed.mark is not :whiteout
      or not all.any(other => other.end == landed.end and other.mark is :moved_from(_))
  })
}

fn collisions(edits: [Landed]) -> List<Text> {
  edits
    .filter(
      outer => outer.mark is not :branch and edits.any(other => {
        if other.end == outer.end { return other.start != outer.start }
        is_inside(other.end, outer.end) and not is_inside(other.start, outer.start)
      })
    )
    .map(outer => outer.end)
}

// Redirects the pointers, and drops the whiteouts that have nothing to hide.
fn settle(edits: [Landed], after: Model, moves: [(Text, Text)]) -> Marks {
  redirected: Marks = edits.map(landed => {
    :moved_from(source) = landed.mark else return (landed.end, landed.mark)
    (landed.end, :moved_from(plain(follow(moves, key(source)))))
  })

  redirected.filter(((path, mark)) => {
    mark is not :whiteout or (place_below(redirected, path) is some(at) and after.items.has(at))
  })
}

// Returns a layer's marks as the package lists them, with the branches that lead to these edits.
fn layer_with(edits: Marks) -> Marks {
  var marks = Map.of_pairs(edits)
  for (path, _) in edits {
    var above: Str = parent(path)
    while above != "" {
      _ = marks.get_or_insert(above, :branch)
      above = parent(above)
    }
  }

  marks.keys().sorted_by(path => walking_order(path)).map(path => (plain(path), marks[path]))
}

// What the marks are judged by. `kept` has the edits that are left, at their new paths.
data Facts { before: Model, after: Model, moves: List<(Text, Text)>, kept: Marks }

// Returns the branches that my pointers lead to.
fn Facts.targets(self) -> List<Text> {
  @kept.filter_map(((_, mark)) => {
    :moved_from(source) = mark else return none
    if @after.kind(key(source)) == :branch { key(source) } else { none }
  })
}

// Whether a path is left with an ordinary branch that has edits in it.
fn Facts.holds_edits(self, path: Str) -> Bool {
  @kept.all(((at, mark)) => at != path or mark is :branch)
    and @kept.any(((at, _)) => is_inside(at, path))
}

fn Facts.is_masking(self, landed: Landed) -> Bool {
  place = place_below(@kept, landed.end) else return false
  targets = @targets()
  @after.items.any((path, item) => {
    rest = path.strip_prefix(place) else return false
    counts = match landed.mark {
      :branch => rest == "" and item is :value(_)
      :sealed | :moved_from(_) => rest != "" or item is :value(_)
      :value(mine) => rest != "" or item != :value(mine)
      :whiteout => true
    }

    is_same = landed.old_place is some(old_place) and @before.items.get(old_place + rest) == item
    is_led_to = targets.any(target => target.starts_with(place) and path.starts_with(target))
    counts and not is_same and not is_led_to
  })
}

fn Facts.is_orphaned(self, landed: Landed) -> Bool {
  place = place_below(@kept, landed.end)
  lost_entry = (landed.old_place is some(old_place) and @before.items.has(old_place))
    and not (place is some(new_place) and @after.items.has(new_place))
  lost_branch = landed.mark is :moved_from(source)
    and @before.kind(key(source)) == :branch
    and @after.kind(follow(@moves, key(source))) != :branch
  lost_names_below =
    landed.mark is :whiteout | :sealed | :moved_from(_) and @lost_names(landed.old_place, place)
  lost_source_names =
    landed.mark is :moved_from(source) and @lost_names(key(source), follow(@moves, key(source)))
  lost_entry or lost_branch or lost_names_below or lost_source_names
}

// Whether one path was a branch with entries, and another is a branch with none of their names.
fn Facts.lost_names(self, old_path: Text?, new_path: Text?) -> Bool {
  had = @before.list(old_path else return false) else return false
  has = @after.list(new_path else return false) else return false
  not had.is_empty() and not had.any(entry => has.any(other => other.name == entry.name))
}

fn Facts.is_joined(self, landed: Landed) -> Bool {
  place = place_below(@kept, landed.end)
  match landed.mark {
    :branch => not landed.is_holder and place is some(at) and @after.kind(at) == :branch
    :moved_from(source) => key(source) != landed.start and follow(@moves, key(source)) == landed.end
    else => false
  }
}

// Whether a value, whiteout, seal or pointer is at or above a path.
fn is_covered(marks: [(Text, Mark<Int>)], path: Str) -> Bool {
  marks.any(((at, mark)) => mark is not :branch and path.starts_with(key(at)))
}

fn revealed(old_marks: Marks, new_marks: Marks, moves: [(Text, Text)]) -> List<Text> {
  paths = moves
    .filter(((start, end)) => is_covered(old_marks, start) and not is_covered(new_marks, end))
    .map(((_, end)) => end)
  paths.filter(path => not paths.any(outer => is_inside(path, outer)))
}

// Returns every kind of clash that applies to each path. `top` has the marks from before the
// change.
fn Facts.judge(self, top: Marks, standing: [Landed]) -> Set<(Text, ClashKind)> {
  var found = Set<(Text, ClashKind)>()
  for landed in standing {
    if landed.is_holder and not @holds_edits(landed.end) { continue }
    if @is_masking(landed) { found.add((landed.end, :masking)) }
    if @is_orphaned(landed) { found.add((landed.end, :orphaned)) }
    if @is_joined(landed) { found.add((landed.end, :joined)) }
  }

  for path in revealed(top, @kept, @moves) { found.add((path, :revealed)) }
  found
}

// A path gets the first of these that applies to it.
const ranking: List<ClashKind> = [:masking, :orphaned, :revealed, :joined]

// Returns one clash for each path, in walking order.
fn rank(found: Set<(Text, ClashKind)>) -> List<Clash> {
  var kinds = Map<Text, ClashKind>()
  for kind in ranking {
    for (path, other) in found {
      if other == kind { _ = kinds.get_or_insert(path, kind) }
    }
  }

  paths = kinds.keys().sorted_by(path => walking_order(path))
  paths.map(path => Clash { path: plain(path), kind: kinds[path] })
}

pub fn change(old_layers: [Marks], top: Marks, new_layers: [Marks]) -> Outcome {
  before = shown_by(old_layers)
  after = shown_by(new_layers)
  moves = moves_between(old_layers, new_layers)
  standing = standing_marks(land(top, before, moves))
  edits = standing.filter(landed => not landed.is_holder)
  if collisions(edits).min_by(path => walking_order(path)) is some(path) {
    return :refused(plain(path))
  }

  kept = settle(edits, after, moves)
  :changed(layer_with(kept), rank(Facts { before, after, moves, kept }.judge(top, standing)))
}
