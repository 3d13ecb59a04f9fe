// A slow, plain model of a stack, which holds every entry under its full path. It has no layers to
// search, and shares no logic with the package.

import strata { Entry, Kind, Mark, Origin, Reason, Refused }

pub type Item = value(Int) | branch

// Here a path has a "/" after each name, as in "a/b/", so what's under it has it as a prefix.
pub data Model { items: Map<Text, Item> = Map.of_pairs([("", Item.branch)]) }

pub fn key(path: Str) -> Text {
  path.split('/').filter(name => name != "").map(name => "{name}/").join("")
}

// Returns a path as the package gives it back.
pub fn plain(path: Str) -> Str { path.trim_suffix("/") }

pub fn parent(path: Str) -> Str {
  slash = path.trim_suffix("/").find_last('/') else return ""
  path[..slash + 1]
}

pub fn Model.kind(self, path: Str) -> Kind? {
  item = try @items.get(path)
  if item is :branch { :branch } else { :value }
}

pub fn Model.list(self, path: Str) -> List<Entry>? {
  if @kind(path) != :branch { return none }
  var entries = List<Entry>()
  for other, _ in @items {
    if other != "" and parent(other) == path {
      entries.push(Entry { name: other[path.size..other.size - 1], kind: try @kind(other) })
    }
  }

  entries.sorted_by(entry => entry.name[..])
}

// Returns the values at and under a path, depth first.
pub fn Model.walk(self, path: Str) -> List<(Text, Int)> {
  if @items.get(path) is some(:value(value)) { return [(plain(path), value)] }
  entries = @list(path) else return []
  entries.flat_map(entry => @walk("{path}{entry.name}/"))
}

fn Model.delete(edit self, path: Str) { @items.retain((other, _) => not other.starts_with(path)) }

fn Model.copy_in(edit self, path: Str, source: Model, source_path: Str) {
  for other, item in source.items {
    if other.strip_prefix(source_path) is some(rest) { @items[path + rest] = item }
  }
}

fn refused(path: Str, reason: Reason) -> Refused { Refused { path: plain(path), reason } }

fn Model.value_at_or_above(self, path: Str) -> Refused? {
  for other, item in @items {
    if item is :value(_) and path.starts_with(other) { return refused(other, :is_value) }
  }

  none
}

fn Model.add(edit self, path: Str, item: Item) {
  @items[path] = item
  if path != "" { @add(parent(path), :branch) }
}

// Each edit returns the refusal that it should get, if any.

pub fn Model.put(edit self, path: Str, value: Int) -> Refused? {
  if @kind(path) == :branch { return refused(path, :is_branch) }
  if @value_at_or_above(parent(path)) is some(refusal) { return refusal }
  @add(path, :value(value))
  none
}

pub fn Model.make_branch(edit self, path: Str) -> Refused? {
  if @value_at_or_above(path) is some(refusal) { return refusal }
  @add(path, :branch)
  none
}

pub fn Model.remove(edit self, path: Str) -> Refused? {
  if path == "" { return refused(path, :is_root) }
  if not @items.has(path) { return refused(path, :missing) }
  @delete(path)
  none
}

pub fn Model.rename(edit self, source: Str, target: Str) -> Refused? {
  if source == "" { return refused(source, :is_root) }
  if not @items.has(source) { return refused(source, :missing) }
  if source == target { return none }
  if @items.has(target) { return refused(target, :exists) }
  if @value_at_or_above(target) is some(refusal) { return refusal }
  if target.starts_with(source) { return refused(target, :inside_itself) }
  earlier = copy self
  @delete(source)
  @add(target, :branch)
  @copy_in(target, earlier, source)
  none
}

pub fn Model.why_not_a_branch(self, path: Str) -> Refused? {
  match @kind(path) {
    none => refused(path, :missing)
    some(:value) => refused(path, :is_value)
    some(:branch) => none
  }
}

// Adds the entry that another view has at a path, with all that's under it and the branches above.
pub fn Model.bring_back(edit self, path: Str, source: Model) {
  @add(path, :branch)
  @copy_in(path, source, path)
}

// Lays a layer over this view, by carrying out its marks from the root down.
pub fn Model.under(self, marks: [(Text, Mark<Int>)]) -> Model {
  var view = copy self
  for (spelled, mark) in marks {
    path = key(spelled)
    if not (mark is :branch and view.kind(path) == :branch) { view.delete(path) }
    match mark {
      :whiteout => {}
      :value(value) => view.items[path] = :value(value)
      :branch | :sealed => view.items[path] = :branch
      :moved_from(source) => {
        view.copy_in(path, self, key(source))
        view.items[path] = :branch
      }
    }
  }

  view
}

// Returns the highest layer that has a mark for a path which shows. On the way down, the path
// changes by each layer's innermost pointer above it.
pub fn origin_of(layers: [List<(Text, Mark<Int>)>], path: Str) -> Origin {
  layer = layers.size - 1
  if path == "" { return Origin { layer, path } }
  var below: Text = path
  for (spelled, mark) in layers[layer] {
    rest = path.strip_prefix(key(spelled)) else continue
    if rest == "" { return Origin { layer, path: spelled } }
    if mark is :moved_from(source) { below = key(source) + rest }
  }

  origin_of(layers[..layer], below)
}
