// Reads and changes stacks for the other tests, through the package's public calls.

import strata { Layer, Mark, Stack }
import ./samples { stock }

// Returns the names in a branch, with spaces between them.
pub fn names<V: Owned>(stack: Stack<V>, path: Str) -> Text? {
  (try stack.list(path)).map(entry => entry.name).join(" ")
}

pub fn walked<V: Owned + Copy>(stack: Stack<V>, start: Str) -> List<(Text, V)> {
  var visits = List<(Text, V)>()
  stack.walk(start, (path, value) => visits.push((path, value)))
  visits
}

// Returns the values at and under a path, as in "a/b=1 c=2".
pub fn contents<V: Owned + Copy + Shown>(stack: Stack<V>, start: Str = "") -> Text {
  walked(stack, start).map(((path, value)) => "{path}={value}").join(" ")
}

// Returns the writable layer's marks.
pub fn marks<V: Owned + Copy>(stack: Stack<V>) -> List<(Text, Mark<V>)> {
  stack.top_layer().marks()
}

pub fn marks_of<V: Owned + Copy>(layers: [Layer<V>]) -> List<List<(Text, Mark<V>)>> {
  layers.map(layer => layer.marks())
}

pub fn all_layers<V: Owned + Copy>(stack: Stack<V>) -> List<Layer<V>> {
  stack.lower_layers() + [stack.top_layer()]
}

// Previews a change and then makes it. Returns the clashes as text.
pub fn change<V: Owned + Copy + Equal>(edit stack: Stack<V>, lower: [Layer<V>]) -> Text {
  earlier = marks_of(all_layers(stack))
  preview = stack.preview_layers(lower)
  expect marks_of(all_layers(stack)) == earlier
  expect stack.change_layers(lower) == preview
  expect marks_of(stack.lower_layers()) == marks_of(lower)
  preview.map(clash => "{clash.path} {clash.kind}").join(", ")
}

// Changes to the stock with just this mod over it.
pub fn add_mod(edit stack: Stack<Text>, mod: Layer<Text>) -> Text {
  change(edit stack, [stock(), mod])
}
