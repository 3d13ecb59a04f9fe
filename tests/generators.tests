// Makes random paths, layers, stacks and edits for the other tests.

import random
import strata { Layer, Mark, Refused, Stack }
import ./model { Model }

pub type Step =
  | put(Text, Int)
  | make_branch(Text)
  | remove(Text)
  | rename(Text, Text)
  | seal(Text)
  | revert(Text)
  | freeze

// There are few names so that steps often meet, and one is a prefix of another.
pub const few_names: List<Text> = ["a", "a-", "b"]

pub fn any_path(edit rng: random.Rng) -> Text {
  var path = ""
  for _ in 0..=rng.below(3) { path.add("{few_names[rng.below(few_names.size)]}/") }
  path
}

pub fn used_path(edit rng: random.Rng, view: Model) -> Text {
  if rng.below(8) == 0 { any_path(edit rng) } else { view.items.key_at(rng.below(view.items.size)) }
}

pub fn any_step(edit rng: random.Rng, view: Model) -> Step {
  match rng.below(20) {
    0..=4 => :put(any_path(edit rng), rng.below(1000))
    5..=6 => :make_branch(any_path(edit rng))
    7..=9 => :remove(used_path(edit rng, view))
    10..=14 => :rename(used_path(edit rng, view), any_path(edit rng))
    15 => :seal(used_path(edit rng, view))
    16 => :revert(any_path(edit rng))
    17 => :revert(used_path(edit rng, view))
    else => :freeze
  }
}

pub fn any_mark(edit rng: random.Rng) -> (Text, Mark<Int>) {
  path = if rng.below(40) == 0 { "" } else { any_path(edit rng) }
  mark: Mark<Int> = match rng.below(10) {
    0..=3 => :value(rng.below(1000))
    4..=5 => :whiteout
    6 => :branch
    7 => :sealed
    else => :moved_from(if rng.below(10) == 0 { "" } else { any_path(edit rng) })
  }

  (path, mark)
}

// Returns a layer that was made for no stack in particular, so its markers may hide or point to
// nothing.
pub fn any_layer(edit rng: random.Rng) -> Layer<Int> {
  var marks = List<(Text, Mark<Int>)>()
  for _ in 0..rng.below(16) {
    (path, mark) = any_mark(edit rng)
    _ = Layer.of(marks + [(path, mark)]) catch _ { continue }
    marks.push((path, mark))
  }

  Layer.of(marks) catch _ { panic("each mark was accepted") }
}

pub fn any_stack(edit rng: random.Rng) -> Stack<Int> {
  var layers = List<Layer<Int>>()
  for _ in 0..rng.below(5) { layers.push(any_layer(edit rng)) }
  if rng.below(4) == 0 { Stack.resume(layers, any_layer(edit rng)) } else { Stack.over(layers) }
}

// Returns the same path, with empty names all through it.
pub fn respell(path: Str) -> Text { "/" + path.replace("/", "//") }

fn apply(edit stack: Stack<Int>, step: Step) {
  match step {
    :put(path, value) => stack.put(path, value)
    :make_branch(path) => stack.make_branch(path)
    :remove(path) => stack.remove(path)
    :rename(source, target) => stack.rename(source, target)
    :seal(path) => stack.seal(path)
    :revert(path) => stack.revert(path)
    :freeze => _ = stack.freeze()
  }
}

pub fn refusal_of(edit stack: Stack<Int>, step: Step) -> Refused? {
  apply(edit stack, step) catch refusal { return refusal }
  none
}
