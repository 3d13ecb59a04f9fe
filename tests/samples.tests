// The layers that the examples start from.

import strata { Layer, Mark, Stack }

pub fn values(pairs: [(Text, Text)]) -> Layer<Text> {
  Layer.of(pairs.map(((path, value)) => (path, Mark<Text>.value(value))))
}

// Returns a layer that renames one branch, and has any other marks that are given.
pub fn renaming(source: Str, target: Str, more: [(Text, Mark<Text>)] = []) -> Layer<Text> {
  var marks: List<(Text, Mark<Text>)> = [(source, :whiteout), (target, :moved_from(source))]
  marks.extend(more)
  Layer.of(marks)
}

// A game, as the owner's examples have it.
pub fn stock(birds: Text = "chirp") -> Layer<Text> {
  values([
    ("art/icons/save", "disk"),
    ("music/day/lark", "trill"),
    ("music/night/owl", "hoot"),
    ("sounds/birds", birds),
  ])
}

// A smaller tree, for examples that need two values in one branch.
pub fn theme() -> Layer<Text> {
  values([("colors/sky", "blue"), ("colors/sea", "teal"), ("sounds/birds", "chirp")])
}

// A tree that has a value at each depth.
pub fn fonts() -> Layer<Int> {
  var stack = Stack<Int>.new()
  stack.put("fonts/body", 1)
  stack.put("fonts/mono/bold", 2)
  stack.put("fonts/mono/light", 3)
  stack.put("title", 4)
  stack.freeze()
}
