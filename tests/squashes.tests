// Squashing and flattening layers.

import random
import strata { NoSuchLayers, Stack }
import ./generators { any_stack, any_step, refusal_of }
import ./helpers { all_layers, change, contents, marks, marks_of, names }
import ./model_checks { expect_shows, idle_whiteouts, view_of }
import ./samples { fonts, stock }

test "a squashed layer keeps the markers that the layers under it need, and no others" {
  var stack = Stack.over([fonts()])
  stack.rename("fonts", "faces")
  stack.put("draft", 10)
  stack.freeze()
  stack.rename("faces/mono", "code")
  stack.remove("draft")
  stack.freeze()
  stack.rename("code", "console")
  shown = contents(stack)
  stack.squash(1, 2)
  expect stack.layer_count() == 3 and contents(stack) == shown
  expect stack.lower_layers()[1].marks() == [
    ("code", :moved_from("fonts/mono")),
    ("faces", :moved_from("fonts")),
    ("faces/mono", :whiteout),
    ("fonts", :whiteout),
  ]

  stack.flatten()
  expect stack.layer_count() == 1 and contents(stack) == shown
  expect marks(stack).all(((_, mark)) => mark is :value(_) | :branch)
}

test "a squash drops a pointer to nothing, so its branch stays empty when the source returns" {
  var stack = Stack.over([stock()])
  stack.rename("sounds", "mine")
  expect change(edit stack, []) == "mine orphaned, sounds orphaned"
  stack.squash(0, 0)
  expect marks(stack) == [("mine", :branch)]
  expect change(edit stack, [stock()]) == ""
  expect names(stack, "mine") == "" and stack.get("sounds/birds") == "chirp"
}

test "squash refuses layers that the stack doesn't have" {
  var stack = Stack.over([fonts()])
  (first, last) = each((-1, 0), (1, 0), (0, 2), (Int.min_value(), Int.max_value()))
  expect stack.squash(first, last) fails NoSuchLayers { first, last, layer_count: 2 }
  expect stack.layer_count() == 2
}

test "squashing any layers changes no lookup or listing" (seed: u64) {
  var rng = random.new(seed)
  var stack = any_stack(edit rng)
  for _ in 0..rng.below(40) {
    _ = refusal_of(edit stack, any_step(edit rng, view_of(all_layers(stack))))
  }

  layers = all_layers(stack)
  view = view_of(layers)
  for last in 0..layers.size {
    for first in 0..=last {
      var squashed = copy stack
      squashed.squash(first, last)
      expect_shows(squashed, view)

      left = all_layers(squashed)
      expect idle_whiteouts(view_of(left[..first]), left[first].marks()) == 0
      expect marks_of(left[..first] + left[first + 1..])
        == marks_of(layers[..first] + layers[last + 1..])
    }
  }

  stack.flatten()
  expect_shows(stack, view)
  expect marks(stack).all(((_, mark)) => mark is :value(_) | :branch)
}
