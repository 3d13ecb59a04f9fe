// When a change of layers is refused because two of my edits would collide.

import strata { Layer, Refused, Stack }
import ../helpers { all_layers, change, contents, marks_of }
import ../samples { renaming, stock, theme }

fn expect_collision(edit stack: Stack<Text>, lower: [Layer<Text>], path: Str) {
  earlier = marks_of(all_layers(stack))
  refusal = Refused { path, reason: :collision }
  expect stack.preview_layers(lower) fails previewed and previewed == refusal
  expect stack.change_layers(lower) fails given and given == refusal
  expect marks_of(all_layers(stack)) == earlier
}

test "an edit can't land on my value, or inside it" {
  (path, value) = each(("palette/sky", "pink"), ("palette", "plain"))
  var stack = Stack.over([theme()])
  stack.put("colors/sky", "red")
  stack.put(path, value)
  expect_collision(edit stack, [theme(), renaming("colors", "palette")], path)
  expect stack.layer_count() == 2
}

test "an edit can't land inside a seal or a pointer, and the outermost is named" {
  var stack = Stack.over([theme()])
  stack.put("colors/sky", "red")
  stack.rename("sounds", "ui")
  if each(false, true) { stack.seal("ui") }
  stack.put("ui/tints/sky", "pink")
  stack.seal("ui/tints")
  expect_collision(edit stack, [theme(), renaming("colors", "ui/tints")], "ui")
}

test "two removals collide if a mod moves one branch into the other" {
  var stack = Stack.over([stock()])
  stack.remove("sounds")
  stack.remove("music")
  expect_collision(edit stack, [stock(), renaming("sounds", "music/sounds")], "music")
}

test "a whiteout gives way to a pointer, even one that's inside a seal" {
  var stack = Stack.over([theme()])
  stack.remove("colors")
  stack.rename("sounds", "ui/tints")
  stack.seal("ui")
  expect change(edit stack, [theme(), renaming("colors", "ui/tints")]) == "ui masking"
  expect contents(stack) == "ui/tints/birds=chirp"
}
