// Sealing a branch.

import strata { Refused, Stack }
import ./helpers { contents, marks, names }
import ./samples { fonts, stock }

test "a sealed branch keeps only the writable layer's entries" {
  var stack = Stack.over([fonts()])
  stack.put("fonts/mono/wide", 10)
  stack.remove("fonts/mono/bold")
  stack.seal("fonts")
  expect contents(stack) == "fonts/mono/wide=10 title=4"
  expect marks(stack).all(((_, mark)) => mark is not :whiteout)
  expect stack.seal("title") fails Refused { path: "title", reason: :is_value }
  expect stack.seal("colors") fails Refused { path: "colors", reason: :missing }

  stack.seal("")
  expect contents(stack) == "fonts/mono/wide=10"
  expect marks(stack)[0] == ("", :sealed)
}

test "a branch that was moved into a sealed one keeps its entries" {
  var stack = Stack.over([fonts()])
  stack.remove("fonts/mono/bold")
  stack.rename("fonts/mono", "fonts/code")
  stack.seal("fonts")
  expect contents(stack) == "fonts/code/light=3 title=4"
}

test "sealing a renamed branch drops its pointer and its whiteouts, and keeps its branches" {
  var stack = Stack.over([stock()])
  stack.rename("music", "tunes")
  stack.put("tunes/theme", "march")
  stack.remove("tunes/night/owl")
  stack.seal("tunes")
  expect names(stack, "tunes") == "night theme" and names(stack, "tunes/night") == ""
  expect marks(stack) == [
    ("music", :whiteout),
    ("tunes", :sealed),
    ("tunes/night", :branch),
    ("tunes/theme", :value("march")),
  ]
}
