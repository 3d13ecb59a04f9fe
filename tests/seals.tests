// Sealing a branch.

import strata { Refused, Stack }
import ./helpers { contents }
import ./samples { fonts }

test "a sealed branch keeps only the writable layer's entries" {
  var stack = Stack.over([fonts()])
  stack.put("fonts/mono/wide", 10)
  stack.remove("fonts/mono/bold")
  stack.seal("fonts")
  expect contents(stack) == "fonts/mono/wide=10 title=4"
  expect stack.top_layer().marks().all(((_, mark)) => mark is not :whiteout)
  expect stack.seal("title") fails Refused { path: "title", reason: :is_value }
  expect stack.seal("colors") fails Refused { path: "colors", reason: :missing }

  stack.seal("")
  expect contents(stack) == "fonts/mono/wide=10"
  expect stack.top_layer().marks()[0] == ("", :sealed)
}

test "a branch that was moved into a sealed one keeps its entries" {
  var stack = Stack.over([fonts()])
  stack.remove("fonts/mono/bold")
  stack.rename("fonts/mono", "fonts/code")
  stack.seal("fonts")
  expect contents(stack) == "fonts/code/light=3 title=4"
}
