// Renaming values and branches.

import strata { Layer, Stack }
import ./helpers { add_mod, change, marks, names }
import ./samples { stock }

test "a renamed branch keeps its pointer while its source is switched off" {
  var stack = Stack.over([stock()])
  stack.rename("sounds", "mine")
  expect change(edit stack, []) == "mine orphaned, sounds orphaned"
  stack.rename("mine", "ours")
  expect marks(stack) == [("ours", :moved_from("sounds"))]
  expect change(edit stack, [stock()]) == "" and stack.get("ours/birds") == "chirp"
}

test "a pointer to nothing goes if its branch is renamed back, unless a seal hides its source" {
  var stack = Stack.over([stock()])
  stack.rename("music/night", "mine")
  _ = change(edit stack, [])

  var sealed = copy stack
  stack.rename("mine", "music/night")
  expect marks(stack) == [("music", :branch), ("music/night", :branch)]

  sealed.make_branch("music")
  sealed.seal("music")
  sealed.rename("mine", "music/night")
  expect marks(sealed) == [("music", :sealed), ("music/night", :moved_from("music/night"))]
}

test "a pointer to nothing is kept where I removed a branch, and goes on hiding that" {
  var stack = Stack.over([stock()])
  stack.rename("sounds", "mine")
  _ = add_mod(edit stack, Layer.of([("sounds", :whiteout)]))
  stack.remove("art")
  stack.rename("mine", "art")
  expect marks(stack) == [("art", :moved_from("sounds"))] and names(stack, "art") == ""
}
