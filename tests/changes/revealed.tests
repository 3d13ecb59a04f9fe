// When a change of layers reports that a branch has moved out from under my marks.

import strata { Stack }
import ../helpers { add_mod, change }
import ../samples { renaming, stock, values }

test "a branch is revealed if it moves out of one that I removed or sealed" {
  var stack = Stack.over([stock()])
  if each(false, true) {
    stack.seal("music")
  } else {
    stack.remove("music")
    if each(false, true) { stack.put("night/bat", "squeak") }
  }

  expect add_mod(edit stack, renaming("music/night", "night")) == "night revealed"
  expect stack.get("night/owl") == "hoot"

  stack = Stack.over([stock()])
  stack.remove("art")
  expect add_mod(edit stack, renaming("art/icons", "icons")) == "art orphaned, icons revealed"
}

test "a branch isn't revealed if my marks still hide it" {
  var stack = Stack.over([stock()])
  stack.remove("music")
  expect add_mod(edit stack, renaming("music", "tunes")) == "" and not stack.has("tunes")

  stack = Stack.over([stock()])
  stack.remove("music")
  stack.remove("art")
  expect add_mod(edit stack, renaming("music/night", "art/night")) == "art masking"
}

test "a branch is revealed from under my value or my pointer too" {
  var stack = Stack.over([stock()])
  stack.remove("music")
  if each(false, true) { stack.put("music", "off") } else { stack.rename("art", "music") }
  expect add_mod(edit stack, renaming("music/night", "night")) == "night revealed"
}

test "a path under a revealed one isn't revealed, but it can be joined" {
  var stack = Stack.over([stock()])
  stack.remove("music")
  stack.make_branch("night/dawn")
  lower = [stock(), renaming("music/night", "night"), renaming("music/day", "night/day")]
  expect change(edit stack, lower + [values([("night/dawn/cock", "crow")])])
    == "music orphaned, night revealed, night/dawn joined"
}

test "a revealed branch is reported at its own path, and not where my pointer shows it" {
  var stack = Stack.over([stock()])
  stack.remove("music")
  stack.rename("sounds", "mine")
  stack.revert("sounds")
  expect add_mod(edit stack, renaming("music/night", "sounds/night")) == "sounds/night revealed"
}
