// The surprises that a change of layers gives no clash for, which README.md warns of.

import strata { Layer, Stack }
import ../helpers { add_mod, change, names }
import ../samples { renaming, stock, values }

test "a swap of branches that share a name goes unreported" {
  game = [stock(), values([("art/credits", "painter"), ("sounds/credits", "singer")])]
  var stack = Stack.over(game)
  stack.rename("sounds", "mine")
  swap = Layer<Text>.of([("sounds", :moved_from("art")), ("art", :moved_from("sounds"))])
  expect change(edit stack, game + [swap]) == "" and names(stack, "mine") == "credits icons"
}

test "switching off a mod that reported nothing can move my value" {
  var stack = Stack.over([stock()])
  stack.rename("sounds", "mine")
  stack.revert("sounds")
  stack.put("audio", "off")
  expect add_mod(edit stack, renaming("sounds", "audio")) == ""
  expect change(edit stack, [stock()]) == "" and stack.get("sounds") == "off"
}

test "what I removed isn't revealed if it's moved into a branch that I renamed, though it shows" {
  var stack = Stack.over([stock()])
  stack.remove("music")
  stack.rename("sounds", "mine")
  expect add_mod(edit stack, renaming("music/night", "sounds/night")) == ""
  expect stack.get("mine/night/owl") == "hoot"
}
