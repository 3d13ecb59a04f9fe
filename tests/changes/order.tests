// The order that clashes come in, and which kind a path gets if several apply.

import strata { Stack }
import ../helpers { add_mod, change, contents }
import ../samples { renaming, stock, theme, values }

test "clashes come in walking order, from the root" {
  var stack = Stack.over([values([("a/b", "1"), ("a-", "2")])])
  stack.put("a-", "3")
  stack.put("a/b", "4")
  expect change(edit stack, []) == "a orphaned, a/b orphaned, a- orphaned"
  stack.seal("")
  expect change(edit stack, [theme()]) == " masking"
  expect change(edit stack, []) == " orphaned"
}

test "revealed paths take their place in walking order, and can be removed again" {
  var stack = Stack.over([stock()])
  stack.remove("music")
  stack.put("new/a/mine", "hum")
  stack.put("new-", "1")
  lower = [stock(), renaming("music/night", "new/z/night"), renaming("music/day", "day")]
  expect change(edit stack, lower + [values([("new-", "2")])])
    == "day revealed, music orphaned, new joined, new/z/night revealed, new- masking"
  stack.remove("day")
  stack.remove("new/z/night")
  expect contents(stack) == "art/icons/save=disk new/a/mine=hum new-=1 sounds/birds=chirp"
}

test "a path that's masking and orphaned is only masking" {
  var stack = Stack.over([theme()])
  stack.rename("colors", "mine")
  expect change(edit stack, [values([("mine", "theirs")])]) == "colors orphaned, mine masking"
}

test "orphaned outranks joined" {
  var stack = Stack.over([stock()])
  stack.rename("art", "skin")
  mod = renaming("art", "skin", [("skin/icons", :whiteout)])
  expect add_mod(edit stack, mod) == "skin orphaned"
}
