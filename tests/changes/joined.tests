// When a change of layers reports that the layers now have my branch or my rename too.

import strata { Layer, Stack }
import ../helpers { add_mod, marks, names }
import ../samples { renaming, stock, values }

test "my branch is joined if a mod moves or adds one at its path" {
  var stack = Stack.over([stock()])
  stack.put("audio/mine", "hum")
  expect add_mod(edit stack, renaming("sounds", "audio")) == "audio joined"
  expect names(stack, "audio") == "birds mine"

  stack = Stack.over([stock()])
  stack.make_branch("saves")
  expect add_mod(edit stack, values([("saves/x", "1")])) == "saves joined"
}

test "my rename is joined when a mod first makes the same one" {
  var stack = Stack.over([stock()])
  stack.rename("art", "skin")
  expect add_mod(edit stack, renaming("art", "skin")) == "skin joined"
  expect stack.get("skin/icons/save") == "disk"
  expect add_mod(edit stack, renaming("art", "skin")) == ""
}

test "each of my branches that's joined is reported, even inside my pointer" {
  var stack = Stack.over([stock()])
  stack.rename("music", "tunes")
  stack.make_branch("tunes/dusk/early/quiet")
  expect add_mod(edit stack, values([("music/dusk/early/thrush", "song")]))
    == "tunes/dusk joined, tunes/dusk/early joined"
}

test "a pointer is joined if it comes to its source, and not if the two move together" {
  var stack = Stack.over([stock()])
  stack.rename("music/day", "art/day")
  mod = renaming("art", "music", [("music/day/lark", :value("trill"))])
  expect add_mod(edit stack, mod) == "music/day joined"

  stack = Stack.resume([stock()], Layer.of([("art", :moved_from("art"))]))
  expect add_mod(edit stack, renaming("art", "skin")) == ""
  expect marks(stack) == [("skin", :moved_from("skin"))]
}

test "a pointer's own path is where it lands, even inside my seal" {
  var stack = Stack.over([stock()])
  stack.rename("art/icons", "ui/icons")
  stack.seal("ui")
  expect add_mod(edit stack, renaming("art", "ui")) == "ui/icons joined"
}
