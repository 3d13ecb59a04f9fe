// Examples of what switching a mod reports. The numbered cases are the owner's.

import strata { Layer, Stack }
import ./changes { change, contents, marks, names, renaming, values }

fn stock() -> Layer<Text> {
  values([
    ("art/icons/save", "disk"),
    ("music/day/lark", "trill"),
    ("music/night/owl", "hoot"),
    ("sounds/birds", "chirp"),
  ])
}

fn add_mod(edit stack: Stack<Text>, mod: Layer<Text>) -> Text { change(edit stack, [stock(), mod]) }

test "case 1: joined" {
  var stack = Stack.over([stock()])
  stack.put("audio/mine", "hum")
  expect add_mod(edit stack, renaming("sounds", "audio")) == "audio joined"
  expect names(stack, "audio") == "birds mine"

  stack = Stack.over([stock()])
  stack.make_branch("saves")
  expect add_mod(edit stack, values([("saves/x", "1")])) == "saves joined"
}

test "case 2: the same rename" {
  var stack = Stack.over([stock()])
  stack.rename("art", "skin")
  expect add_mod(edit stack, renaming("art", "skin")) == "skin joined"
  expect stack.get("skin/icons/save") == "disk"
  expect add_mod(edit stack, renaming("art", "skin")) == ""
}
