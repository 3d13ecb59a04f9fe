// Where my marks land in a change of layers, and which of them are dropped.

import strata { Stack }
import ../helpers { change, contents, marks, names }
import ../samples { renaming, theme, values }

test "my edits follow a renamed branch when its mod is switched off and on" {
  var stack = Stack.over([theme(), renaming("colors", "palette")])
  stack.put("palette/sky", "red")
  stack.remove("palette/sea")
  earlier = marks(stack)
  expect change(edit stack, [theme()]) == "" and not stack.has("palette")
  expect contents(stack) == "colors/sky=red sounds/birds=chirp"
  expect stack.origin("colors/sky")?.layer == 1
  expect change(edit stack, [theme(), renaming("colors", "palette")]) == ""
    and marks(stack) == earlier
}

test "my rename follows theirs" {
  name = each("mine", "palette")
  var stack = Stack.over([theme()])
  stack.rename("colors", name)
  expect change(edit stack, [
    theme(),
    renaming("colors", "palette", [("palette/sun", :value("gold"))]),
  ]) == if name == "mine" { "" } else { "palette joined" }
  expect names(stack, name) == "sea sky sun"
  if name == "mine" {
    expect marks(stack) == [("mine", :moved_from("palette")), ("palette", :whiteout)]
  } else {
    expect marks(stack) == [("palette", :moved_from("palette"))]
  }
}

test "a seal follows its branch" {
  var stack = Stack.over([theme()])
  stack.seal("sounds")
  expect change(edit stack, [theme(), renaming("sounds", "audio")]) == ""
  expect not stack.has("sounds") and names(stack, "audio") == ""
  expect marks(stack) == [("audio", :sealed)]
}

test "my marks stay where they are if their branch could have gone to two places" {
  var stack = Stack.over([theme()])
  stack.put("colors/sky", "red")
  expect change(edit stack, [
    theme(),
    renaming("colors", "palette", [("tints", :moved_from("colors"))]),
  ]) == "colors orphaned, colors/sky orphaned"
  expect stack.get("colors/sky") == "red"
  expect stack.get("palette/sky") == "blue" and stack.get("tints/sky") == "blue"
}

test "the deepest moved branch decides, for marks and for pointers" {
  art = values([("art/colors/sky", "blue"), ("art/colors/warm/sun", "gold"), ("art/logo", "star")])
  var stack = Stack.over([art])
  stack.put("art/logo", "moon")
  stack.put("art/colors/sky", "red")
  stack.rename("art/colors/warm", "mine")
  expect change(edit stack, [art, renaming("art/colors", "ui/tints"), renaming("art", "look")])
    == ""
  expect contents(stack) == "look/logo=moon mine/sun=gold ui/tints/sky=red"
  expect marks(stack).has(("mine", :moved_from("ui/tints/warm")))
}

test "marks inside my pointer go along with it, wherever their branch went" {
  art = values([("art/colors/sky", "blue")])
  var stack = Stack.over([art])
  stack.rename("art", "mine")
  stack.put("mine/colors/sky", "red")
  expect change(edit stack, [art, renaming("art/colors", "tints")])
    == "art orphaned, mine orphaned, mine/colors orphaned, mine/colors/sky orphaned, tints revealed"
  expect contents(stack) == "mine/colors/sky=red tints/sky=blue"
}

test "ordinary branches that land on one path merge" {
  var stack = Stack.over([theme()])
  stack.put("colors/sky", "red")
  stack.put("palette/moon", "white")
  expect change(edit stack, [theme(), renaming("colors", "palette")]) == "palette joined"
  expect contents(stack) == "palette/moon=white palette/sea=teal palette/sky=red sounds/birds=chirp"
}

test "with no layers left, my own empty branches and seals stay" {
  var stack = Stack.over([theme()])
  stack.make_branch("drafts")
  stack.seal("sounds")
  stack.remove("colors/sea")
  expect change(edit stack, []) == "colors/sea orphaned, sounds orphaned"
  expect marks(stack) == [("drafts", :branch), ("sounds", :sealed)]
}

test "a whiteout inside my pointer stays only if it has something to hide there" {
  var stack = Stack.over([theme()])
  stack.rename("colors", "mine")
  stack.remove("mine/sea")
  stack.remove("mine/sky")
  expect change(edit stack, [values([("colors/sky", "blue")])]) == "mine/sea orphaned"
  expect marks(stack)
    == [("colors", :whiteout), ("mine", :moved_from("colors")), ("mine/sky", :whiteout)]
}
