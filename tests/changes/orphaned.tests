// When a change of layers reports that what my mark covered or led to is gone.

import strata { Layer, Stack }
import ../helpers { add_mod, change, marks, names }
import ../samples { renaming, stock, theme, values }

fn pets() -> Layer<Text> { values([("pets/cat", "tom"), ("pets/dog", "rex")]) }

test "my edits to a mod's own entries are orphaned when the mod goes" {
  var stack = Stack.over([theme(), pets()])
  stack.remove("pets/cat")
  var with_dog = copy stack
  expect change(edit stack, [theme()]) == "pets/cat orphaned"
  expect not stack.has("pets") and marks(stack).is_empty()

  with_dog.put("pets/dog", "fido")
  expect change(edit with_dog, [theme()]) == "pets orphaned, pets/cat orphaned, pets/dog orphaned"
  expect with_dog.get("pets/dog") == "fido"
  expect marks(with_dog) == [("pets", :branch), ("pets/dog", :value("fido"))]
}

test "both ends of my rename are orphaned when its source goes" {
  var stack = Stack.over([theme()])
  stack.rename("colors", "mine")
  stack.put("mine/moon", "white")
  expect change(edit stack, [values([("sounds/birds", "chirp")])])
    == "colors orphaned, mine orphaned"
  expect names(stack, "mine") == "moon"
  expect marks(stack) == [("mine", :moved_from("colors")), ("mine/moon", :value("white"))]
}

test "my rename is orphaned by a swap of branches, but not by losing just some names" {
  var stack = Stack.over([stock()])
  stack.rename("sounds", "mine")
  swap = Layer<Text>.of([("sounds", :moved_from("art")), ("art", :moved_from("sounds"))])
  expect add_mod(edit stack, swap) == "mine orphaned, sounds orphaned"
  expect names(stack, "mine") == "icons"

  stack = Stack.over([stock()])
  stack.rename("music", "tunes")
  expect add_mod(edit stack, Layer.of([("music/day", :whiteout)])) == ""
}

test "my marks are orphaned if a mod uses a renamed branch's old name again" {
  mod = Layer<Text>.of([("audio", :moved_from("sounds")), ("sounds", :sealed)])
  var stack = Stack.over([stock()])
  stack.remove("sounds")
  expect add_mod(edit stack, mod) == "sounds orphaned"

  stack = Stack.over([stock()])
  stack.rename("sounds", "mine")
  expect add_mod(edit stack, mod) == "mine orphaned, sounds orphaned"
}

test "a seal is orphaned if its branch has lost all its names, and my other marks aren't" {
  var stack = Stack.over([stock()])
  stack.seal("art")
  stack.put("music/theme", "march")
  stack.remove("sounds")
  stack.put("sounds", "off")
  emptied = Layer<Text>.of([("art", :sealed), ("music", :sealed), ("sounds", :sealed)])
  expect add_mod(edit stack, emptied) == "art orphaned"

  // Now the branch has no names to lose.
  expect add_mod(edit stack, emptied) == ""
}

test "a pointer is orphaned by the branch below it too" {
  var stack = Stack.over([stock()])
  stack.remove("art")
  stack.rename("sounds", "art")
  expect add_mod(edit stack, Layer.of([("art/icons", :whiteout)])) == "art orphaned"
}

test "only the names directly in a branch count, whatever their kinds" {
  var stack = Stack.over([stock()])
  stack.rename("art", "skin")
  expect add_mod(edit stack, values([("art/icons", "none")])) == ""
}

// One answer for the new branch wouldn't do, since the two pointers led to different ones.
test "two pointers that come to lead to one branch are each judged by what they led to before" {
  mine = Layer<Text>.of([("p", :moved_from("art")), ("q", :moved_from("sounds"))])
  var stack = Stack.resume([stock()], mine)
  expect add_mod(edit stack, renaming("sounds", "art")) == "p orphaned"
  expect stack.get("p/birds") == "chirp" and stack.get("q/birds") == "chirp"
}

// One answer for the old branch wouldn't do, since the two marks now have different ones.
test "two marks whose branch becomes two are each judged by the one that they have now" {
  mine = Layer<Text>.of([
    ("p", :moved_from("music")),
    ("p/day", :whiteout),
    ("q", :moved_from("music/day")),
  ])

  mod = renaming("music", "tunes", [("tunes/day", :sealed), ("morning", :moved_from("music/day"))])
  var stack = Stack.resume([stock()], mine)
  expect add_mod(edit stack, mod) == "p/day orphaned" and stack.get("q/lark") == "trill"
}
