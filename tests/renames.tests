// Renaming values and branches.

import strata { Layer, Origin, Refused, Stack }
import ./helpers { add_mod, change, contents, marks, names }
import ./samples { fonts, stock }

test "renaming a lower branch leaves a pointer, and copies nothing" {
  var stack = Stack.over([fonts()])
  stack.put("fonts/mono/wide", 10)
  stack.remove("fonts/mono/light")
  stack.rename("fonts", "text/faces")
  expect contents(stack)
    == "text/faces/body=1 text/faces/mono/bold=2 text/faces/mono/wide=10 title=4"
  expect stack.origin("text/faces/mono/bold") == Origin { layer: 0, path: "fonts/mono/bold" }
  expect marks(stack) == [
    ("fonts", :whiteout),
    ("text", :branch),
    ("text/faces", :moved_from("fonts")),
    ("text/faces/mono", :branch),
    ("text/faces/mono/light", :whiteout),
    ("text/faces/mono/wide", :value(10)),
  ]

  stack.revert("text/faces/mono")
  expect names(stack, "text/faces/mono") == "bold light"
}

test "a renamed value is copied, so it stops following updates" {
  var stack = Stack.over([stock()])
  stack.rename("sounds/birds", "sounds/song")
  expect stack.origin("sounds/song") == Origin { layer: 1, path: "sounds/song" }
  expect change(edit stack, [stock(birds: "tweet")]) == "sounds/birds masking"
  expect stack.get("sounds/song") == "chirp"
}

test "pointers are followed through several layers" {
  var stack = Stack.over([fonts()])
  stack.rename("fonts", "faces")
  if each(false, true) { stack.freeze() }
  stack.rename("faces/mono", "code")
  if each(false, true) { stack.freeze() }
  stack.rename("faces", "code/others")
  stack.rename("title", "code/title")
  expect contents(stack) == "code/bold=2 code/light=3 code/others/body=1 code/title=4"
}

test "rename overwrites nothing" {
  var stack = Stack.over([fonts()])
  expect stack.rename("fonts/body", "title") fails Refused { path: "title", reason: :exists }
  expect stack.rename("fonts", "title/a") fails Refused { path: "title", reason: :is_value }
  expect stack.rename("fonts", "fonts/a") fails Refused { path: "fonts/a", reason: :inside_itself }
  expect stack.rename("colors", "a") fails Refused { path: "colors", reason: :missing }
  expect stack.rename("", "a") fails Refused { path: "", reason: :is_root }
  stack.rename("fonts", "fonts/")
  expect marks(stack).is_empty()
}

test "renaming a branch back leaves no trace" {
  var stack = Stack.over([fonts()])
  stack.rename("fonts/mono", "code")
  stack.rename("code", "fonts/mono")
  expect marks(stack).is_empty()
}

test "renaming a branch back keeps its edits" {
  var stack = Stack.over([fonts()])
  stack.put("fonts/serif", 10)
  stack.remove("fonts/body")
  earlier = marks(stack)
  stack.rename("fonts", "faces")
  stack.rename("faces", "fonts")
  expect marks(stack) == earlier
}

test "a branch that takes a removed one's name gets none of its entries" {
  var stack = Stack.over([fonts()])
  stack.put("drafts/mono/wide", 10)
  stack.remove("fonts")
  stack.rename("drafts", "fonts")
  expect contents(stack) == "fonts/mono/wide=10 title=4"
}

test "a seal that a rename needed stays when it's renamed back" {
  var stack = Stack.over([fonts()])
  stack.put("drafts/serif", 10)
  stack.remove("fonts")
  stack.rename("drafts", "fonts")
  stack.rename("fonts", "drafts")
  expect marks(stack).has(("drafts", :sealed))
}

test "a renamed branch keeps its seal, even if that has nothing to hide yet" {
  var stack = Stack<Int>.new()
  stack.put("drafts/serif", 10)
  stack.seal("drafts")
  stack.rename("drafts", "fonts")
  expect marks(stack) == [("fonts", :sealed), ("fonts/serif", :value(10))]
  expect contents(Stack.resume([fonts()], stack.top_layer())) == "fonts/serif=10 title=4"
}

test "a renamed branch keeps its pointer while its source is switched off" {
  var stack = Stack.over([stock()])
  stack.rename("sounds", "mine")
  expect change(edit stack, []) == "mine orphaned, sounds orphaned"
  stack.rename("mine", "ours")
  expect marks(stack) == [("ours", :moved_from("sounds"))]
  expect change(edit stack, [stock()]) == "" and stack.get("ours/birds") == "chirp"
}

test "a pointer to nothing goes if its branch is renamed back, unless a seal hides its source" {
  var stack = Stack.over([stock()])
  stack.rename("music/night", "mine")
  _ = change(edit stack, [])

  var sealed = copy stack
  stack.rename("mine", "music/night")
  expect marks(stack) == [("music", :branch), ("music/night", :branch)]

  sealed.make_branch("music")
  sealed.seal("music")
  sealed.rename("mine", "music/night")
  expect marks(sealed) == [("music", :sealed), ("music/night", :moved_from("music/night"))]
}

test "a pointer to nothing is kept where I removed a branch, and goes on hiding that" {
  var stack = Stack.over([stock()])
  stack.rename("sounds", "mine")
  _ = add_mod(edit stack, Layer.of([("sounds", :whiteout)]))
  stack.remove("art")
  stack.rename("mine", "art")
  expect marks(stack) == [("art", :moved_from("sounds"))] and names(stack, "art") == ""
}
