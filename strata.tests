import cores
import ./tests/helpers { contents, names }
import ./tests/samples { fonts }

test "the highest layer wins, and branches merge" {
  var stack = Stack.over([fonts()])
  stack.put("fonts/body", 10)
  stack.put("/fonts//mono/wide/", 11)
  expect stack.get("fonts/body") == 10 and stack.get("fonts/mono/wide") == 11
  expect stack.get("fonts/mono/bold") == 2 and stack.get("title") == 4
  expect stack.get("fonts") is none and stack.kind("fonts") == :branch
  expect stack.kind("") == :branch and stack.kind("title") == :value
  expect not stack.has("title/size") and not stack.has("colors")
}

test "only a slash is special in a path, and names are compared byte for byte" {
  odd_names = [" ", ".", "..", "E", "a\\b", "e", "e ", "e\u{301}", "\u{e9}"]
  var stack = Stack<Int>.new()
  for value, name in reverse odd_names { stack.put("odd/{name}", value) }
  expect names(stack, "") == "odd" and names(stack, "odd") == odd_names.join(" ")
  for value, name in odd_names { expect stack.get("odd/{name}") == value }
}

test "stacks that share a layer don't see each other's edits" {
  shared_layer = fonts()
  var first = Stack.over([shared_layer])
  first.put("title", 10)
  expect first.get("title") == 10 and Stack.over([shared_layer]).get("title") == 4
}

test "stacks on several cores can edit over one layer at the same time" {
  shared_layer = fonts()
  marks = shared_layer.marks()
  results = simulate(only: [], () => cores.map([10, 11, 12], value => {
    var stack = Stack.over([shared_layer])
    stack.put("fonts/body", value)
    stack.remove("fonts/mono")
    stack.rename("fonts", "faces")
    stack.flatten()
    contents(stack)
  }))

  expect results == ["faces/body=10 title=4", "faces/body=11 title=4", "faces/body=12 title=4"]
  expect shared_layer.marks() == marks
}

test "a value hides a lower branch, even under a higher one" {
  var middle = Stack<Int>.new(), upper = Stack<Int>.new()
  middle.put("fonts", 10)
  upper.put("fonts/serif", 11)
  stack = Stack.over([fonts(), middle.freeze(), upper.freeze()])
  expect stack.layer_count() == 4
  expect stack.get("fonts/serif") == 11 and not stack.has("fonts/body")
}

test "put replaces neither a branch nor a value above it" {
  var stack = Stack.over([fonts()])
  expect stack.put("fonts", 10) fails Refused { path: "fonts", reason: :is_branch }
  expect stack.put("", 10) fails Refused { path: "", reason: :is_branch }
  expect stack.put("title/a/b", 10) fails Refused { path: "title", reason: :is_value }
  expect "{Refused { path: "fonts", reason: :is_branch }}" == "/fonts is a branch"
}

test "a refusal names the value that's in the way, however deep it is" {
  value = "a/".repeat(each(0..8)) + "value"
  path = value + "/b".repeat(each(1..8))
  var stack = Stack.over([fonts()])
  stack.put(value, 10)
  refusal = Refused { path: value, reason: :is_value }
  expect stack.put(path, 11) fails put_refusal and put_refusal == refusal
  expect stack.make_branch(path) fails branch_refusal and branch_refusal == refusal
  expect stack.rename("title", path) fails rename_refusal and rename_refusal == refusal
}

test "a listing merges the layers, and is sorted" {
  var stack = Stack.over([fonts()])
  stack.put("fonts/body", 10)
  stack.put("fonts/Wide", 11)
  stack.make_branch("fonts/icons/small")
  expect stack.list("fonts") == [
    Entry { name: "Wide", kind: :value },
    Entry { name: "body", kind: :value },
    Entry { name: "icons", kind: :branch },
    Entry { name: "mono", kind: :branch },
  ]

  expect names(stack, "") == "fonts title" and names(stack, "fonts/icons/small") == ""
  expect stack.list("title") is none and stack.list("colors") is none
}

test "make_branch keeps a branch, and doesn't replace a value" {
  var stack = Stack.over([fonts()])
  stack.make_branch("fonts")
  expect names(stack, "fonts") == "body mono"
  expect stack.make_branch("title") fails Refused { path: "title", reason: :is_value }
  expect stack.make_branch("title/a") fails Refused { path: "title", reason: :is_value }
}

type Stopped { path: Text }

test "walk visits values in order, and stops at a failure" {
  var stack = Stack.over([fonts()])
  stack.put("fonts-old", 10)
  expect contents(stack) == "fonts/body=1 fonts/mono/bold=2 fonts/mono/light=3 fonts-old=10 title=4"
  expect stack.walk("fonts/mono", (path, _) => { fail Stopped { path } }) fails Stopped {
    path: "fonts/mono/bold",
  }
}

test "walk starts at any path, and gives each one as the stack shows it" {
  var stack = Stack.over([fonts()])
  expect contents(stack, "/fonts//body") == "fonts/body=1"
  expect contents(stack, "fonts//mono/") == "fonts/mono/bold=2 fonts/mono/light=3"
  expect contents(stack, each("colors", "title/size")) == ""

  stack.rename("fonts", "faces")
  expect contents(stack, "faces/body") == "faces/body=1"
  expect contents(stack, "faces/mono") == "faces/mono/bold=2 faces/mono/light=3"
  expect contents(stack, "fonts") == ""
}

test "a removed entry is gone, with all that was under it" {
  lower = fonts()
  var stack = Stack.over([lower])
  stack.put("fonts/mono/wide", 10)
  stack.put("title", 11)
  stack.remove("fonts/mono")
  stack.remove("title")
  expect contents(stack) == "fonts/body=1" and names(stack, "fonts") == "body"
  expect not stack.has("fonts/mono/bold") and not stack.has("title")
  expect stack.remove("title") fails Refused { path: "title", reason: :missing }
  expect stack.remove("/") fails Refused { path: "", reason: :is_root }
  expect Stack.over([lower]).get("fonts/mono/bold") == 2
}

test "a branch that's removed and recreated starts empty" {
  var stack = Stack.over([fonts()])
  stack.remove("fonts")
  if each(false, true) { stack.freeze() }
  if each(false, true) {
    stack.put("fonts", 10)
    stack.remove("fonts")
  }

  if each(false, true) { stack.make_branch("fonts") }
  stack.make_branch("fonts/mono")
  expect names(stack, "fonts") == "mono" and names(stack, "fonts/mono") == ""
  expect not stack.has("fonts/body") and not stack.has("fonts/mono/bold")
}

test "a whiteout is written only if a lower layer has something to hide" {
  var stack = Stack.over([fonts()])
  stack.put("notes/today", 10)
  stack.put("title", 11)
  stack.remove("notes/today")
  stack.remove("notes")
  stack.remove("title")
  expect stack.top_layer().marks() == [("title", :whiteout)]

  // The seal already hides the lower "fonts/body".
  stack.remove("fonts")
  stack.put("fonts/body", 12)
  stack.remove("fonts/body")
  expect stack.top_layer().marks() == [("fonts", :sealed), ("title", :whiteout)]
}

test "a layer is built from marks in any order, and can be reopened" {
  mod = Layer<Int>.of([
    ("fonts/mono/wide", :value(10)),
    ("title", :whiteout),
    ("fonts/mono", :sealed),
  ])
  expect mod.marks() == [
    ("fonts", :branch),
    ("fonts/mono", :sealed),
    ("fonts/mono/wide", :value(10)),
    ("title", :whiteout),
  ]

  var stack = Stack.resume([fonts()], mod)
  stack.remove("fonts/mono/wide")
  expect contents(stack) == "fonts/body=1"
  expect contents(Stack.over(stack.lower_layers() + [mod])) == "fonts/body=1 fonts/mono/wide=10"
}

test "edits keep a reopened layer's other marks, even those that do nothing over these layers" {
  saved = Layer<Int>.of([("ads", :whiteout), ("art", :moved_from("sprites"))])
  var stack = Stack.resume([fonts()], saved)
  stack.put("fonts/serif", 10)
  stack.remove("fonts/body")
  stack.rename("fonts", "faces")
  stack.seal("faces")
  stack.revert("faces")
  stack.revert("fonts")
  expect stack.top_layer().marks() == saved.marks()
}

test "a seal that a rename needed stays when it's renamed back" {
  var stack = Stack.over([fonts()])
  stack.put("drafts/serif", 10)
  stack.remove("fonts")
  stack.rename("drafts", "fonts")
  stack.rename("fonts", "drafts")
  expect stack.top_layer().marks().has(("drafts", :sealed))
}

test "marks that contradict each other are refused" {
  expect Layer<Int>.of([("a", :branch), ("b", :branch), ("/a/", :sealed)]) fails Refused {
    path: "a",
    reason: :exists,
  }

  expect Layer<Int>.of([("a/b/c", :branch), ("a-b", :branch), ("a", :value(1))]) fails Refused {
    path: "a",
    reason: :is_value,
  }

  expect Layer<Int>.of([("a", :whiteout), ("a/b", :value(1))]) fails Refused {
    path: "a",
    reason: :is_whiteout,
  }

  expect Layer<Int>.of([("", each(Mark<Int>.whiteout, Mark<Int>.value(1)))]) fails Refused {
    path: "",
    reason: :is_root,
  }
}

test "origin names the layer that supplied an entry" {
  var stack = Stack.over([fonts(), Layer<Int>.of([("title", :value(10))])])
  stack.put("fonts/body", 11)
  expect stack.origin("fonts/mono/bold") == Origin { layer: 0, path: "fonts/mono/bold" }
  expect stack.origin("/title") == Origin { layer: 1, path: "title" }
  expect stack.origin("fonts/body")?.layer == 2 and stack.origin("fonts")?.layer == 2
  expect stack.origin("fonts/mono")?.layer == 0 and stack.origin("colors") is none
}

test "origin gives the path where a renamed entry is stored" {
  var stack = Stack.over([fonts()])
  stack.rename("fonts", "faces")
  expect stack.origin("faces") == Origin { layer: 1, path: "faces" }
  expect stack.origin("faces/mono") == Origin { layer: 0, path: "fonts/mono" }
  expect stack.origin("fonts") is none
}

test "a branch's origin is a lower layer again once the edits in it are gone" {
  var stack = Stack.over([fonts()])
  stack.put("fonts/mono/wide", 10)
  expect stack.origin("fonts")?.layer == 1
  match each("remove", "rename", "revert") {
    "remove" => stack.remove("fonts/mono/wide")
    "rename" => stack.rename("fonts/mono/wide", "wide")
    else => stack.revert("fonts/mono/wide")
  }

  expect stack.origin("fonts/mono")?.layer == 0 and stack.origin("fonts")?.layer == 0
}

test "revert brings back what the lower layers have, and leaves no trace" {
  var stack = Stack.over([fonts()])
  original = contents(stack)
  stack.put("fonts/mono/bold", 10)
  stack.put("fonts/mono/wide", 11)
  stack.remove("title")
  stack.revert("fonts/mono/bold")
  expect stack.get("fonts/mono/bold") == 2 and stack.get("fonts/mono/wide") == 11

  stack.revert("fonts/mono/wide")
  stack.revert("title")
  expect contents(stack) == original and stack.top_layer().marks().is_empty()

  stack.remove("fonts")
  stack.revert(each("", "fonts"))
  expect contents(stack) == original
}

test "revert keeps the branches above its path, and any seal on them" {
  var stack = Stack.over([fonts()])
  stack.put("notes/today", 10)
  stack.revert("notes/today")
  expect names(stack, "notes") == ""

  stack.remove("fonts")
  expect stack.revert("fonts/serif") fails Refused { path: "fonts", reason: :missing }
  stack.put("fonts/body", 11)
  stack.revert("fonts/body")
  expect names(stack, "fonts") == ""
}

test "renaming a lower branch leaves a pointer, and copies nothing" {
  var stack = Stack.over([fonts()])
  stack.put("fonts/mono/wide", 10)
  stack.remove("fonts/mono/light")
  stack.rename("fonts", "text/faces")
  expect contents(stack)
    == "text/faces/body=1 text/faces/mono/bold=2 text/faces/mono/wide=10 title=4"
  expect stack.origin("text/faces/mono/bold") == Origin { layer: 0, path: "fonts/mono/bold" }
  expect stack.top_layer().marks() == [
    ("fonts", :whiteout),
    ("text", :branch),
    ("text/faces", :moved_from("fonts")),
    ("text/faces/mono", :branch),
    ("text/faces/mono/light", :whiteout),
    ("text/faces/mono/wide", :value(10)),
  ]

  stack.revert("text/faces/mono")
  expect names(stack, "text/faces/mono") == "bold light"
}

test "pointers are followed through several layers" {
  var stack = Stack.over([fonts()])
  stack.rename("fonts", "faces")
  if each(false, true) { stack.freeze() }
  stack.rename("faces/mono", "code")
  if each(false, true) { stack.freeze() }
  stack.rename("faces", "code/others")
  stack.rename("title", "code/title")
  expect contents(stack) == "code/bold=2 code/light=3 code/others/body=1 code/title=4"
}

test "renaming a branch back leaves no trace" {
  var stack = Stack.over([fonts()])
  stack.rename("fonts/mono", "code")
  stack.rename("code", "fonts/mono")
  expect stack.top_layer().marks().is_empty()
}

test "reverting one end of a rename leaves the other" {
  var renamed = Stack.over([fonts()])
  renamed.rename("fonts/mono", "code")

  var without_old = copy renamed, without_new = copy renamed
  without_old.revert("fonts/mono")
  expect names(without_old, "fonts/mono") == "bold light"
    and names(without_old, "code") == "bold light"
  without_new.revert("code")
  expect contents(without_new) == "fonts/body=1 title=4" and not without_new.has("code")
}

test "reverting both ends of a rename loses the branch's edits, and keeps the new parents" {
  var stack = Stack.over([fonts()])
  stack.put("fonts/body", 10)
  stack.put("fonts/serif", 11)
  stack.rename("fonts", "ui/theme/faces")
  (first, second) = each(("fonts", "ui/theme/faces"), ("ui/theme/faces", "fonts"))
  stack.revert(first)
  stack.revert(second)
  expect contents(stack) == contents(Stack.over([fonts()]))
  expect stack.top_layer().marks() == [("ui", :branch), ("ui/theme", :branch)]
}

test "renaming a branch back keeps its edits" {
  var stack = Stack.over([fonts()])
  stack.put("fonts/serif", 10)
  stack.remove("fonts/body")
  marks = stack.top_layer().marks()
  stack.rename("fonts", "faces")
  stack.rename("faces", "fonts")
  expect stack.top_layer().marks() == marks
}

test "a branch that takes a removed one's name gets none of its entries" {
  var stack = Stack.over([fonts()])
  stack.put("drafts/mono/wide", 10)
  stack.remove("fonts")
  stack.rename("drafts", "fonts")
  expect contents(stack) == "fonts/mono/wide=10 title=4"
}

test "rename overwrites nothing" {
  var stack = Stack.over([fonts()])
  expect stack.rename("fonts/body", "title") fails Refused { path: "title", reason: :exists }
  expect stack.rename("fonts", "title/a") fails Refused { path: "title", reason: :is_value }
  expect stack.rename("fonts", "fonts/a") fails Refused { path: "fonts/a", reason: :inside_itself }
  expect stack.rename("colors", "a") fails Refused { path: "colors", reason: :missing }
  expect stack.rename("", "a") fails Refused { path: "", reason: :is_root }
  stack.rename("fonts", "fonts/")
  expect stack.top_layer().marks().is_empty()
}

test "a sealed branch keeps only the writable layer's entries" {
  var stack = Stack.over([fonts()])
  stack.put("fonts/mono/wide", 10)
  stack.remove("fonts/mono/bold")
  stack.seal("fonts")
  expect contents(stack) == "fonts/mono/wide=10 title=4"
  expect stack.top_layer().marks().all(((_, mark)) => mark is not :whiteout)
  expect stack.seal("title") fails Refused { path: "title", reason: :is_value }
  expect stack.seal("colors") fails Refused { path: "colors", reason: :missing }

  stack.seal("")
  expect contents(stack) == "fonts/mono/wide=10"
  expect stack.top_layer().marks()[0] == ("", :sealed)
}

test "a branch that was moved into a sealed one keeps its entries" {
  var stack = Stack.over([fonts()])
  stack.remove("fonts/mono/bold")
  stack.rename("fonts/mono", "fonts/code")
  stack.seal("fonts")
  expect contents(stack) == "fonts/code/light=3 title=4"
}

test "a renamed branch keeps its seal, even if that has nothing to hide yet" {
  var stack = Stack<Int>.new()
  stack.put("drafts/serif", 10)
  stack.seal("drafts")
  stack.rename("drafts", "fonts")
  expect stack.top_layer().marks() == [("fonts", :sealed), ("fonts/serif", :value(10))]
  expect contents(Stack.resume([fonts()], stack.top_layer())) == "fonts/serif=10 title=4"
}

test "a squashed layer keeps the markers that the layers under it need, and no others" {
  var stack = Stack.over([fonts()])
  stack.rename("fonts", "faces")
  stack.put("draft", 10)
  stack.freeze()
  stack.rename("faces/mono", "code")
  stack.remove("draft")
  stack.freeze()
  stack.rename("code", "console")
  shown = contents(stack)
  stack.squash(1, 2)
  expect stack.layer_count() == 3 and contents(stack) == shown
  expect stack.lower_layers()[1].marks() == [
    ("code", :moved_from("fonts/mono")),
    ("faces", :moved_from("fonts")),
    ("faces/mono", :whiteout),
    ("fonts", :whiteout),
  ]

  stack.flatten()
  expect stack.layer_count() == 1 and contents(stack) == shown
  expect stack.top_layer().marks().all(((_, mark)) => mark is :value(_) | :branch)
}

test "squash refuses layers that the stack doesn't have" {
  var stack = Stack.over([fonts()])
  (first, last) = each((-1, 0), (1, 0), (0, 2), (Int.min_value(), Int.max_value()))
  expect stack.squash(first, last) fails NoSuchLayers { first, last, layer_count: 2 }
  expect stack.layer_count() == 2
}
