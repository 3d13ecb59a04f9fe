// Reading a stack: lookups, listings, walks and origins. tests/ has a file for each other subject.

import ./tests/helpers { contents, names }
import ./tests/samples { fonts }

test "the highest layer wins, and branches merge" {
  var stack = Stack.over([fonts()])
  stack.put("fonts/body", 10)
  stack.put("/fonts//mono/wide/", 11)
  expect stack.get("fonts/body") == 10 and stack.get("fonts/mono/wide") == 11
  expect stack.get("fonts/mono/bold") == 2 and stack.get("title") == 4
  expect stack.get("fonts") is none and stack.kind("fonts") == :branch
  expect stack.kind("") == :branch and stack.kind("title") == :value
  expect not stack.has("title/size") and not stack.has("colors")
}

test "only a slash is special in a path, and names are compared byte for byte" {
  odd_names = [" ", ".", "..", "E", "a\\b", "e", "e ", "e\u{301}", "\u{e9}"]
  var stack = Stack<Int>.new()
  for value, name in reverse odd_names { stack.put("odd/{name}", value) }
  expect names(stack, "") == "odd" and names(stack, "odd") == odd_names.join(" ")
  for value, name in odd_names { expect stack.get("odd/{name}") == value }
}

test "a value hides a lower branch, even under a higher one" {
  var middle = Stack<Int>.new(), upper = Stack<Int>.new()
  middle.put("fonts", 10)
  upper.put("fonts/serif", 11)
  stack = Stack.over([fonts(), middle.freeze(), upper.freeze()])
  expect stack.layer_count() == 4
  expect stack.get("fonts/serif") == 11 and not stack.has("fonts/body")
}

test "a listing merges the layers, and is sorted" {
  var stack = Stack.over([fonts()])
  stack.put("fonts/body", 10)
  stack.put("fonts/Wide", 11)
  stack.make_branch("fonts/icons/small")
  expect stack.list("fonts") == [
    Entry { name: "Wide", kind: :value },
    Entry { name: "body", kind: :value },
    Entry { name: "icons", kind: :branch },
    Entry { name: "mono", kind: :branch },
  ]

  expect names(stack, "") == "fonts title" and names(stack, "fonts/icons/small") == ""
  expect stack.list("title") is none and stack.list("colors") is none
}

type Stopped { path: Text }

test "walk visits values in order, and stops at a failure" {
  var stack = Stack.over([fonts()])
  stack.put("fonts-old", 10)
  expect contents(stack) == "fonts/body=1 fonts/mono/bold=2 fonts/mono/light=3 fonts-old=10 title=4"
  expect stack.walk("fonts/mono", (path, _) => { fail Stopped { path } }) fails Stopped {
    path: "fonts/mono/bold",
  }
}

test "walk starts at any path, and gives each one as the stack shows it" {
  var stack = Stack.over([fonts()])
  expect contents(stack, "/fonts//body") == "fonts/body=1"
  expect contents(stack, "fonts//mono/") == "fonts/mono/bold=2 fonts/mono/light=3"
  expect contents(stack, each("colors", "title/size")) == ""

  stack.rename("fonts", "faces")
  expect contents(stack, "faces/body") == "faces/body=1"
  expect contents(stack, "faces/mono") == "faces/mono/bold=2 faces/mono/light=3"
  expect contents(stack, "fonts") == ""
}

test "origin names the layer that supplied an entry" {
  var stack = Stack.over([fonts(), Layer<Int>.of([("title", :value(10))])])
  stack.put("fonts/body", 11)
  expect stack.origin("fonts/mono/bold") == Origin { layer: 0, path: "fonts/mono/bold" }
  expect stack.origin("/title") == Origin { layer: 1, path: "title" }
  expect stack.origin("fonts/body")?.layer == 2 and stack.origin("fonts")?.layer == 2
  expect stack.origin("fonts/mono")?.layer == 0 and stack.origin("colors") is none
}

test "origin gives the path where a renamed entry is stored" {
  var stack = Stack.over([fonts()])
  stack.rename("fonts", "faces")
  expect stack.origin("faces") == Origin { layer: 1, path: "faces" }
  expect stack.origin("faces/mono") == Origin { layer: 0, path: "fonts/mono" }
  expect stack.origin("fonts") is none
}

test "a branch's origin is a lower layer again once the edits in it are gone" {
  var stack = Stack.over([fonts()])
  stack.put("fonts/mono/wide", 10)
  expect stack.origin("fonts")?.layer == 1
  match each("remove", "rename", "revert") {
    "remove" => stack.remove("fonts/mono/wide")
    "rename" => stack.rename("fonts/mono/wide", "wide")
    else => stack.revert("fonts/mono/wide")
  }

  expect stack.origin("fonts/mono")?.layer == 0 and stack.origin("fonts")?.layer == 0
}
