// Putting values, making branches and removing either.

import strata { Refused, Stack }
import ./helpers { contents, marks, names }
import ./samples { fonts }

test "put replaces neither a branch nor a value above it" {
  var stack = Stack.over([fonts()])
  expect stack.put("fonts", 10) fails Refused { path: "fonts", reason: :is_branch }
  expect stack.put("", 10) fails Refused { path: "", reason: :is_branch }
  expect stack.put("title/a/b", 10) fails Refused { path: "title", reason: :is_value }
  expect "{Refused { path: "fonts", reason: :is_branch }}" == "/fonts is a branch"
}

test "make_branch keeps a branch, and doesn't replace a value" {
  var stack = Stack.over([fonts()])
  stack.make_branch("fonts")
  expect names(stack, "fonts") == "body mono"
  expect stack.make_branch("title") fails Refused { path: "title", reason: :is_value }
  expect stack.make_branch("title/a") fails Refused { path: "title", reason: :is_value }
}

test "a refusal names the value that's in the way, however deep it is" {
  value = "a/".repeat(each(0..8)) + "value"
  path = value + "/b".repeat(each(1..8))
  var stack = Stack.over([fonts()])
  stack.put(value, 10)
  refusal = Refused { path: value, reason: :is_value }
  expect stack.put(path, 11) fails put_refusal and put_refusal == refusal
  expect stack.make_branch(path) fails branch_refusal and branch_refusal == refusal
  expect stack.rename("title", path) fails rename_refusal and rename_refusal == refusal
}

test "a removed entry is gone, with all that was under it" {
  lower = fonts()
  var stack = Stack.over([lower])
  stack.put("fonts/mono/wide", 10)
  stack.put("title", 11)
  stack.remove("fonts/mono")
  stack.remove("title")
  expect contents(stack) == "fonts/body=1" and names(stack, "fonts") == "body"
  expect not stack.has("fonts/mono/bold") and not stack.has("title")
  expect stack.remove("title") fails Refused { path: "title", reason: :missing }
  expect stack.remove("/") fails Refused { path: "", reason: :is_root }
  expect Stack.over([lower]).get("fonts/mono/bold") == 2
}

test "a branch that's removed and recreated starts empty" {
  var stack = Stack.over([fonts()])
  stack.remove("fonts")
  if each(false, true) { stack.freeze() }
  if each(false, true) {
    stack.put("fonts", 10)
    stack.remove("fonts")
  }

  if each(false, true) { stack.make_branch("fonts") }
  stack.make_branch("fonts/mono")
  expect names(stack, "fonts") == "mono" and names(stack, "fonts/mono") == ""
  expect not stack.has("fonts/body") and not stack.has("fonts/mono/bold")
}

test "a whiteout is written only if a lower layer has something to hide" {
  var stack = Stack.over([fonts()])
  stack.put("notes/today", 10)
  stack.put("title", 11)
  stack.remove("notes/today")
  stack.remove("notes")
  stack.remove("title")
  expect marks(stack) == [("title", :whiteout)]

  // The seal already hides the lower "fonts/body".
  stack.remove("fonts")
  stack.put("fonts/body", 12)
  stack.remove("fonts/body")
  expect marks(stack) == [("fonts", :sealed), ("title", :whiteout)]
}
