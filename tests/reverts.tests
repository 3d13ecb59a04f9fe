// Examples of reverting an entry inside a removed branch. The numbered cases are the owner's.

import strata { Layer, Origin, Refused, Stack }
import ./helpers { marks, names }
import ./samples { stock, values }

// In the stock layer, each value is alone in its branch. This one gives them company.
fn extras() -> Layer<Text> {
  values([("music/night/frog", "croak"), ("music/theme", "march"), ("sounds/wind", "whoosh")])
}

fn expect_refused(edit stack: Stack<Text>, path: Str, refusal: Refused) {
  earlier = marks(stack)
  expect stack.revert(path) fails given and given == refusal
  expect marks(stack) == earlier
}

test "case 1: a value" {
  var stack = Stack.over([stock()])
  stack.remove("sounds")
  stack.revert("sounds/birds")
  expect stack.get("sounds/birds") == "chirp"
  expect stack.origin("sounds/birds") == Origin { layer: 0, path: "sounds/birds" }
  expect names(stack, "sounds") == "birds" and marks(stack).is_empty()
}

test "case 2: a branch" {
  var stack = Stack.over([stock(), extras()])
  stack.remove("music")
  stack.revert("music/night")
  expect names(stack, "music/night") == "frog owl"
  expect stack.origin("music/night") == Origin { layer: 1, path: "music/night" }
}

test "case 3: further down" {
  var stack = Stack.over([stock()])
  stack.put("art/icons/save", "tape")
  stack.remove("art")
  stack.revert("art/icons/save")
  expect stack.get("art/icons/save") == "disk"
  expect stack.kind("art") == :branch and stack.kind("art/icons") == :branch
}

test "case 4: inside a renamed branch" {
  var stack = Stack.over([stock()])
  stack.rename("art", "skin")
  stack.remove("skin/icons")
  stack.revert("skin/icons/save")
  expect stack.get("skin/icons/save") == "disk" and not stack.has("art")
  expect stack.origin("skin/icons/save") == Origin { layer: 0, path: "art/icons/save" }
}

test "case 5: the old end of a rename" {
  var stack = Stack.over([stock()])
  stack.rename("sounds", "audio")
  stack.put("audio/birds", "tweet")
  stack.revert("sounds/birds")
  expect stack.get("sounds/birds") == "chirp" and stack.get("audio/birds") == "tweet"
}

test "case 6: it follows an update" {
  var stack = Stack.over([stock()])
  stack.remove("sounds")
  stack.revert("sounds/birds")
  expect stack.change_layers([stock(birds: "trill")]).is_empty()
  expect stack.get("sounds/birds") == "trill"
}

test "case 7: still refused" {
  var stack = Stack.over([stock()])
  stack.remove("sounds")
  expect_refused(edit stack, "sounds/owl", Refused { path: "sounds", reason: :missing })
  stack.freeze()
  expect_refused(edit stack, "sounds/birds", Refused { path: "sounds", reason: :missing })
}

test "case 8: something else is there now" {
  var removed = Stack.over([stock()])
  removed.remove("sounds")

  var replaced = copy removed, recreated = copy removed
  replaced.put("sounds", "off")
  expect_refused(edit replaced, "sounds/birds", Refused { path: "sounds", reason: :is_value })
  recreated.make_branch("sounds")
  recreated.revert("sounds/birds")
  expect names(recreated, "sounds") == ""
}

test "the rest of the branch stays removed, at every level" {
  var stack = Stack.over([stock(), extras()])
  stack.remove("music")
  stack.revert("music/night/owl")
  expect names(stack, "music") == "night" and names(stack, "music/night") == "owl"
  expect marks(stack) == [
    ("music", :branch),
    ("music/day", :whiteout),
    ("music/night", :branch),
    ("music/night/frog", :whiteout),
    ("music/theme", :whiteout),
  ]
}

test "the rest can be reverted one by one, which leaves no trace" {
  var stack = Stack.over([stock(), extras()])
  stack.remove("music")
  for path in ["night/owl", "day/lark", "theme", "night/frog"] {
    expect not stack.has("music/{path}")
    stack.revert("music/{path}")
    expect stack.has("music/{path}")
  }

  expect marks(stack).is_empty()
}

test "the rest of a renamed branch stays only at its new end" {
  var stack = Stack.over([stock(), extras()])
  stack.rename("sounds", "audio")
  stack.revert("sounds/birds")
  expect names(stack, "sounds") == "birds" and names(stack, "audio") == "birds wind"
}

test "what a read-only layer hides gets no whiteout, and doesn't come back" {
  mod = Layer<Text>.of([
    ("music/day", :whiteout),
    ("music/night/frog", :whiteout),
    ("music/theme", :whiteout),
  ])
  var stack = Stack.over([stock(), extras(), mod])
  stack.remove("music")
  expect_refused(edit stack, "music/night/frog", Refused { path: "music/night", reason: :missing })
  expect_refused(edit stack, "music/night/owl/call", Refused {
    path: "music/night/owl",
    reason: :missing,
  })

  stack.revert("music/night/owl")
  expect names(stack, "music/night") == "owl" and marks(stack).is_empty()
}

test "a whiteout isn't all that hides an entry if it's inside a seal" {
  saved = Layer<Text>.of([("music", :sealed), ("music/night", :whiteout)])
  var stack = Stack.resume([stock()], saved)
  expect_refused(edit stack, "music/night/owl", Refused { path: "music/night", reason: :missing })
}

test "after an update the rest is still removed, but a new entry shows" {
  var stack = Stack.over([stock(), extras()])
  stack.remove("sounds")
  stack.revert("sounds/birds")
  rain = Layer<Text>.of([("sounds/rain", :value("patter"))])
  expect stack.change_layers([stock(birds: "trill"), extras(), rain]).is_empty()
  expect stack.get("sounds/birds") == "trill" and names(stack, "sounds") == "birds rain"
}
