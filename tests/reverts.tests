// Reverting a path, and bringing back an entry inside a removed branch.

import random
import strata { Layer, Origin, Refused, Stack }
import ./generators { any_stack, any_step, refusal_of, used_path }
import ./helpers { all_layers, contents, marks, names }
import ./model { key, parent }
import ./model_checks { expect_shows, idle_branches, idle_whiteouts, view_of }
import ./samples { fonts, stock, values }

// In the stock layer, each value is alone in its branch. This one gives them company.
fn extras() -> Layer<Text> {
  values([("music/night/frog", "croak"), ("music/theme", "march"), ("sounds/wind", "whoosh")])
}

fn expect_refused(edit stack: Stack<Text>, path: Str, refusal: Refused) {
  earlier = marks(stack)
  expect stack.revert(path) fails given and given == refusal
  expect marks(stack) == earlier
}

test "revert brings back what the lower layers have, and leaves no trace" {
  var stack = Stack.over([fonts()])
  original = contents(stack)
  stack.put("fonts/mono/bold", 10)
  stack.put("fonts/mono/wide", 11)
  stack.remove("title")
  stack.revert("fonts/mono/bold")
  expect stack.get("fonts/mono/bold") == 2 and stack.get("fonts/mono/wide") == 11

  stack.revert("fonts/mono/wide")
  stack.revert("title")
  expect contents(stack) == original and marks(stack).is_empty()

  stack.remove("fonts")
  stack.revert(each("", "fonts"))
  expect contents(stack) == original
}

test "revert keeps the branches above its path, and any seal on them" {
  var stack = Stack.over([fonts()])
  stack.put("notes/today", 10)
  stack.revert("notes/today")
  expect names(stack, "notes") == ""

  stack.remove("fonts")
  expect stack.revert("fonts/serif") fails Refused { path: "fonts", reason: :missing }
  stack.put("fonts/body", 11)
  stack.revert("fonts/body")
  expect names(stack, "fonts") == ""
}

test "reverting one end of a rename leaves the other" {
  var renamed = Stack.over([fonts()])
  renamed.rename("fonts/mono", "code")

  var without_old = copy renamed, without_new = copy renamed
  without_old.revert("fonts/mono")
  expect names(without_old, "fonts/mono") == "bold light"
    and names(without_old, "code") == "bold light"
  without_new.revert("code")
  expect contents(without_new) == "fonts/body=1 title=4" and not without_new.has("code")
}

test "reverting both ends of a rename loses the branch's edits, and keeps the new parents" {
  var stack = Stack.over([fonts()])
  stack.put("fonts/body", 10)
  stack.put("fonts/serif", 11)
  stack.rename("fonts", "ui/theme/faces")
  (first, second) = each(("fonts", "ui/theme/faces"), ("ui/theme/faces", "fonts"))
  stack.revert(first)
  stack.revert(second)
  expect contents(stack) == contents(Stack.over([fonts()]))
  expect marks(stack) == [("ui", :branch), ("ui/theme", :branch)]
}

test "reverting a path after a flatten removes it" {
  var stack = Stack.over([stock()])
  stack.put("sounds/birds", "tweet")
  stack.flatten()
  stack.revert("sounds/birds")
  expect not stack.has("sounds/birds") and names(stack, "sounds") == ""
}

test "a value comes back from a removed branch, and leaves no mark" {
  var stack = Stack.over([stock()])
  stack.remove("sounds")
  stack.revert("sounds/birds")
  expect stack.get("sounds/birds") == "chirp"
  expect stack.origin("sounds/birds") == Origin { layer: 0, path: "sounds/birds" }
  expect names(stack, "sounds") == "birds" and marks(stack).is_empty()
}

test "a whole branch comes back from a removed one" {
  var stack = Stack.over([stock(), extras()])
  stack.remove("music")
  stack.revert("music/night")
  expect names(stack, "music/night") == "frog owl"
  expect stack.origin("music/night") == Origin { layer: 1, path: "music/night" }
}

test "an entry comes back with the branches that lead to it, and without my earlier edit" {
  var stack = Stack.over([stock()])
  stack.put("art/icons/save", "tape")
  stack.remove("art")
  stack.revert("art/icons/save")
  expect stack.get("art/icons/save") == "disk"
  expect stack.kind("art") == :branch and stack.kind("art/icons") == :branch
}

test "an entry comes back inside a renamed branch" {
  var stack = Stack.over([stock()])
  stack.rename("art", "skin")
  stack.remove("skin/icons")
  stack.revert("skin/icons/save")
  expect stack.get("skin/icons/save") == "disk" and not stack.has("art")
  expect stack.origin("skin/icons/save") == Origin { layer: 0, path: "art/icons/save" }
}

test "an entry comes back at the old end of a rename" {
  var stack = Stack.over([stock()])
  stack.rename("sounds", "audio")
  stack.put("audio/birds", "tweet")
  stack.revert("sounds/birds")
  expect stack.get("sounds/birds") == "chirp" and stack.get("audio/birds") == "tweet"
}

test "an entry that came back follows an update" {
  var stack = Stack.over([stock()])
  stack.remove("sounds")
  stack.revert("sounds/birds")
  expect stack.change_layers([stock(birds: "trill")]).is_empty()
  expect stack.get("sounds/birds") == "trill"
}

test "a revert is refused unless my whiteout hides an entry there" {
  var stack = Stack.over([stock()])
  stack.remove("sounds")
  expect_refused(edit stack, "sounds/owl", Refused { path: "sounds", reason: :missing })
  stack.freeze()
  expect_refused(edit stack, "sounds/birds", Refused { path: "sounds", reason: :missing })
}

test "nothing comes back once a value or a new branch has replaced the removed one" {
  var removed = Stack.over([stock()])
  removed.remove("sounds")

  var replaced = copy removed, recreated = copy removed
  replaced.put("sounds", "off")
  expect_refused(edit replaced, "sounds/birds", Refused { path: "sounds", reason: :is_value })
  recreated.make_branch("sounds")
  recreated.revert("sounds/birds")
  expect names(recreated, "sounds") == ""
}

test "the rest of the branch stays removed, at every level" {
  var stack = Stack.over([stock(), extras()])
  stack.remove("music")
  stack.revert("music/night/owl")
  expect names(stack, "music") == "night" and names(stack, "music/night") == "owl"
  expect marks(stack) == [
    ("music", :branch),
    ("music/day", :whiteout),
    ("music/night", :branch),
    ("music/night/frog", :whiteout),
    ("music/theme", :whiteout),
  ]
}

test "the rest can be reverted one by one, which leaves no trace" {
  var stack = Stack.over([stock(), extras()])
  stack.remove("music")
  for path in ["night/owl", "day/lark", "theme", "night/frog"] {
    expect not stack.has("music/{path}")
    stack.revert("music/{path}")
    expect stack.has("music/{path}")
  }

  expect marks(stack).is_empty()
}

test "the rest of a renamed branch stays only at its new end" {
  var stack = Stack.over([stock(), extras()])
  stack.rename("sounds", "audio")
  stack.revert("sounds/birds")
  expect names(stack, "sounds") == "birds" and names(stack, "audio") == "birds wind"
}

test "what a read-only layer hides gets no whiteout, and doesn't come back" {
  mod = Layer<Text>.of([
    ("music/day", :whiteout),
    ("music/night/frog", :whiteout),
    ("music/theme", :whiteout),
  ])
  var stack = Stack.over([stock(), extras(), mod])
  stack.remove("music")
  expect_refused(edit stack, "music/night/frog", Refused { path: "music/night", reason: :missing })
  expect_refused(edit stack, "music/night/owl/call", Refused {
    path: "music/night/owl",
    reason: :missing,
  })

  stack.revert("music/night/owl")
  expect names(stack, "music/night") == "owl" and marks(stack).is_empty()
}

test "a whiteout isn't all that hides an entry if it's inside a seal" {
  saved = Layer<Text>.of([("music", :sealed), ("music/night", :whiteout)])
  var stack = Stack.resume([stock()], saved)
  expect_refused(edit stack, "music/night/owl", Refused { path: "music/night", reason: :missing })
}

test "after an update the rest is still removed, but a new entry shows" {
  var stack = Stack.over([stock(), extras()])
  stack.remove("sounds")
  stack.revert("sounds/birds")
  rain = Layer<Text>.of([("sounds/rain", :value("patter"))])
  expect stack.change_layers([stock(birds: "trill"), extras(), rain]).is_empty()
  expect stack.get("sounds/birds") == "trill" and names(stack, "sounds") == "birds rain"
}

// Random edits seldom revert what a whiteout hides, so here that's tried for each such entry.
test "reverting any entry in a removed branch brings back just that one" (seed: u64) {
  var rng = random.new(seed)
  var stack = any_stack(edit rng)
  for _ in 0..rng.below(8) {
    _ = refusal_of(edit stack, any_step(edit rng, view_of(all_layers(stack))))
  }

  _ = refusal_of(edit stack, :remove(used_path(edit rng, view_of(all_layers(stack)))))
  below = view_of(stack.lower_layers())
  marks = stack.top_layer().marks()
  unhidden = below.under(marks.filter(((_, mark)) => mark is not :whiteout))
  removed = below.under(marks)
  for path, _ in unhidden.items {
    if removed.items.has(parent(path)) { continue }
    var reverted = copy stack, view = copy removed
    reverted.revert(path)
    view.bring_back(path, unhidden)
    expect_shows(reverted, view)

    new_marks = reverted.top_layer().marks()
    expect not new_marks.any(((at, _)) => key(at).starts_with(path))
    expect new_marks.all(((at, mark)) => mark is :whiteout | :branch or marks.has((at, mark)))
    expect idle_whiteouts(below, new_marks) <= idle_whiteouts(below, marks)
    expect idle_branches(below, new_marks) <= idle_branches(below, marks)
  }
}
