// When a change of layers reports that my mark hides something new.

import strata { Clash, Layer, Stack }
import ../helpers { add_mod, change, contents }
import ../samples { stock, theme, values }

test "my marks mask what an update changes or adds, unless it equals my value" {
  var stack = Stack.over([theme()])
  stack.put("colors/sky", "red")
  stack.put("colors/sea", "navy")
  stack.remove("sounds")
  update = values([
    ("colors/sky", "azure"),
    ("colors/sea", "navy"),
    ("colors/sun", "gold"),
    ("sounds/birds", "chirp"),
    ("sounds/owl", "hoot"),
  ])

  expect change(edit stack, [update]) == "colors/sky masking, sounds masking"
  expect contents(stack) == "colors/sea=navy colors/sky=red colors/sun=gold"
  stack.revert("colors/sky")
  expect stack.get("colors/sky") == "azure"
}

test "an ordinary branch masks only a new value at its own path" {
  var stack = Stack.over([theme()])
  stack.put("colors/sky", "red")
  stack.make_branch("drafts")
  stack.make_branch("notes")
  update = values([("colors", "none"), ("drafts/first", "hello"), ("notes", "none")])
  expect change(edit stack, [update])
    == "colors masking, colors/sky orphaned, drafts joined, notes masking"
  expect contents(stack) == "colors/sky=red drafts/first=hello"
}

test "a seal or a pointer masks what's new inside it, and not the branch itself" {
  var stack = Stack.over([theme()])
  stack.make_branch("quiet")
  stack.seal("quiet")
  stack.rename("colors", "mine")
  path = each("mine", "quiet")
  expect stack.preview_layers([theme(), Layer.of([(path, :branch)])]).is_empty()
  expect stack.preview_layers([theme(), Layer.of([("{path}/inner", :branch)])])
    == [Clash { path, kind: :masking }]
}

test "a seal masks a new value even if I put an equal one inside it" {
  var stack = Stack.over([theme()])
  stack.seal("sounds")
  stack.put("sounds/owl", "hoot")
  expect change(edit stack, [theme(), values([("sounds/owl", "hoot")])]) == "sounds masking"
}

test "what my pointer leads to isn't masked, unless the mark is inside it" {
  var stack = Stack.over([values([("art/colors/sky", "blue"), ("art/colors/sea", "teal")])])
  stack.rename("art/colors", "mine")
  stack.remove("art")
  stack.remove("mine/sea")
  update = values([("art/colors/sea", "navy"), ("art/colors/sun", "gold")])
  expect change(edit stack, [update]) == "mine/sea masking"
  expect change(edit stack, [update, values([("art/logo", "star")])]) == "art masking"
}

// One answer for the new branch wouldn't do, since the two whiteouts had different ones below them.
test "two whiteouts that come to hide one branch are each judged by what they hid before" {
  lower = Layer<Int>.of([("a/x/v", :value(1)), ("b/x/v", :value(2))])
  mine = Layer<Int>.of([("a/x", :whiteout), ("p", :moved_from("b")), ("p/x", :whiteout)])
  mod = Layer<Int>.of([("a", :moved_from("b")), ("b", :whiteout)])
  var stack = Stack.resume([lower], mine)
  expect change(edit stack, [lower, mod]) == "a/x masking"
}

// One answer for what was below wouldn't do, since the two seals now hide different branches.
test "two seals that had nothing below them are each judged by what they hide now" {
  var stack = Stack.resume([stock()], Layer<Text>.of([("drafts", :sealed), ("saves", :sealed)]))
  expect add_mod(edit stack, Layer.of([("drafts", :branch), ("saves/x", :value("1"))]))
    == "saves masking"
}

test "a NaN that's still there hasn't changed" {
  lower = Layer<F64>.of([("limits/top", :value(0.0 / 0.0))])
  var stack = Stack.over([lower])
  stack.remove("limits")
  expect stack.preview_layers([lower]).is_empty()
  expect stack.preview_layers([Layer.of([("limits/top", :value(1.0))])]).size == 1
}

data Lamp { color: Text, range: F64 }

const nan = 0.0 / 0.0

fn with_lamp(lamp: Lamp?) -> Layer<Lamp> {
  Layer.of(if lamp is some(value) { [("lamp", :value(value))] } else { [] })
}

test "a value with a NaN in it never equals mine" {
  var stack = Stack.over([with_lamp(each(some(Lamp { color: "red", range: 1.0 }), none))])
  stack.put("lamp", Lamp { color: "green", range: nan })
  update = [with_lamp(Lamp { color: "blue", range: nan })]
  expect stack.preview_layers(update) == [Clash { path: "lamp", kind: :masking }]
  expect stack.change_layers(update) == [Clash { path: "lamp", kind: :masking }]
  expect stack.preview_layers(update).is_empty() and stack.change_layers(update).is_empty()
}

fn any_lamp() -> Lamp {
  Lamp { color: each("red", "blue"), range: each(1.0, 2.0, nan) }
}

// The model's values are all Ints, which equal themselves.
test "my value masks a changed one unless they are equal, wherever there are NaNs" {
  earlier: Lamp? = if each(false, true) { any_lamp() } else { none }
  mine = any_lamp()
  update = any_lamp()
  var stack = Stack.over([with_lamp(earlier)])
  stack.put("lamp", mine)

  has_nan = update.range.is_nan()
  is_unchanged = earlier is some(lamp)
    and if has_nan { lamp.range.is_nan() } else { lamp == update }
  is_mine = not has_nan and update == mine
  expect stack.change_layers([with_lamp(update)]).map(clash => clash.kind)
    == if is_unchanged or is_mine { [] } else { [:masking] }
}
