// Examples of changing the read-only layers. The numbered cases are the owner's.

import strata { Clash, Layer, Stack }
import ./helpers { change, contents, expect_collision, marks, names }
import ./samples { renaming, theme, values }

fn pets() -> Layer<Text> { values([("pets/cat", "tom"), ("pets/dog", "rex")]) }

test "case 1: an update" {
  var stack = Stack.over([theme()])
  stack.put("colors/sky", "red")
  stack.put("colors/sea", "navy")
  stack.remove("sounds")
  update = values([
    ("colors/sky", "azure"),
    ("colors/sea", "navy"),
    ("colors/sun", "gold"),
    ("sounds/birds", "chirp"),
    ("sounds/owl", "hoot"),
  ])

  expect change(edit stack, [update]) == "colors/sky masking, sounds masking"
  expect contents(stack) == "colors/sea=navy colors/sky=red colors/sun=gold"
  stack.revert("colors/sky")
  expect stack.get("colors/sky") == "azure"
}

test "case 2: a mod off and on" {
  var stack = Stack.over([theme(), renaming("colors", "palette")])
  stack.put("palette/sky", "red")
  stack.remove("palette/sea")
  earlier = marks(stack)
  expect change(edit stack, [theme()]) == "" and not stack.has("palette")
  expect contents(stack) == "colors/sky=red sounds/birds=chirp"
  expect stack.origin("colors/sky")?.layer == 1
  expect change(edit stack, [theme(), renaming("colors", "palette")]) == ""
    and marks(stack) == earlier
}

test "case 3: my rename follows theirs" {
  name = each("mine", "palette")
  var stack = Stack.over([theme()])
  stack.rename("colors", name)
  expect change(edit stack, [
    theme(),
    renaming("colors", "palette", [("palette/sun", :value("gold"))]),
  ]) == if name == "mine" { "" } else { "palette joined" }
  expect names(stack, name) == "sea sky sun"
  if name == "mine" {
    expect marks(stack) == [("mine", :moved_from("palette")), ("palette", :whiteout)]
  } else {
    expect marks(stack) == [("palette", :moved_from("palette"))]
  }
}

test "case 4: a mod's own entries go" {
  var stack = Stack.over([theme(), pets()])
  stack.remove("pets/cat")
  var with_dog = copy stack
  expect change(edit stack, [theme()]) == "pets/cat orphaned"
  expect not stack.has("pets") and marks(stack).is_empty()

  with_dog.put("pets/dog", "fido")
  expect change(edit with_dog, [theme()]) == "pets orphaned, pets/cat orphaned, pets/dog orphaned"
  expect with_dog.get("pets/dog") == "fido"
  expect marks(with_dog) == [("pets", :branch), ("pets/dog", :value("fido"))]
}

test "case 5: what I renamed goes" {
  var stack = Stack.over([theme()])
  stack.rename("colors", "mine")
  stack.put("mine/moon", "white")
  expect change(edit stack, [values([("sounds/birds", "chirp")])])
    == "colors orphaned, mine orphaned"
  expect names(stack, "mine") == "moon"
  expect marks(stack) == [("mine", :moved_from("colors")), ("mine/moon", :value("white"))]
}

test "case 6: collisions" {
  (path, value) = each(("palette/sky", "pink"), ("palette", "plain"))
  var stack = Stack.over([theme()])
  stack.put("colors/sky", "red")
  stack.put(path, value)
  expect_collision(edit stack, [theme(), renaming("colors", "palette")], path)
  expect stack.layer_count() == 2
}

test "case 7: two places it could go" {
  var stack = Stack.over([theme()])
  stack.put("colors/sky", "red")
  expect change(edit stack, [
    theme(),
    renaming("colors", "palette", [("tints", :moved_from("colors"))]),
  ]) == "colors orphaned, colors/sky orphaned"
  expect stack.get("colors/sky") == "red"
  expect stack.get("palette/sky") == "blue" and stack.get("tints/sky") == "blue"
}

test "case 8: a seal follows" {
  var stack = Stack.over([theme()])
  stack.seal("sounds")
  expect change(edit stack, [theme(), renaming("sounds", "audio")]) == ""
  expect not stack.has("sounds") and names(stack, "audio") == ""
  expect marks(stack) == [("audio", :sealed)]
}

test "the deepest moved branch decides, for marks and for pointers" {
  art = values([("art/colors/sky", "blue"), ("art/colors/warm/sun", "gold"), ("art/logo", "star")])
  var stack = Stack.over([art])
  stack.put("art/logo", "moon")
  stack.put("art/colors/sky", "red")
  stack.rename("art/colors/warm", "mine")
  expect change(edit stack, [art, renaming("art/colors", "ui/tints"), renaming("art", "look")])
    == ""
  expect contents(stack) == "look/logo=moon mine/sun=gold ui/tints/sky=red"
  expect marks(stack).has(("mine", :moved_from("ui/tints/warm")))
}

test "marks inside my pointer go along with it, wherever their branch went" {
  art = values([("art/colors/sky", "blue")])
  var stack = Stack.over([art])
  stack.rename("art", "mine")
  stack.put("mine/colors/sky", "red")
  expect change(edit stack, [art, renaming("art/colors", "tints")])
    == "art orphaned, mine orphaned, mine/colors orphaned, mine/colors/sky orphaned, tints revealed"
  expect contents(stack) == "mine/colors/sky=red tints/sky=blue"
}

test "ordinary branches that land on one path merge" {
  var stack = Stack.over([theme()])
  stack.put("colors/sky", "red")
  stack.put("palette/moon", "white")
  expect change(edit stack, [theme(), renaming("colors", "palette")]) == "palette joined"
  expect contents(stack) == "palette/moon=white palette/sea=teal palette/sky=red sounds/birds=chirp"
}

test "an edit can't land inside a seal or a pointer, and the outermost is named" {
  var stack = Stack.over([theme()])
  stack.put("colors/sky", "red")
  stack.rename("sounds", "ui")
  if each(false, true) { stack.seal("ui") }
  stack.put("ui/tints/sky", "pink")
  stack.seal("ui/tints")
  expect_collision(edit stack, [theme(), renaming("colors", "ui/tints")], "ui")
}

test "a whiteout gives way to a pointer, even one that's inside a seal" {
  var stack = Stack.over([theme()])
  stack.remove("colors")
  stack.rename("sounds", "ui/tints")
  stack.seal("ui")
  expect change(edit stack, [theme(), renaming("colors", "ui/tints")]) == "ui masking"
  expect contents(stack) == "ui/tints/birds=chirp"
}

test "with no layers left, my own empty branches and seals stay" {
  var stack = Stack.over([theme()])
  stack.make_branch("drafts")
  stack.seal("sounds")
  stack.remove("colors/sea")
  expect change(edit stack, []) == "colors/sea orphaned, sounds orphaned"
  expect marks(stack) == [("drafts", :branch), ("sounds", :sealed)]
}

test "a whiteout inside my pointer stays only if it has something to hide there" {
  var stack = Stack.over([theme()])
  stack.rename("colors", "mine")
  stack.remove("mine/sea")
  stack.remove("mine/sky")
  expect change(edit stack, [values([("colors/sky", "blue")])]) == "mine/sea orphaned"
  expect marks(stack)
    == [("colors", :whiteout), ("mine", :moved_from("colors")), ("mine/sky", :whiteout)]
}

test "an ordinary branch masks only a new value at its own path" {
  var stack = Stack.over([theme()])
  stack.put("colors/sky", "red")
  stack.make_branch("drafts")
  stack.make_branch("notes")
  update = values([("colors", "none"), ("drafts/first", "hello"), ("notes", "none")])
  expect change(edit stack, [update])
    == "colors masking, colors/sky orphaned, drafts joined, notes masking"
  expect contents(stack) == "colors/sky=red drafts/first=hello"
}

test "a seal or a pointer masks what's new inside it, and not the branch itself" {
  var stack = Stack.over([theme()])
  stack.make_branch("quiet")
  stack.seal("quiet")
  stack.rename("colors", "mine")
  path = each("mine", "quiet")
  expect stack.preview_layers([theme(), Layer.of([(path, :branch)])]).is_empty()
  expect stack.preview_layers([theme(), Layer.of([("{path}/inner", :branch)])])
    == [Clash { path, kind: :masking }]
}

test "a seal masks a new value even if I put an equal one inside it" {
  var stack = Stack.over([theme()])
  stack.seal("sounds")
  stack.put("sounds/owl", "hoot")
  expect change(edit stack, [theme(), values([("sounds/owl", "hoot")])]) == "sounds masking"
}

test "what my pointer leads to isn't masked, unless the mark is inside it" {
  var stack = Stack.over([values([("art/colors/sky", "blue"), ("art/colors/sea", "teal")])])
  stack.rename("art/colors", "mine")
  stack.remove("art")
  stack.remove("mine/sea")
  update = values([("art/colors/sea", "navy"), ("art/colors/sun", "gold")])
  expect change(edit stack, [update]) == "mine/sea masking"
  expect change(edit stack, [update, values([("art/logo", "star")])]) == "art masking"
}

test "a path that's masking and orphaned is only masking" {
  var stack = Stack.over([theme()])
  stack.rename("colors", "mine")
  expect change(edit stack, [values([("mine", "theirs")])]) == "colors orphaned, mine masking"
}

test "clashes come in walking order, from the root" {
  var stack = Stack.over([values([("a/b", "1"), ("a-", "2")])])
  stack.put("a-", "3")
  stack.put("a/b", "4")
  expect change(edit stack, []) == "a orphaned, a/b orphaned, a- orphaned"
  stack.seal("")
  expect change(edit stack, [theme()]) == " masking"
  expect change(edit stack, []) == " orphaned"
}

test "a NaN that's still there hasn't changed" {
  lower = Layer<F64>.of([("limits/top", :value(0.0 / 0.0))])
  var stack = Stack.over([lower])
  stack.remove("limits")
  expect stack.preview_layers([lower]).is_empty()
  expect stack.preview_layers([Layer.of([("limits/top", :value(1.0))])]).size == 1
}
