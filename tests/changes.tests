// Examples of changing the read-only layers. The numbered cases are the owner's.

import strata { Clash, Layer, Mark, Stack }

fn values(pairs: [(Text, Text)]) -> Layer<Text> {
  Layer.of(pairs.map(((path, value)) => (path, Mark<Text>.value(value))))
}

fn stock() -> Layer<Text> {
  values([("colors/sky", "blue"), ("colors/sea", "teal"), ("sounds/birds", "chirp")])
}

fn pets() -> Layer<Text> { values([("pets/cat", "tom"), ("pets/dog", "rex")]) }

fn contents(stack: Stack<Text>) -> Text {
  var lines = List<Text>()
  stack.walk("", (path, value) => lines.push("{path}={value}"))
  lines.join(" ")
}

fn names(stack: Stack<Text>, path: Str) -> Text? {
  (try stack.list(path)).map(entry => entry.name).join(" ")
}

fn marks(stack: Stack<Text>) -> List<(Text, Mark<Text>)> { stack.top_layer().marks() }

fn all_marks(layers: [Layer<Text>]) -> List<List<(Text, Mark<Text>)>> {
  layers.map(layer => layer.marks())
}

// Previews a change and then makes it. Returns the clashes as text.
fn change(edit stack: Stack<Text>, lower: [Layer<Text>]) -> Text {
  earlier = all_marks(stack.lower_layers() + [stack.top_layer()])
  preview = stack.preview_layers(lower)
  expect all_marks(stack.lower_layers() + [stack.top_layer()]) == earlier
  expect stack.change_layers(lower) == preview
  expect all_marks(stack.lower_layers()) == all_marks(lower)
  preview.map(clash => "{clash.path} {clash.kind}").join(", ")
}

test "case 1: an update" {
  var stack = Stack.over([stock()])
  stack.put("colors/sky", "red")
  stack.put("colors/sea", "navy")
  stack.remove("sounds")
  update = values([
    ("colors/sky", "azure"),
    ("colors/sea", "navy"),
    ("colors/sun", "gold"),
    ("sounds/birds", "chirp"),
    ("sounds/owl", "hoot"),
  ])

  expect change(edit stack, [update]) == "colors/sky masking, sounds masking"
  expect contents(stack) == "colors/sea=navy colors/sky=red colors/sun=gold"
  stack.revert("colors/sky")
  expect stack.get("colors/sky") == "azure"
}

test "case 4: a mod's own entries go" {
  var stack = Stack.over([stock(), pets()])
  stack.remove("pets/cat")
  var with_dog = copy stack
  expect change(edit stack, [stock()]) == "pets/cat orphaned"
  expect not stack.has("pets") and marks(stack).is_empty()

  with_dog.put("pets/dog", "fido")
  expect change(edit with_dog, [stock()]) == "pets orphaned, pets/cat orphaned, pets/dog orphaned"
  expect with_dog.get("pets/dog") == "fido"
  expect marks(with_dog) == [("pets", :branch), ("pets/dog", :value("fido"))]
}

test "case 5: what I renamed goes" {
  var stack = Stack.over([stock()])
  stack.rename("colors", "mine")
  stack.put("mine/moon", "white")
  expect change(edit stack, [values([("sounds/birds", "chirp")])])
    == "colors orphaned, mine orphaned"
  expect names(stack, "mine") == "moon"
  expect marks(stack) == [("mine", :moved_from("colors")), ("mine/moon", :value("white"))]
}

test "with no layers left, my own empty branches and seals stay" {
  var stack = Stack.over([stock()])
  stack.make_branch("drafts")
  stack.seal("sounds")
  stack.remove("colors/sea")
  expect change(edit stack, []) == "colors/sea orphaned, sounds orphaned"
  expect marks(stack) == [("drafts", :branch), ("sounds", :sealed)]
}

test "a whiteout inside my pointer stays only if it has something to hide there" {
  var stack = Stack.over([stock()])
  stack.rename("colors", "mine")
  stack.remove("mine/sea")
  stack.remove("mine/sky")
  expect change(edit stack, [values([("colors/sky", "blue")])]) == "mine/sea orphaned"
  expect marks(stack)
    == [("colors", :whiteout), ("mine", :moved_from("colors")), ("mine/sky", :whiteout)]
}

test "an ordinary branch masks only a new value at its own path" {
  var stack = Stack.over([stock()])
  stack.put("colors/sky", "red")
  stack.make_branch("drafts")
  stack.make_branch("notes")
  update = values([("colors", "none"), ("drafts/first", "hello"), ("notes", "none")])
  expect change(edit stack, [update]) == "colors masking, colors/sky orphaned, notes masking"
  expect contents(stack) == "colors/sky=red drafts/first=hello"
}

test "a seal or a pointer masks what's new inside it, and not the branch itself" {
  var stack = Stack.over([stock()])
  stack.make_branch("quiet")
  stack.seal("quiet")
  stack.rename("colors", "mine")
  path = each("mine", "quiet")
  expect stack.preview_layers([stock(), Layer.of([(path, :branch)])]).is_empty()
  expect stack.preview_layers([stock(), Layer.of([("{path}/inner", :branch)])])
    == [Clash { path, kind: :masking }]
}

test "a seal masks a new value even if I put an equal one inside it" {
  var stack = Stack.over([stock()])
  stack.seal("sounds")
  stack.put("sounds/owl", "hoot")
  expect change(edit stack, [stock(), values([("sounds/owl", "hoot")])]) == "sounds masking"
}

test "what my pointer leads to isn't masked, unless the mark is inside it" {
  var stack = Stack.over([values([("art/colors/sky", "blue"), ("art/colors/sea", "teal")])])
  stack.rename("art/colors", "mine")
  stack.remove("art")
  stack.remove("mine/sea")
  update = values([("art/colors/sea", "navy"), ("art/colors/sun", "gold")])
  expect change(edit stack, [update]) == "mine/sea masking"
  expect change(edit stack, [update, values([("art/logo", "star")])]) == "art masking"
}

test "a path that's masking and orphaned is only masking" {
  var stack = Stack.over([stock()])
  stack.rename("colors", "mine")
  expect change(edit stack, [values([("mine", "theirs")])]) == "colors orphaned, mine masking"
}

test "clashes come in walking order, from the root" {
  var stack = Stack.over([values([("a/b", "1"), ("a-", "2")])])
  stack.put("a-", "3")
  stack.put("a/b", "4")
  expect change(edit stack, []) == "a orphaned, a/b orphaned, a- orphaned"
  stack.seal("")
  expect change(edit stack, [stock()]) == " masking"
  expect change(edit stack, []) == ""
}

test "a NaN that's still there hasn't changed" {
  lower = Layer<F64>.of([("limits/top", :value(0.0 / 0.0))])
  var stack = Stack.over([lower])
  stack.remove("limits")
  expect stack.preview_layers([lower]).is_empty()
  expect stack.preview_layers([Layer.of([("limits/top", :value(1.0))])]).size == 1
}
