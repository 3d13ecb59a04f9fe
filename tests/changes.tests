// Examples of changing the read-only layers. The numbered cases are the owner's.

import strata { Layer, Mark, Stack }

fn values(pairs: [(Text, Text)]) -> Layer<Text> {
  Layer.of(pairs.map(((path, value)) => (path, Mark<Text>.value(value))))
}

fn stock() -> Layer<Text> {
  values([("colors/sky", "blue"), ("colors/sea", "teal"), ("sounds/birds", "chirp")])
}

fn pets() -> Layer<Text> { values([("pets/cat", "tom"), ("pets/dog", "rex")]) }

fn contents(stack: Stack<Text>) -> Text {
  var lines = List<Text>()
  stack.walk("", (path, value) => lines.push("{path}={value}"))
  lines.join(" ")
}

fn names(stack: Stack<Text>, path: Str) -> Text? {
  (try stack.list(path)).map(entry => entry.name).join(" ")
}

fn marks(stack: Stack<Text>) -> List<(Text, Mark<Text>)> { stack.top_layer().marks() }

fn change(edit stack: Stack<Text>, lower: [Layer<Text>]) {
  stack.change_layers(lower)
  expect stack.lower_layers().map(layer => layer.marks()) == lower.map(layer => layer.marks())
}

test "case 1: an update" {
  var stack = Stack.over([stock()])
  stack.put("colors/sky", "red")
  stack.put("colors/sea", "navy")
  stack.remove("sounds")
  update = values([
    ("colors/sky", "azure"),
    ("colors/sea", "navy"),
    ("colors/sun", "gold"),
    ("sounds/birds", "chirp"),
    ("sounds/owl", "hoot"),
  ])

  change(edit stack, [update])
  expect contents(stack) == "colors/sea=navy colors/sky=red colors/sun=gold"
  stack.revert("colors/sky")
  expect stack.get("colors/sky") == "azure"
}

test "case 4: a mod's own entries go" {
  var stack = Stack.over([stock(), pets()])
  stack.remove("pets/cat")
  var with_dog = copy stack
  change(edit stack, [stock()])
  expect not stack.has("pets") and marks(stack).is_empty()

  with_dog.put("pets/dog", "fido")
  change(edit with_dog, [stock()])
  expect with_dog.get("pets/dog") == "fido"
  expect marks(with_dog) == [("pets", :branch), ("pets/dog", :value("fido"))]
}

test "case 5: what I renamed goes" {
  var stack = Stack.over([stock()])
  stack.rename("colors", "mine")
  stack.put("mine/moon", "white")
  change(edit stack, [values([("sounds/birds", "chirp")])])
  expect names(stack, "mine") == "moon"
  expect marks(stack) == [("mine", :moved_from("colors")), ("mine/moon", :value("white"))]
}

test "with no layers left, my own empty branches and seals stay" {
  var stack = Stack.over([stock()])
  stack.make_branch("drafts")
  stack.seal("sounds")
  stack.remove("colors/sea")
  change(edit stack, [])
  expect marks(stack) == [("drafts", :branch), ("sounds", :sealed)]
}

test "a whiteout inside my pointer stays only if it has something to hide there" {
  var stack = Stack.over([stock()])
  stack.rename("colors", "mine")
  stack.remove("mine/sea")
  stack.remove("mine/sky")
  change(edit stack, [values([("colors/sky", "blue")])])
  expect marks(stack)
    == [("colors", :whiteout), ("mine", :moved_from("colors")), ("mine/sky", :whiteout)]
}
