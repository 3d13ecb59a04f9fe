// Times each operation on a million values under a hundred layers, and on a very deep tree, and
// checks what comes out.

import strata { Layer, Stack }

const side = 100
const mod_count = 100

fn timed<E>(label: Str, work: fn() fails E) fails E {
  start = Clock.monotonic()
  work()
  Console.print("{label}: {Clock.monotonic() - start}")
}

fn leaf(root: Str, index: Int) -> Text {
  "{root}/pack{index / side / side}/set{index / side % side}/item{index % side}"
}

fn total(stack: Stack<Int>) -> Int {
  var sum = 0
  stack.walk("", (_, value) => sum += value)
  sum
}

// This would take hours if a rename copied the branch.
fn rename_there_and_back(edit stack: Stack<Int>) {
  for _ in 0..100_000 {
    stack.rename("assets", "moved")
    stack.rename("moved", "assets")
  }
}

fn try_wide_tree() {
  count = side * side * side
  var stack = Stack<Int>.new()
  timed("put {count} values", () => {
    for index in 0..count { stack.put(leaf("assets", index), 1) }
  })

  timed(
    "rename their branch 200,000 times in the writable layer",
    () => rename_there_and_back(edit stack),
  )
  stack.freeze()
  timed("look them up under one layer", () => {
    for index in 0..count {
      _ = stack.get(leaf("assets", index)) else panic("a value was lost")
    }
  })

  timed(
    "rename their branch 200,000 times in a lower layer",
    () => rename_there_and_back(edit stack),
  )
  timed("add {mod_count} layers that each remove 1,000 values", () => {
    for layer in 0..mod_count {
      for index in layer..count by 1000 { stack.remove(leaf("assets", index)) }
      stack.freeze()
    }
  })

  stack.rename("assets", "moved")
  expected = count - mod_count * 1000
  timed("look them up under all those", () => {
    var found = 0
    for index in 0..count { found += Int(stack.has(leaf("moved", index))) }
    if found != expected { panic("found {found} values") }
  })

  timed("walk", () => {
    if total(stack) != expected { panic("the walk is wrong") }
  })

  var flat = copy stack
  timed("flatten", () => flat.flatten())
  timed("squash the added layers", () => stack.squash(1, mod_count))
  timed("flatten what's left", () => stack.flatten())
  if total(flat) != expected or total(stack) != expected { panic("squashing changed the total") }
}

fn renaming(source: Str, target: Str) -> Layer<Int> {
  Layer.of([(source, :whiteout), (target, :moved_from(source))])
}

fn filled(count: Int, value: Int) -> Layer<Int> {
  var stack = Stack<Int>.new()
  for index in 0..count { stack.put(leaf("assets", index), value) }
  stack.freeze()
}

// The update changes every value, and a mod then moves them all.
fn try_changing_layers() {
  count = side * side * side
  var stack = Stack.over([filled(count, 1)])
  for index in 0..count by 20 {
    stack.put(leaf("assets", index), 10)
    stack.remove(leaf("assets", index + 1))
  }

  lower = [filled(count, 2), renaming("assets", "moved")]
  timed("preview other layers under 100,000 edits", () => {
    if stack.preview_layers(lower).size != 100_000 { panic("the preview is wrong") }
  })

  timed("change to them", () => {
    if stack.change_layers(lower).size != 100_000 { panic("the clashes are wrong") }
  })

  if total(stack) != 900_000 * 2 + 50_000 * 10 { panic("the edits didn't follow") }
}

// The stock has both branches, or each level of mine would be joined and return its whole path.
fn try_changing_deep_layers() {
  branch = "a/".repeat(100_000)
  var stack = Stack<Int>.new()
  stack.put(branch + "old", 1)
  stack.make_branch("b/{branch}")
  stock = stack.freeze()
  stack.put(branch + "new", 2)
  stack.put("b/{branch}newer", 3)
  clashes = stack.change_layers([stock, renaming("a", "b/a")])
  if not clashes.is_empty() or total(stack) != 6 { panic("the deep edits didn't follow") }

  stack.remove("b")
  if not stack.change_layers(stack.lower_layers()).is_empty() { panic("nothing has changed") }
}

// A mod moves each set out of the branch that I removed, and one more to 100,000 levels down.
fn try_revealing_branches() {
  count = side * side * side
  stock = filled(count, 1)
  var mod = Stack.over([stock])
  for set in 0..side * side {
    mod.rename("assets/pack{set / side}/set{set % side}", "set{set}")
  }

  mod.rename("assets/pack0", "a/".repeat(100_000))

  var stack = Stack.over([stock])
  stack.remove("assets")
  timed("change to a mod that reveals {count} values", () => {
    clashes = stack.change_layers([stock, mod.top_layer()])
    if clashes.count(clash => clash.kind is :revealed) != 10_001 { panic("the clashes are wrong") }
  })
}

// The clashes' paths come to 400 MB.
fn try_joining_deep_branch() {
  var stack = Stack<Int>.new()
  stack.make_branch("a/".repeat(20_000))
  if stack.change_layers([stack.top_layer()]).size != 20_000 { panic("each level is joined") }
}

// Each of the other values needs a whiteout, since they're all in one branch.
fn try_reverting_one_of_many() {
  count = side * side * side
  var stack = Stack<Int>.new()
  for index in 0..count { stack.put("assets/{index}", 1) }
  stack.freeze()
  stack.remove("assets")
  timed("revert one of {count} values in a removed branch", () => stack.revert("assets/0"))
  if total(stack) != 1 { panic("the wrong values came back") }

  timed("revert the others", () => {
    for index in 1..count { stack.revert("assets/{index}") }
  })

  if total(stack) != count { panic("some values didn't come back") }
}

fn try_reverting_deep_value() {
  branch = "a/".repeat(100_000)
  var stack = Stack<Int>.new()
  stack.put(branch + "wanted", 1)
  stack.put(branch + "other", 2)
  stack.freeze()
  for removed in ["a", branch[..]] {
    stack.remove(removed)
    stack.revert(branch + "wanted")
    if total(stack) != 1 { panic("the wrong deep values came back") }
  }
}

fn try_deep_tree() {
  branch = "a/".repeat(100_000)
  var stack = Stack<Int>.new()
  stack.put(branch + "old", 1)
  stack.freeze()
  stack.put(branch + "new", 2)
  stack.remove(branch + "old")
  stack.rename("a", "b")
  stack.squash(1, 1)
  stack.flatten()
  stack.seal("b")
  if total(stack) != 2 { panic("the deep tree is wrong") }
}

fn main() {
  try_wide_tree()
  timed("edit and squash a tree of 100,000 levels", () => try_deep_tree())
  try_changing_layers()
  timed("change the layers under a tree of 100,000 levels", () => try_changing_deep_layers())
  try_revealing_branches()
  timed("join a branch of 20,000 levels", () => try_joining_deep_branch())
  try_reverting_one_of_many()
  timed("revert a value in a removed tree of 100,000 levels", () => try_reverting_deep_value())
}
