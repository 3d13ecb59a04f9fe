// Checks that a call's work doesn't grow much faster than the stack that it's given. A test counts
// CPU time in steps, so these limits are the same on every machine.

import strata { Layer, Mark, Stack }
import tasks

const size = 10_000

// This allows 10 µs for each of `size` entries. Work that's quadratic in them takes far longer.
const limits = tasks.Limits { cpu: :total(100ms) }

fn total(stack: Stack<Int>) -> Int {
  var sum = 0
  stack.walk("", (_, value) => sum += value)
  sum
}

test "walk reaches a deep value quickly" {
  var stack = Stack<Int>.new()
  stack.put("a/".repeat(size), 7)
  expect tasks.isolated(limits, f: () => total(stack)) == 7
}

test "many layers are flattened quickly" {
  stack = Stack.over(List.filled_by(size, at => Layer<Int>.of([("mod{at}/title", :value(1))])))
  flat = tasks.isolated(limits, f: () => {
    var edited = copy stack
    edited.flatten()
    edited
  })

  expect flat.layer_count() == 1 and total(flat) == size
}

// Ways for a stack to be large. Each has about `size` entries, all in the branch "mods".
type Shape =
  | wide
  | deep
  | deep_by_renames
  | layers_with_own_branches
  | layers_with_one_branch
  | wide_over_many_layers
  | chain_of_pointers

fn layer_of(paths: [Text]) -> Layer<Int> { Layer.of(paths.map(path => (path, Mark<Int>.value(1)))) }

fn Shape.build(self) -> Stack<Int> {
  titles = List.filled_by(size, at => "mods/{at}/title")
  match self {
    :wide => Stack.over([layer_of(titles)])
    :deep => Stack.resume([layer_of(["mods/".repeat(size)])], layer_of(["mods/".repeat(size)]))
    :deep_by_renames => {
      var stack = Stack.over([layer_of(["mods/title"])])
      for _ in 0..size {
        stack.rename("mods", "outer/inner")
        stack.rename("outer", "mods")
      }

      stack
    }
    :layers_with_own_branches => Stack.over(titles.map(path => layer_of([path])))
    :layers_with_one_branch => Stack.over(List.filled_by(size, at => layer_of(["mods/all/{at}"])))
    :wide_over_many_layers =>
      Stack.resume(List.filled(size, layer_of(["mods/a"])), layer_of(titles))
    :chain_of_pointers => Stack.over(List.filled_by(size, at => {
      (here, below) = if (size - at) % 2 == 1 { ("mods", "old") } else { ("old", "mods") }
      Layer<Int>.of([(here, :moved_from(below)), (below, :whiteout), ("{here}/{at}", :value(1))])
    }))
  }
}

// Layer.marks is left out, since it has to return the whole path of each branch in a deep tree.
type Call = origin | list | walk | put | remove | rename | seal | revert | reopen | squash | flatten

fn Call.make(self, edit stack: Stack<Int>) {
  match self {
    :origin => expect stack.origin("mods") is not none and stack.origin("mods/missing") is none
    :list => expect stack.list("mods") is not none
    :walk => expect total(stack) > 0
    :put => {
      stack.put("mods/new", 1)
      stack.put("new/".repeat(size), 1)
    }
    :remove => stack.remove("mods")
    :rename => stack.rename("mods", "new/".repeat(size))
    :seal => stack.seal("mods")
    :revert => stack.revert("mods")
    :reopen => stack = Stack.resume(stack.lower_layers(), stack.top_layer())
    :squash => stack.squash(0, stack.layer_count() - 2)
    :flatten => stack.flatten()
  }
}

test "no call is quadratic in a stack's width, depth or number of layers" {
  shape = each(Shape.all)
  call = each(Call.all)
  stack = shape.build()
  expect tasks.isolated(limits, f: () => {
    var edited = copy stack
    call.make(edit edited)
  }) succeeds
}

test "a revert inside a removed branch isn't quadratic in its width, depth or number of layers" {
  var stack = each(Shape.all).build()
  var path = ""
  stack.walk("mods", (at, _) => path = at)
  stack.freeze()
  stack.remove("mods")
  expect tasks.isolated(limits, f: () => {
    var edited = copy stack
    edited.revert(path)
    total(edited)
  }) == 1
}

// The mod moves all that my edits are in, so each branch's home has to be found.
test "changing layers isn't quadratic in a stack's width, depth or number of layers" {
  var stack = each(Shape.all).build()
  stack.put("mods/new", 1)
  mod = Layer<Int>.of([("mods", :whiteout), ("moved", :moved_from("mods"))])
  lower = stack.lower_layers() + [mod]
  expect tasks.isolated(limits, f: () => stack.preview_layers(lower)) == []
}

// Ways for many marks to meet many branches, in a change of layers.
type Crowd = my_renames | their_renames | my_pointers_to_one_branch | their_pointers_merging

// Returns a stack, and the layers to change to.
fn Crowd.build(self) -> (Stack<Int>, List<Layer<Int>>) {
  stock = layer_of(List.filled_by(size, at => "mods/{at}/title"))
  var stack = Stack.over([stock])
  match self {
    :my_renames => {
      for at in 0..size { stack.rename("mods/{at}", "mine/{at}") }
      stack.remove("mods")
      (stack, [stock])
    }
    :their_renames => {
      var mod = Stack.over([stock])
      for at in 0..size {
        stack.remove("mods/{at}/title")
        mod.rename("mods/{at}", "theirs/{at}")
      }

      (stack, [stock, mod.top_layer()])
    }
    :my_pointers_to_one_branch => {
      marks = List.filled_by(size, at => "{at}").flat_map(name => {
        [(name, Mark<Int>.moved_from("")), ("{name}/mods", :whiteout)]
      })

      (Stack.resume([stock], Layer.of(marks)), [stock])
    }
    :their_pointers_merging => {
      small = layer_of(["mods/title"])
      copies = Layer.of(List.filled_by(size, at => ("{at}", Mark<Int>.moved_from("mods"))))
      mine = layer_of(List.filled_by(size, at => "{at}/{at}"))
      (Stack.resume([small, copies], mine), [small])
    }
  }
}

test "changing layers isn't quadratic in the number of pointers" {
  (stack, lower) = each(Crowd.all).build()
  expect tasks.isolated(limits, f: () => stack.preview_layers(lower)) == []
}

test "a large branch's names are compared once, however many pointers lead to it" {
  pointers = Layer.of(List.filled_by(size, at => ("{at}", Mark<Int>.moved_from("mods"))))
  stack = Stack.resume([layer_of(List.filled_by(size, at => "mods/old{at}"))], pointers)
  lower = [layer_of(List.filled_by(size, at => "mods/new{at}"))]
  expect tasks.isolated(limits, f: () => stack.preview_layers(lower)).size == size
}

// Each branch leaves one that I removed, for another that's far down and that I may have removed
// too.
test "finding what's revealed isn't quadratic in the number of moves or in their depth" {
  is_hidden = each(false, true)
  deep = if is_hidden { "deep/".repeat(size) } else { "deep" }
  stock = layer_of(List.filled_by(size, at => "mods/{at}/title") + ["mods/kept", "deep/kept"])
  var mod = Stack.over([stock])
  for at in 0..size { mod.rename("mods/{at}", "new/{at}") }
  mod.rename("new", "{deep}/new")
  lower = [stock, mod.top_layer()]

  var stack = Stack.over([stock])
  stack.remove("mods")
  if is_hidden { stack.remove("deep") }
  expect tasks.isolated(limits, f: () => stack.preview_layers(lower)).size
    == if is_hidden { 1 } else { size }
}
