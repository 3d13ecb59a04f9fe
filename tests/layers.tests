// Building a layer from marks, reopening it, and sharing it between stacks.

import cores
import random
import strata { Layer, Mark, Refused, Stack }
import ./generators { any_mark, respell }
import ./helpers { contents, marks }
import ./model { parent, plain }
import ./samples { fonts }

test "a layer is built from marks in any order, and can be reopened" {
  mod = Layer<Int>.of([
    ("fonts/mono/wide", :value(10)),
    ("title", :whiteout),
    ("fonts/mono", :sealed),
  ])
  expect mod.marks() == [
    ("fonts", :branch),
    ("fonts/mono", :sealed),
    ("fonts/mono/wide", :value(10)),
    ("title", :whiteout),
  ]

  var stack = Stack.resume([fonts()], mod)
  stack.remove("fonts/mono/wide")
  expect contents(stack) == "fonts/body=1"
  expect contents(Stack.over(stack.lower_layers() + [mod])) == "fonts/body=1 fonts/mono/wide=10"
}

test "marks that contradict each other are refused" {
  expect Layer<Int>.of([("a", :branch), ("b", :branch), ("/a/", :sealed)]) fails Refused {
    path: "a",
    reason: :exists,
  }

  expect Layer<Int>.of([("a/b/c", :branch), ("a-b", :branch), ("a", :value(1))]) fails Refused {
    path: "a",
    reason: :is_value,
  }

  expect Layer<Int>.of([("a", :whiteout), ("a/b", :value(1))]) fails Refused {
    path: "a",
    reason: :is_whiteout,
  }

  expect Layer<Int>.of([("", each(Mark<Int>.whiteout, Mark<Int>.value(1)))]) fails Refused {
    path: "",
    reason: :is_root,
  }
}

test "edits keep a reopened layer's other marks, even those that do nothing over these layers" {
  saved = Layer<Int>.of([("ads", :whiteout), ("art", :moved_from("sprites"))])
  var stack = Stack.resume([fonts()], saved)
  stack.put("fonts/serif", 10)
  stack.remove("fonts/body")
  stack.rename("fonts", "faces")
  stack.seal("faces")
  stack.revert("faces")
  stack.revert("fonts")
  expect marks(stack) == saved.marks()
}

test "stacks that share a layer don't see each other's edits" {
  shared_layer = fonts()
  var first = Stack.over([shared_layer])
  first.put("title", 10)
  expect first.get("title") == 10 and Stack.over([shared_layer]).get("title") == 4
}

test "stacks on several cores can edit over one layer at the same time" {
  shared_layer = fonts()
  marks = shared_layer.marks()
  results = simulate(only: [], () => cores.map([10, 11, 12], value => {
    var stack = Stack.over([shared_layer])
    stack.put("fonts/body", value)
    stack.remove("fonts/mono")
    stack.rename("fonts", "faces")
    stack.flatten()
    contents(stack)
  }))

  expect results == ["faces/body=10 title=4", "faces/body=11 title=4", "faces/body=12 title=4"]
  expect shared_layer.marks() == marks
}

// Whether one of the marks would be lost if a layer were built from them.
fn is_contradictory(marks: [(Text, Mark<Int>)]) -> Bool {
  marks.any(((path, mark)) => {
    if mark is :value(_) | :whiteout {
      path == "" or marks.count(((other, _)) => other.starts_with(path)) > 1
    } else {
      marks.count(((other, _)) => other == path) > 1
    }
  })
}

// The other tests read layers by `marks`, so they wouldn't notice if `Layer.of` lost one.
test "a layer has just the marks that it was given, and the branches above them" (seed: u64) {
  var rng = random.new(seed)
  given = List.filled_by(rng.below(6), _ => any_mark(edit rng))
  layer = Layer.of(given.map(((path, mark)) => (respell(path), mark))) catch _ {
    expect is_contradictory(given)
    return
  }

  expect not is_contradictory(given)
  var expected = Map<Text, Mark<Int>>()
  for (path, mark) in given {
    expected[plain(path)] = if mark is :moved_from(source) {
      :moved_from(plain(source))
    } else {
      mark
    }

    var above: Str = parent(path)
    while above != "" {
      _ = expected.get_or_insert(plain(above), :branch)
      above = parent(above)
    }
  }

  expected.retain((path, mark) => not (path == "" and mark is :branch))
  expect layer.marks() == expected.into_list().sorted_by(((path, _)) => path.split('/').list())
}
