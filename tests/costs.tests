// Checks that a call's work doesn't grow much faster than the stack that it's given. A test counts
// CPU time in steps, so these limits are the same on every machine.

import strata { Layer, Mark, Stack }
import tasks

const size = 10_000

// This allows 10 µs for each of `size` entries. Work that's quadratic in them takes far longer.
const limits = tasks.Limits { cpu: :total(100ms) }

fn total(stack: Stack<Int>) -> Int {
  var sum = 0
  stack.walk("", (_, value) => sum += value)
  sum
}

test "walk reaches a deep value quickly" {
  var stack = Stack<Int>.new()
  stack.put("a/".repeat(size), 7)
  expect tasks.isolated(limits, f: () => total(stack)) == 7
}

test "many layers are flattened quickly" {
  stack = Stack.over(List.filled_by(size, at => Layer<Int>.of([("mod{at}/title", :value(1))])))
  flat = tasks.isolated(limits, f: () => {
    var edited = copy stack
    edited.flatten()
    edited
  })

  expect flat.layer_count() == 1 and total(flat) == size
}
