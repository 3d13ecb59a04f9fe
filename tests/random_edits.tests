// Makes random edits to a stack and to the model, and checks the rules in NOTES.md after each one.

import random
import strata { Layer, Mark, Refused, Stack }
import ./generators { Step, any_layer, any_stack, any_step, refusal_of }
import ./helpers { all_layers, marks_of }
import ./model { Model, key, parent }
import ./model_checks { expect_shows, idle_branches, idle_whiteouts, view_of }

// Sealing and reverting depend on what the writable layer holds, so those steps edit its marks.
fn predict(edit view: Model, step: Step, below: Model, marks: [(Text, Mark<Int>)]) -> Refused? {
  match step {
    :put(path, value) => return view.put(path, value)
    :make_branch(path) => return view.make_branch(path)
    :remove(path) => return view.remove(path)
    :rename(source, target) => return view.rename(source, target)
    :seal(path) => {
      if view.why_not_a_branch(path) is some(refusal) { return refusal }
      changed = marks.filter(((at, _)) => key(at) != path) + [(path, :sealed)]
      view = below.under(changed.sorted_by(((at, _)) => key(at).size))
    }
    :revert(path) => {
      if view.why_not_a_branch(parent(path)) is some(refusal) {
        unhidden = below.under(marks.filter(((at, mark)) => {
          not (mark is :whiteout and parent(path).starts_with(key(at)))
        }))

        if not unhidden.items.has(path) { return refusal }
        view.bring_back(path, unhidden)
      } else {
        view = below.under(marks.filter(((at, _)) => not key(at).starts_with(path)))
      }
    }
    :freeze => {}
  }

  none
}

fn sealed_paths(marks: [(Text, Mark<Int>)]) -> List<Text> {
  marks.filter(((_, mark)) => mark is :sealed).map(((path, _)) => key(path))
}

// Returns where a step should leave a seal, or none if it takes the seal away. A seal with nothing
// to hide doesn't show in the view, but it matters once the layer is put over others.
fn seal_after(step: Step, path: Str) -> Text? {
  match step {
    :remove(gone) | :revert(gone) if path.starts_with(gone) => none
    :rename(source, target) if path.starts_with(source) => target + path[source.size..]
    :freeze => none
    else => path
  }
}

// Returns the paths that a step edits, given the marks before it. A revert under a whiteout puts
// other marks in that whiteout's place.
fn targets_of(step: Step, marks: [(Text, Mark<Int>)]) -> List<Text> {
  match step {
    :put(path, _) | :make_branch(path) | :remove(path) | :seal(path) => [path]
    :revert(path) => {
      whiteout = marks.first_where(((at, mark)) => mark is :whiteout and path.starts_with(key(at)))
      [if whiteout is some((at, _)) { key(at) } else { path }]
    }
    :rename(source, target) => [source, target]
    :freeze => [""]
  }
}

// Returns the marks that a step has no reason to touch. A change to one may not show in the view,
// but it would to `origin` or `revert`, or once the layer is put over others. Above the step's
// path, branches come and go and a whiteout may become a seal, so only pointers count there.
fn unrelated(marks: [(Text, Mark<Int>)], targets: [Text]) -> List<(Text, Mark<Int>)> {
  marks.filter(((path, mark)) => targets.all(target => {
    is_above = target.starts_with(key(path))
    not key(path).starts_with(target) and (not is_above or mark is :moved_from(_))
  }))
}

test "a stack agrees with the model" (seed: u64) {
  var rng = random.new(seed)
  var stack = any_stack(edit rng)
  var view = view_of(all_layers(stack))
  for _ in 0..30 {
    step = any_step(edit rng, view)
    lower = marks_of(stack.lower_layers())
    below = view_of(stack.lower_layers())
    marks = stack.top_layer().marks()
    refusal = refusal_of(edit stack, step)
    expect refusal == predict(edit view, step, below, marks)
    expect_shows(stack, view)

    new_marks = stack.top_layer().marks()
    expect Layer.of(new_marks.reversed()).marks() == new_marks
    expect refusal is none or new_marks == marks
    targets = targets_of(step, marks)
    expect unrelated(new_marks, targets) == unrelated(marks, targets)
    expect idle_whiteouts(below, new_marks) <= idle_whiteouts(below, marks)
    expect idle_branches(below, new_marks) <= idle_branches(below, marks)
    expect marks_of(stack.lower_layers()) == if step is :freeze { lower + [marks] } else { lower }

    if refusal is none {
      seals = sealed_paths(new_marks)
      expect sealed_paths(marks).filter_map(path => seal_after(step, path)).all(at => seals.has(at))
      if step is :seal(path) { expect seals.has(path) }
    }
  }
}

// The test above seldom has markers that do nothing in its writable layer, and here most layers do.
test "an edit to a reopened layer leaves its unrelated marks alone" (seed: u64) {
  var rng = random.new(seed)
  for _ in 0..20 {
    var stack = Stack.resume([any_layer(edit rng)], any_layer(edit rng))
    step = any_step(edit rng, view_of(all_layers(stack)))
    marks = stack.top_layer().marks()
    _ = refusal_of(edit stack, step)
    targets = targets_of(step, marks)
    expect unrelated(stack.top_layer().marks(), targets) == unrelated(marks, targets)
  }
}
