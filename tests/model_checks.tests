// Holds a stack or a layer up against the model, for the random tests.

import strata { Layer, Mark, Stack }
import ./generators { few_names, respell }
import ./helpers { all_layers, marks_of, walked }
import ./model { Model, key, origin_of }

pub fn view_of(layers: [Layer<Int>]) -> Model {
  var view = Model {}
  for layer in layers { view = view.under(layer.marks()) }
  view
}

// Tries every path that the model has, and each name under it.
pub fn expect_shows(stack: Stack<Int>, view: Model) {
  layers = marks_of(all_layers(stack))
  for path, item in view.items {
    expect stack.list(path) == view.list(path)
    expect walked(stack, respell(path)) == view.walk(path)
    for name in few_names {
      expect stack.kind(path + name) == view.kind("{path}{name}/")
      if not stack.has(path + name) {
        expect walked(stack, path + name).is_empty() and stack.origin(path + name) is none
      }
    }

    origin = stack.origin(path) else panic("{path} has no origin")
    expect origin == origin_of(layers, path)
    if item is :value(value) {
      expect stack.get(path) == value
      expect layers[origin.layer].has((origin.path, :value(value)))
    } else {
      expect stack.get(path) is none
    }
  }
}

// Counts the whiteouts that could be dropped with no change to what's shown.
pub fn idle_whiteouts(below: Model, marks: [(Text, Mark<Int>)]) -> Int {
  view = below.under(marks)
  marks.count(((path, mark)) => {
    mark is :whiteout and below.under(marks.filter(((other, _)) => other != path)) == view
  })
}

// Counts the ordinary branches that hold nothing and could be dropped with no change to what's
// shown. Each would make `origin` name a layer that has nothing to do with the branch.
pub fn idle_branches(below: Model, marks: [(Text, Mark<Int>)]) -> Int {
  view = below.under(marks)
  marks.count(((path, mark)) => {
    mark is :branch
      and not marks.any(((other, _)) => other.starts_with(key(path)))
      and below.under(marks.filter(((other, _)) => other != path)) == view
  })
}
