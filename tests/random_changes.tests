// Changes the layers under random edits, and compares the outcome with the model and the rules.

import random
import strata { Layer, Stack }
import ./change_model { Outcome }
import ./generators { any_layer, any_path, any_stack, any_step, refusal_of }
import ./helpers { all_layers, marks_of, walked }
import ./model { key }
import ./model_checks { expect_shows, idle_whiteouts, view_of }

fn edited(edit rng: random.Rng, take stack: Stack<Int>, most_steps: Int) -> Stack<Int> {
  for _ in 0..=rng.below(most_steps) {
    step = any_step(edit rng, view_of(all_layers(stack)))
    if step is not :freeze { _ = refusal_of(edit stack, step) }
  }

  stack
}

// Returns a layer that only renames branches.
fn any_renames(edit rng: random.Rng, lower: [Layer<Int>]) -> Layer<Int> {
  var stack = Stack.over(lower)
  for _ in 0..6 {
    branches = view_of(all_layers(stack)).items.filter((_, item) => item is :branch)
    source = branches.key_at(rng.below(branches.size))
    _ = refusal_of(edit stack, :rename(source, any_path(edit rng)))
  }

  stack.top_layer()
}

// Returns layers that have much in common with `common`, as a game's do after an update.
fn modded(edit rng: random.Rng, common: [Layer<Int>]) -> List<Layer<Int>> {
  var layers = copy common
  for _ in 0..rng.below(3) {
    layers.push(match rng.below(8) {
      0 => any_layer(edit rng)
      1..=2 => edited(edit rng, Stack.over(layers), 4).top_layer()
      else => any_renames(edit rng, layers)
    })
  }

  layers
}

fn my_stack(edit rng: random.Rng, lower: [Layer<Int>]) -> Stack<Int> {
  start = if rng.below(4) == 0 {
    Stack.resume(lower, any_layer(edit rng))
  } else {
    Stack.over(lower)
  }

  edited(edit rng, start, 12)
}

fn outcome_of(edit stack: Stack<Int>, lower: [Layer<Int>]) -> Outcome {
  clashes = stack.change_layers(lower) catch refusal { return :refused(refusal.path) }
  :changed(stack.top_layer().marks(), clashes)
}

fn own_values(stack: Stack<Int>) -> List<Int> {
  walked(stack, "")
    .filter(((path, _)) => stack.origin(path)?.layer == stack.layer_count() - 1)
    .map(((_, value)) => value)
    .sorted()
}

test "a change of layers agrees with the model" (seed: u64) {
  var rng = random.new(seed)
  common = any_stack(edit rng).lower_layers()
  for _ in 0..10 {
    var stack = my_stack(edit rng, modded(edit rng, common))
    var lower = modded(edit rng, if rng.below(10) == 0 { common[..0] } else { common[..] })

    // This is an update that has taken up my edits.
    if rng.below(10) == 0 { lower.push(stack.top_layer()) }

    earlier = copy stack
    outcome = outcome_of(edit stack, lower)
    expect outcome == change_model.change(
      marks_of(earlier.lower_layers()),
      earlier.top_layer().marks(),
      marks_of(lower),
    )

    match outcome {
      :refused(path) => {
        expect earlier.preview_layers(lower) fails refusal and refusal.path == path
        expect marks_of(all_layers(stack)) == marks_of(all_layers(earlier))
      }
      :changed(marks, clashes) => {
        expect earlier.preview_layers(lower) == clashes
        expect marks_of(stack.lower_layers()) == marks_of(lower)
        expect own_values(stack) == own_values(earlier)
        expect idle_whiteouts(view_of(lower), marks) == 0
      }
    }
  }
}

test "layers that show the same cause no clash, and change no lookup or listing" (seed: u64) {
  var rng = random.new(seed)
  lower = modded(edit rng, any_stack(edit rng).lower_layers())
  stack = my_stack(edit rng, lower)

  // Flattening gives a renamed branch another home.
  var flat = Stack.over(lower)
  flat.flatten()
  flattened: List<Layer<Int>> = [flat.top_layer()]
  flat.seal("")
  over_hidden: List<Layer<Int>> = [any_layer(edit rng), flat.top_layer()]
  for same in [lower, flattened, over_hidden] {
    var changed = copy stack
    expect changed.change_layers(same).is_empty()
    expect_shows(changed, view_of(all_layers(stack)))
  }
}

// The tests below don't use the rules for clashes. They check that a mod which reports none is
// safe.

// Returns a layer of values that all differ, from each other and from mine.
fn any_game(edit rng: random.Rng) -> Layer<Int> {
  var stack = Stack<Int>.new()
  for value in 1000..1008 {
    _ = refusal_of(edit stack, :put(any_path(edit rng) + "value", value))
  }

  stack.top_layer()
}

// Returns a layer that renames one branch. It often picks a name that I've used.
fn any_one_rename(edit rng: random.Rng, mine: Stack<Int>) -> Layer<Int> {
  var stack = Stack.over(mine.lower_layers())
  branches = view_of(mine.lower_layers()).items.filter((_, item) => item is :branch).keys()
  targets = mine.top_layer().marks().map(((path, _)) => path) + [any_path(edit rng)]
  source = branches[rng.below(branches.size)]
  _ = refusal_of(edit stack, :rename(source, targets[rng.below(targets.size)]))
  stack.top_layer()
}

// Whether a mod renames a branch to where I have a seal, a pointer to some other branch, or a value
// while my pointer leads to that branch. The rules don't always call that masking, and switching
// the mod off then takes my mark along.
fn takes_my_path(mod: Layer<Int>, mine: Layer<Int>) -> Bool {
  marks = mine.marks()
  mod.marks().any(((path, theirs)) => {
    theirs is :moved_from(_) and match marks.first_where(((at, _)) => at == path)?.1 {
      some(:value(_)) => marks.any(((_, own)) => own == theirs)
      some(:branch) | none => false
      some(own) => own != theirs
    }
  })
}

test "a rename that's switched on and off with no clash leaves all as it was" (seed: u64) {
  var rng = random.new(seed)
  game = any_game(edit rng)
  for _ in 0..20 {
    earlier = edited(edit rng, Stack.over([game]), 4)
    mod = any_one_rename(edit rng, earlier)
    if takes_my_path(mod, earlier.top_layer()) { continue }
    var stack = copy earlier
    :changed(_, []) = outcome_of(edit stack, [game, mod]) else continue
    :changed(_, []) = outcome_of(edit stack, [game]) else continue
    expect view_of(all_layers(stack)) == view_of(all_layers(earlier))
  }
}

test "a branch that I renamed keeps one of its names, unless there's a clash" (seed: u64) {
  var rng = random.new(seed)
  game = any_game(edit rng)
  for path, _ in view_of([game]).items {
    var stack = Stack.over([game])
    if refusal_of(edit stack, :rename(path, "mine")) is not none { continue }
    had = stack.list("mine") else continue
    :changed(_, clashes) = outcome_of(edit stack, modded(edit rng, [game])) else continue
    expect clashes.any(clash => clash.path == "mine")
      or had.any(entry => stack.has("mine/{entry.name}"))
  }
}

// Whether a mod renames a branch into one that my pointer leads to. By the rules that isn't
// revealed if my marks cover its new path, though it shows through the pointer.
fn feeds_my_pointer(mod: Layer<Int>, mine: Layer<Int>) -> Bool {
  mod.marks().any(((path, theirs)) => {
    theirs is :moved_from(_)
      and mine.marks()
        .any(((_, own)) => own is :moved_from(source) and path.starts_with(key(source)))
  })
}

test "a rename that reports no clash shows no value that I had hidden" (seed: u64) {
  var rng = random.new(seed)
  game = any_game(edit rng)
  for _ in 0..20 {
    var stack = edited(edit rng, Stack.over([game]), 4)
    shown = walked(stack, "").map(((_, value)) => value)
    mod = any_one_rename(edit rng, stack)
    if feeds_my_pointer(mod, stack.top_layer()) { continue }
    :changed(_, []) = outcome_of(edit stack, [game, mod]) else continue
    expect walked(stack, "").all(((_, value)) => shown.has(value))
  }
}
