# strata
A map from paths to values, made of read-only layers under one writable layer. Use it to lay a
theme, a mod or a sandbox over someone else's tree without touching the original.

Add it to a Stet program with `stet add PATH/TO/THIS/FOLDER local/strata`.

```stet
import local/strata { Layer, Stack }

fn main() {
  stock = Layer<Text>.of([("colors/sky", :value("blue")), ("sounds/birds", :value("chirp"))])

  var theme = Stack.over([stock])
  theme.put("colors/moon", "white")
  theme.remove("sounds")             // This leaves a whiteout, and stock keeps its sounds.
  theme.rename("colors", "palette")  // This leaves a pointer, and copies nothing.
  theme.walk("", (path, value) => Console.print("{path} = {value}"))
  // palette/moon = white
  // palette/sky = blue

  if theme.origin("palette/sky") is some(origin) {
    Console.print("layer {origin.layer}, {origin.path}")  // layer 0, colors/sky
  }

  theme.revert("sounds")
  Console.print(theme.get("sounds/birds") else "silence")  // chirp
}
```
demo/main.stet is a longer example.

## Calls
A path is a list of names with `/` between them, and `""` is the root. It shows a value, a branch or
nothing. Layers are numbered from 0 at the bottom, and the last is the writable one.

| To read a stack | Returns |
|-|-|
| `get(path)`, `kind(path)`, `has(path)` | The value; `:value` or `:branch`; whether either is there |
| `list(path)` | The names and kinds in a branch, sorted by their bytes, or none if it isn't a branch |
| `walk(path, visit)` | Nothing, but visits each value at or under the path, in order |
| `origin(path)` | The layer that supplied an entry, and its path in that layer |

| To edit it | What it does |
|-|-|
| `put(path, value)`, `make_branch(path)` | Sets a value or makes a branch, with any missing branches above it. Neither kind replaces the other |
| `remove(path)` | Removes a value or a whole branch |
| `rename(old, new)` | Moves a value or a branch to a free path. The cost doesn't depend on what a branch holds |
| `seal(path)` | Hides what a branch gets from the lower layers, and keeps the writable layer's entries |
| `revert(path)` | Forgets the writable layer's changes at and under a path |

An edit that can't be made fails with `Refused { path, reason }`.

| For layers | What it does |
|-|-|
| `Stack<V>.new()`, `Stack.over(lower)` | Starts an empty writable layer, alone or over others, which are shared and not copied |
| `Stack.resume(lower, top)` | Starts with a copy of `top` as the writable layer |
| `freeze()` | Makes the writable layer read-only, returns it, and starts a new one |
| `layer_count()`, `lower_layers()`, `top_layer()` | Counts or returns the layers. The writable one is copied |
| `squash(first, last)`, `flatten()` | Turns adjacent layers, or all of them, into one. It's writable if the last of them was |
| `Layer.of(marks)`, `layer.marks()` | Converts between a layer and a list of paths with their marks, which you can save in any format |

A mark is `:value(v)`, `:branch`, `:whiteout`, `:sealed` or `:moved_from(path)`. NOTES.md has the finer
rules.

## Costs
A lookup takes a hash lookup for each name in the path, in each layer down to the one that answers.
Among a million values, that was about 0.15 µs under one layer and 3 µs under a hundred. Flattening
them took 0.15 s. test/scale.stet times each call.

Only the call stack limits a tree's depth. A native program handles 100,000 levels, and panics at a
few times that. If paths come from strangers, limit their length.

## What's proved
- `get`, `kind` and `has` answer as core/meaning.stet defines. A listing has exactly the names that
  lookups find in that branch, with their kinds, once each and in order.
- Squashing any adjacent layers, or flattening, changes no answer of `get`, `kind`, `has` or `list`.
- No edit alters a lower layer, and one that's refused changes nothing.
- An edit changes no path that isn't at, above or under one that it was given.
- After `remove`, nothing shows at or under the path. A branch that `make_branch` creates is empty,
  even where one was removed. After `put`, the path shows the value.
- `remove` is refused only for the root or a missing path, and `put` and `make_branch` only if a
  value or a branch is in the way.
- The step of `remove` and `rename` that writes a whiteout does so exactly when something would show
  there without it.

The proofs are checked for Int values, which the package never looks inside. They don't cover calls
that panic, as when memory or the stack runs out.

## What's only tested
tests/ compares random edits and squashes with a plain model. That and the examples in strata.tests
check the rest:
- what `rename`, `seal` and `revert` leave at their own paths, and when they're refused
- what an edit does to the branches above its path, and that it never replaces a value there
- that no edit or squash leaves a new whiteout with nothing to hide
- how a path's text is split into names, `origin`, `walk`, and converting layers to and from marks
