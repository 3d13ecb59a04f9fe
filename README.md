# strata
This package is a map from paths to values, made of read-only layers under one writable layer. You
read and edit it as one tree, and your edits all go in the writable layer. Use it to lay a theme, a
mod or a sandbox over someone else's tree without touching the original.

## Getting started
Add it to a Stet program with `stet add PATH/TO/THIS/FOLDER local/strata`. This program edits a game's
stock look, and then takes back one of its edits:

```stet
import local/strata { Layer, Stack }

fn main() {
  stock = Layer<Text>.of([("colors/sky", :value("blue")), ("sounds/birds", :value("chirp"))])

  var theme = Stack.over([stock])
  theme.put("colors/moon", "white")
  theme.remove("sounds")             // The stock layer keeps its sounds.
  theme.rename("colors", "palette")  // Nothing is copied.
  theme.walk("", (path, value) => Console.print("{path} = {value}"))
  // palette/moon = white
  // palette/sky = blue

  if theme.origin("palette/sky") is some(origin) {
    Console.print("layer {origin.layer}, {origin.path}")  // layer 0, colors/sky
  }

  theme.revert("sounds")
  Console.print(theme.get("sounds/birds") else "silence")  // chirp
}
```
There's a longer example in demo/main.stet.

## How the layers work
A `Stack` holds the layers. They're numbered from 0 at the bottom, and the last is the writable one.
A *path* is a list of names with `/` between them, and `""` is the root. Each path shows a value, a
*branch* or nothing. A branch holds other entries by name, as a folder does.

A *mark* is what one layer says about one path. The highest layer that says anything about a path
decides what shows there. There are five kinds of mark:

| Mark | It's written | What it means |
|-|-|-|
| A value | `:value(v)` | The path shows this value. |
| An ordinary branch | `:branch` | The path is a branch, and also shows the entries that lower layers have in it. |
| A *whiteout* | `:whiteout` | The path shows nothing, whatever lower layers have there. Removing a lower entry leaves one. |
| A *seal* | `:sealed` | The path is a branch that hides the entries that lower layers have in it. |
| A *pointer* | `:moved_from(source)` | The path is a branch that shows the entries that lower layers have at another path, its *source*. Renaming a lower branch leaves a pointer at the new path, and a whiteout at the old one. |

## Reading and editing
| Call | What it does |
|-|-|
| `get(path)` | Returns the value at a path, if there is one. |
| `kind(path)`, `has(path)` | Say whether a path is a `:value` or a `:branch`, and whether it's either. |
| `list(path)` | Returns the names and kinds in a branch, sorted by their bytes, or none if it isn't a branch. |
| `walk(path, visit)` | Visits each value at or under a path, depth first and in the order of `list`. |
| `origin(path)` | Returns the layer that supplied an entry, and its path in that layer. |
| `put(path, value)`, `make_branch(path)` | Set a value or make a branch, with any missing branches above it. Neither kind replaces the other. |
| `remove(path)` | Removes a value or a whole branch. |
| `rename(old, new)` | Moves a value or a branch to a free path. The cost doesn't depend on what a branch holds. |
| `seal(path)` | Hides what a branch gets from the lower layers, and keeps the writable layer's entries. |
| `revert(path)` | Forgets the writable layer's changes at and under a path. |

An edit that can't be made fails with `Refused { path, reason }`, and changes nothing.

You can revert one entry inside a branch that you removed. After `remove("sounds")`,
`revert("sounds/birds")` shows the read-only layers' `sounds/birds` again. It isn't copied, so it
follows their updates. The rest of `sounds` stays removed, with a whiteout for each of its other
entries, so an entry that an update adds to `sounds` will show. The revert is refused if those layers
have nothing to show at the path.

## Working with layers
| Call | What it does |
|-|-|
| `Stack<V>.new()`, `Stack.over(lower)` | Start an empty writable layer, alone or over others. Those are shared, and not copied. |
| `Stack.resume(lower, top)` | Starts with a copy of `top` as the writable layer, as when you reopen saved edits. |
| `Layer.of(marks)`, `layer.marks()` | Convert between a layer and a list of paths with their marks, which you can save in any format. |
| `layer_count()`, `lower_layers()`, `top_layer()` | Count or return the layers. The writable one is copied. |
| `freeze()` | Makes the writable layer read-only, returns it, and starts a new one. |
| `squash(first, last)`, `flatten()` | Turn adjacent layers, or all of them, into one that shows the same. It's writable if the last of them was. |
| `change_layers(lower)` | Puts the writable layer over other read-only layers, or none, and reports what may surprise you. |
| `preview_layers(lower)` | Answers as `change_layers` would, and changes nothing. |

### Changing the layers under your edits
`Stack.resume` reopens your edits just as they are. When the game is updated or a mod is switched,
reopen them over the old layers, and then change to the new ones. Your marks follow the branches that
moved, and whiteouts with nothing left to hide are dropped.

```stet
import local/strata { Layer, Stack }

fn main() {
  stock = Layer<Text>.of([("colors/sky", :value("blue"))])
  mod = Layer<Text>.of([("colors", :whiteout), ("palette", :moved_from("colors"))])
  saved = Layer<Text>.of([("palette/sky", :value("red"))])
  var theme = Stack.resume([stock, mod], saved)

  // The game is updated, and the mod that renamed its colors is switched off.
  update = Layer<Text>.of([("colors/sky", :value("azure"))])
  for clash in theme.change_layers([update]) {
    Console.print("{clash.path} is {clash.kind}")  // colors/sky is masking
  }

  Console.print(theme.get("colors/sky") else "gone")  // red
}
```
Your marks always win, but each path that may surprise you is reported as a *clash*. That's a
`Clash { path, kind }`, and its kind is the first of these that applies:
- `:masking` means that your mark hides something that's new or has changed.
- `:orphaned` means that what was below your mark is gone, or the branch that it pointed to is. For a
  whiteout, seal or pointer, a branch that has none of its old names counts as gone.
- `:revealed` means that a branch has moved here from under your value, whiteout, seal or pointer, and
  nothing of yours hides it now. You can remove it again.
- `:joined` means that you made this branch and the layers now have one here too, or that they've made
  the same rename as you. If you then take them away, your branch may go with theirs.

Two of your edits can collide, as when both would land on one path, or one would land inside a branch
that you removed. The whole change then fails with `Refused { path, reason: :collision }`. Even two
removals can collide. NOTES.md has the exact rules.

Only `change_layers` and `preview_layers` need values that have `==`. They copy the writable layer's
values, and no others.

## Limits
### Surprises that aren't reported
A change of layers that reports no clashes isn't always harmless.
- **A swap of branches that share a name inside can go unreported.** One name in common is enough, and
  your renamed branch then has the other one's entries.
- **Switching a mod off doesn't always undo switching it on.** That's so after a clash, and sometimes
  without one. If a mod renames an empty branch, or one that your pointer leads to, onto a mark of
  yours, switching it off can take that mark to the branch's old path. To be able to go back, keep
  `top_layer()` and give it to `Stack.resume`.
- **What you removed can come back inside a branch that you renamed,** if a mod moves it into that
  branch's source. It isn't revealed, since your whiteout covers the source.
- **A squash drops a pointer that leads to nothing just then.** So if you squash a renamed branch while
  its source is switched off, it doesn't get its entries back when the source returns.

### Time
A lookup takes a hash lookup for each name in the path, in each layer down to the one that answers.
Among a million values, that was about 0.2 µs under one layer and 5 µs under a hundred.

`walk`, `squash` and `flatten` go through the layers' entries once. They add a lookup for each pointer,
and a squash adds one for each whiteout and seal. Walking a million values took 0.2 s, and flattening
them took 0.3 s.

A `revert` inside a removed branch lists each branch from that one down to the entry's parent, and
writes a whiteout for each other entry in them. With a million of those, it took 0.2 s.

`change_layers` and `preview_layers` go through all that the old and new layers show, however few the
edits. With 100,000 edits over a million values, each took about 0.6 s. With a million branches too,
they took up to 3 s and 1 GB, and a preview took about 6 s when a million branches had moved. They can
take longer still. test/scale.stet times these calls, apart from the cases with a million branches.

### Size
Nothing limits a stack's size, so take care with edits or layers that come from strangers.
- **Only the call stack limits a tree's depth.** With Int or Text values, a native program handles
  100,000 levels. But `squash` and `flatten` panic somewhat above 120,000, `change_layers` and
  `preview_layers` above 110,000, a `revert` in a removed branch above 130,000, and other calls further
  on. Limiting a path's length isn't enough, since each `rename` can push a whole branch further down.
  Limit the number of renames too.
- **A web page handles far fewer levels.** In a page test, putting a value and changing the layers
  worked at 2,000 levels, and the change panicked at 3,000.
- **A large value type allows fewer levels.** `put` panics at about 16,000 levels with `[u8; 4096]`,
  and at about 1,000 with `[u8; 65536]`.
- **A large value type also makes every mark large.** In a `Stack<[u8; 4096]>`, 100,000 empty branches
  and no values took 400 MB.
- **A deep layer is large to save.** `marks` returns the whole path of each branch, which comes to
  400 MB for one value that's 20,000 levels down. So do the clashes, if all those branches are orphaned
  or joined.
- **Each small layer can double what shows,** since several pointers can lead to one branch. `walk`,
  `squash` and `flatten` go through every copy, and a change of layers or its preview goes through
  those in the read-only layers.

## What's proved
Each statement in this section is proved, unless it says otherwise.

**Reading**
- `get`, `kind` and `has` answer from the highest layer that says anything about the path, and obey
  whiteouts, seals and pointers. core/meaning.stet has the exact definition.
- A listing has exactly the names that lookups find in that branch, with their kinds, once each and in
  order.
- A path is split at each `/`, and empty names are skipped. The root is always a branch.

**Every edit**
- No edit alters a lower layer, and one that's refused changes nothing.
- An edit changes what shows only at and under the paths that it was given, except that `put`,
  `make_branch`, `rename` and `revert` make the missing branches above a new entry. They never replace
  a value there.
- After an edit, each whiteout in the writable layer hides something, apart from any that already hid
  nothing. A layer that's given to `Stack.resume` may have some of those.

| Edit | What it leaves | It's refused just when |
|-|-|-|
| `put` | The path shows the value. | The path is a branch, or is under a value. |
| `make_branch` | A new branch is empty, even where one was removed. If it was there, nothing changes. | The path is a value, or is under one. |
| `remove` | Nothing shows at or under the path. | The path is the root, or is missing. |
| `rename` | The new path shows just what the old one did, all the way down, and the old one is gone. Nothing in a branch is copied up from a lower layer, and its seal is kept. A branch with a pointer still gets its entries from that source, even if the layers have nothing there just then. If the paths are the same, nothing changes. | The old path is the root or is missing, or the new one is a different path that's taken, is under a value or is inside the old one. |
| `seal` | The branch is marked as sealed, and shows just the writable layer's entries, with what's in any branches that were moved into it. Nothing new shows, and no value changes. | The path isn't a branch. |
| `revert` | The writable layer has no mark at or under the path. The path shows just what its parent gets for it from the layers below, all the way down. | The path's parent isn't a branch, apart from the next row's case. |
| `revert`, under one of the writable layer's whiteouts | That layer has no mark at or under the path. The path shows just what the whiteout hid there, all the way down, and the rest of the branch stays removed. | The whiteout hid nothing at that path. |

**Layers**
- Squashing any adjacent layers, flattening or freezing changes no answer of `get`, `kind`, `has` or
  `list`. A squash is refused just when the stack doesn't have those layers.
- A squash leaves the other layers as they are, and each whiteout in the new one hides something. No
  whiteout is left after `flatten`.

**Changing the layers**
- The stack gets just the layers that were given, and each whiteout that's left hides something. A
  refused change alters nothing, and nor does a preview.
- Each value that the writable layer had is still in it, and shows at some path. It's only tested that
  this is the right path, and that a value which you put at several paths survives at each.
- If the new layers show just what the old ones did, nothing is refused, nothing clashes, and no answer
  of `get`, `kind`, `has` or `list` changes. If they show something else, it's only tested that your
  removals, renames, seals and empty branches carry over, and that the clashes and refusals are right.
- A preview is refused just when the change is, and otherwise gives the same clashes.
- That the root is still a branch is checked on every call.

The proofs are checked for Int or Text values. A value's type only matters to clashes, which are found
with `==`, so nothing is proved about the clashes of floats or of a type with its own `equals`. The
proofs only cover calls that return or are refused. That a call ends, and doesn't panic, is only
tested.

## What's only tested
The tests compare random edits, squashes and changes of layers with plain models, and try examples.
They're all that checks the following:
- `walk` and `origin` give the right answers, and an edit leaves no needless empty branch for `origin`
  to name.
- A refusal gives the right path and reason.
- A seal with nothing to hide lasts through edits in and around its branch, and an edit leaves the
  writable layer's unrelated marks alone, even those that do nothing there.
- A revert inside a removed branch writes only whiteouts and ordinary branches.
- No stored name is empty or has a `/` in it, so a listed name can be put in a path.
- `flatten` leaves no seals or pointers.
- Layers convert to and from marks correctly, and `Stack.over`, `Stack.resume`, `lower_layers` and
  `top_layer` pass on the right layers in the right order.
- Stacks on several cores can share a layer.
- After a change to layers that show something else, each mark is at the right path, the right edits
  collide, the right paths are masking, orphaned, revealed or joined, and nothing is copied up from a
  read-only layer. An ordinary branch that was only there to hold your edits inside a lower branch is
  dropped if none of them is left.
- Values that have a NaN in them cause the right clashes.

No cost is proved. tests/costs.tests limits the work of `origin`, `list`, `walk`, the edits,
squashing and previewing a change, on stacks that are wide, deep or have many layers. test/scale.stet
renames a branch of a million values 400,000 times, which it couldn't finish if a rename copied them.

## Where things are
- strata.stet has the public calls and their claims. Their helpers, and the terms that those claims
  use, are in core/stack.
- The rest of core has a module for each step, and core/proofs has the lemmas.
- strata.tests tests reading. tests has a file for each other subject, and tests/changes has one for
  each rule of changing the layers. The helpers that they share are in helpers.tests, samples.tests,
  generators.tests and model_checks.tests, and the plain models are model.tests and change_model.tests.
- NOTES.md has the rules that must always hold, and the finer ones that this page leaves out.
