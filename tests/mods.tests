// Examples of what switching a mod reports. The numbered cases are the owner's.

import strata { Clash, Layer, Stack }
import ./helpers { add_mod, change, contents, marks, names }
import ./samples { renaming, stock, values }

test "case 1: joined" {
  var stack = Stack.over([stock()])
  stack.put("audio/mine", "hum")
  expect add_mod(edit stack, renaming("sounds", "audio")) == "audio joined"
  expect names(stack, "audio") == "birds mine"

  stack = Stack.over([stock()])
  stack.make_branch("saves")
  expect add_mod(edit stack, values([("saves/x", "1")])) == "saves joined"
}

test "case 2: the same rename" {
  var stack = Stack.over([stock()])
  stack.rename("art", "skin")
  expect add_mod(edit stack, renaming("art", "skin")) == "skin joined"
  expect stack.get("skin/icons/save") == "disk"
  expect add_mod(edit stack, renaming("art", "skin")) == ""
}

test "each of my branches that's joined is reported, even inside my pointer" {
  var stack = Stack.over([stock()])
  stack.rename("music", "tunes")
  stack.make_branch("tunes/dusk/early/quiet")
  expect add_mod(edit stack, values([("music/dusk/early/thrush", "song")]))
    == "tunes/dusk joined, tunes/dusk/early joined"
}

test "a pointer is joined if it comes to its source, and not if the two move together" {
  var stack = Stack.over([stock()])
  stack.rename("music/day", "art/day")
  mod = renaming("art", "music", [("music/day/lark", :value("trill"))])
  expect add_mod(edit stack, mod) == "music/day joined"

  stack = Stack.resume([stock()], Layer.of([("art", :moved_from("art"))]))
  expect add_mod(edit stack, renaming("art", "skin")) == ""
  expect marks(stack) == [("skin", :moved_from("skin"))]
}

test "a pointer's own path is where it lands, even inside my seal" {
  var stack = Stack.over([stock()])
  stack.rename("art/icons", "ui/icons")
  stack.seal("ui")
  expect add_mod(edit stack, renaming("art", "ui")) == "ui/icons joined"
}

test "case 3: a swap" {
  var stack = Stack.over([stock()])
  stack.rename("sounds", "mine")
  swap = Layer<Text>.of([("sounds", :moved_from("art")), ("art", :moved_from("sounds"))])
  expect add_mod(edit stack, swap) == "mine orphaned, sounds orphaned"
  expect names(stack, "mine") == "icons"

  stack = Stack.over([stock()])
  stack.rename("music", "tunes")
  expect add_mod(edit stack, Layer.of([("music/day", :whiteout)])) == ""
}

test "case 4: an old name is used again" {
  mod = Layer<Text>.of([("audio", :moved_from("sounds")), ("sounds", :sealed)])
  var stack = Stack.over([stock()])
  stack.remove("sounds")
  expect add_mod(edit stack, mod) == "sounds orphaned"

  stack = Stack.over([stock()])
  stack.rename("sounds", "mine")
  expect add_mod(edit stack, mod) == "mine orphaned, sounds orphaned"
}

test "a seal is orphaned if its branch has lost all its names, and my other marks aren't" {
  var stack = Stack.over([stock()])
  stack.seal("art")
  stack.put("music/theme", "march")
  stack.remove("sounds")
  stack.put("sounds", "off")
  emptied = Layer<Text>.of([("art", :sealed), ("music", :sealed), ("sounds", :sealed)])
  expect add_mod(edit stack, emptied) == "art orphaned"

  // Now the branch has no names to lose.
  expect add_mod(edit stack, emptied) == ""
}

test "a pointer is orphaned by the branch below it too" {
  var stack = Stack.over([stock()])
  stack.remove("art")
  stack.rename("sounds", "art")
  expect add_mod(edit stack, Layer.of([("art/icons", :whiteout)])) == "art orphaned"
}

test "only the names directly in a branch count, whatever their kinds" {
  var stack = Stack.over([stock()])
  stack.rename("art", "skin")
  expect add_mod(edit stack, values([("art/icons", "none")])) == ""
}

test "orphaned outranks joined" {
  var stack = Stack.over([stock()])
  stack.rename("art", "skin")
  mod = renaming("art", "skin", [("skin/icons", :whiteout)])
  expect add_mod(edit stack, mod) == "skin orphaned"
}

test "case 5: revealed" {
  var stack = Stack.over([stock()])
  if each(false, true) {
    stack.seal("music")
  } else {
    stack.remove("music")
    if each(false, true) { stack.put("night/bat", "squeak") }
  }

  expect add_mod(edit stack, renaming("music/night", "night")) == "night revealed"
  expect stack.get("night/owl") == "hoot"

  stack = Stack.over([stock()])
  stack.remove("art")
  expect add_mod(edit stack, renaming("art/icons", "icons")) == "art orphaned, icons revealed"
}

test "case 6: still hidden" {
  var stack = Stack.over([stock()])
  stack.remove("music")
  expect add_mod(edit stack, renaming("music", "tunes")) == "" and not stack.has("tunes")

  stack = Stack.over([stock()])
  stack.remove("music")
  stack.remove("art")
  expect add_mod(edit stack, renaming("music/night", "art/night")) == "art masking"
}

test "a branch is revealed from under my value or my pointer too" {
  var stack = Stack.over([stock()])
  stack.remove("music")
  if each(false, true) { stack.put("music", "off") } else { stack.rename("art", "music") }
  expect add_mod(edit stack, renaming("music/night", "night")) == "night revealed"
}

test "revealed paths take their place in walking order, and can be removed again" {
  var stack = Stack.over([stock()])
  stack.remove("music")
  stack.put("new/a/mine", "hum")
  stack.put("new-", "1")
  lower = [stock(), renaming("music/night", "new/z/night"), renaming("music/day", "day")]
  expect change(edit stack, lower + [values([("new-", "2")])])
    == "day revealed, music orphaned, new joined, new/z/night revealed, new- masking"
  stack.remove("day")
  stack.remove("new/z/night")
  expect contents(stack) == "art/icons/save=disk new/a/mine=hum new-=1 sounds/birds=chirp"
}

test "a path under a revealed one isn't revealed, but it can be joined" {
  var stack = Stack.over([stock()])
  stack.remove("music")
  stack.make_branch("night/dawn")
  lower = [stock(), renaming("music/night", "night"), renaming("music/day", "night/day")]
  expect change(edit stack, lower + [values([("night/dawn/cock", "crow")])])
    == "music orphaned, night revealed, night/dawn joined"
}

test "a revealed branch is reported at its own path, and not where my pointer shows it" {
  var stack = Stack.over([stock()])
  stack.remove("music")
  stack.rename("sounds", "mine")
  stack.revert("sounds")
  expect add_mod(edit stack, renaming("music/night", "sounds/night")) == "sounds/night revealed"
}

test "what I removed isn't revealed if it's moved into a branch that I renamed, though it shows" {
  var stack = Stack.over([stock()])
  stack.remove("music")
  stack.rename("sounds", "mine")
  expect add_mod(edit stack, renaming("music/night", "sounds/night")) == ""
  expect stack.get("mine/night/owl") == "hoot"
}

test "a swap of branches that share a name goes unreported" {
  game = [stock(), values([("art/credits", "painter"), ("sounds/credits", "singer")])]
  var stack = Stack.over(game)
  stack.rename("sounds", "mine")
  swap = Layer<Text>.of([("sounds", :moved_from("art")), ("art", :moved_from("sounds"))])
  expect change(edit stack, game + [swap]) == "" and names(stack, "mine") == "credits icons"
}

test "switching off a mod that reported nothing can move my value" {
  var stack = Stack.over([stock()])
  stack.rename("sounds", "mine")
  stack.revert("sounds")
  stack.put("audio", "off")
  expect add_mod(edit stack, renaming("sounds", "audio")) == ""
  expect change(edit stack, [stock()]) == "" and stack.get("sounds") == "off"
}

test "case 7: a pointer is kept" {
  var stack = Stack.over([stock()])
  stack.rename("sounds", "mine")
  expect change(edit stack, []) == "mine orphaned, sounds orphaned"
  stack.rename("mine", "ours")
  expect marks(stack) == [("ours", :moved_from("sounds"))]
  expect change(edit stack, [stock()]) == "" and stack.get("ours/birds") == "chirp"
}

test "a pointer to nothing goes if its branch is renamed back, unless a seal hides its source" {
  var stack = Stack.over([stock()])
  stack.rename("music/night", "mine")
  _ = change(edit stack, [])

  var sealed = copy stack
  stack.rename("mine", "music/night")
  expect marks(stack) == [("music", :branch), ("music/night", :branch)]

  sealed.make_branch("music")
  sealed.seal("music")
  sealed.rename("mine", "music/night")
  expect marks(sealed) == [("music", :sealed), ("music/night", :moved_from("music/night"))]
}

test "a pointer to nothing is kept where I removed a branch, and goes on hiding that" {
  var stack = Stack.over([stock()])
  stack.rename("sounds", "mine")
  _ = add_mod(edit stack, Layer.of([("sounds", :whiteout)]))
  stack.remove("art")
  stack.rename("mine", "art")
  expect marks(stack) == [("art", :moved_from("sounds"))] and names(stack, "art") == ""
}

data Lamp { color: Text, range: F64 }

const nan = 0.0 / 0.0

fn with_lamp(lamp: Lamp?) -> Layer<Lamp> {
  Layer.of(if lamp is some(value) { [("lamp", :value(value))] } else { [] })
}

test "case 8: lamps" {
  var stack = Stack.over([with_lamp(each(some(Lamp { color: "red", range: 1.0 }), none))])
  stack.put("lamp", Lamp { color: "green", range: nan })
  update = [with_lamp(Lamp { color: "blue", range: nan })]
  expect stack.preview_layers(update) == [Clash { path: "lamp", kind: :masking }]
  expect stack.change_layers(update) == [Clash { path: "lamp", kind: :masking }]
  expect stack.preview_layers(update).is_empty() and stack.change_layers(update).is_empty()
}

fn any_lamp() -> Lamp {
  Lamp { color: each("red", "blue"), range: each(1.0, 2.0, nan) }
}

// The model's values are all Ints, which equal themselves.
test "my value masks a changed one unless they are equal, wherever there are NaNs" {
  earlier: Lamp? = if each(false, true) { any_lamp() } else { none }
  mine = any_lamp()
  update = any_lamp()
  var stack = Stack.over([with_lamp(earlier)])
  stack.put("lamp", mine)

  has_nan = update.range.is_nan()
  is_unchanged = earlier is some(lamp)
    and if has_nan { lamp.range.is_nan() } else { lamp == update }
  is_mine = not has_nan and update == mine
  expect stack.change_layers([with_lamp(update)]).map(clash => clash.kind)
    == if is_unchanged or is_mine { [] } else { [:masking] }
}
