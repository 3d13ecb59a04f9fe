// A player's own tweaks, over a night theme, over a game's stock look.

import strata { Layer, Stack }

fn print_look(title: Str, look: Stack<Text>) {
  Console.print(title)
  look.walk("", (path, value) => {
    origin = look.origin(path) else panic("walk only visits paths that exist")
    Console.print("  {path.pad_end(20)} {value.pad_end(10)} layer {origin.layer}, {origin.path}")
  })
}

fn main() {
  stock = Layer<Text>.of([
    ("colors/sky", :value("blue")),
    ("colors/grass", :value("green")),
    ("sounds/birds", :value("chirp")),
    ("sounds/wind", :value("whoosh")),
    ("sprites/sun", :value("sun.png")),
  ])

  night = Layer<Text>.of([
    ("colors/sky", :value("black")),
    ("sounds", :sealed),  // None of the stock sounds show through.
    ("sounds/owl", :value("hoot")),
    ("sprites/sun", :whiteout),
    ("sprites/moon", :value("moon.png")),
  ])

  var look = Stack.over([stock, night])
  look.put("colors/grass", "purple")
  look.rename("sprites", "art")
  look.remove("sounds")
  print_look("With the player's tweaks:", look)

  look.revert("sounds")
  look.squash(0, 1)
  print_look("With the sounds reverted, and the theme squashed into the stock look:", look)
}
