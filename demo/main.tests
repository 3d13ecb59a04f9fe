import system { FakeLog, FakeStdout }

test "the demo shows where each value comes from" {
  var stdout = FakeStdout.new()
  code = with Console = edit stdout, Log = FakeLog.new() { main() }
  expect code == 0
  expect stdout.out.utf8_lossy().lines() == [
    "With the player's tweaks:",
    "  art/moon             moon.png   layer 1, sprites/moon",
    "  colors/grass         purple     layer 2, colors/grass",
    "  colors/sky           black      layer 1, colors/sky",
    "With the sounds reverted, and the theme squashed into the stock look:",
    "  art/moon             moon.png   layer 0, sprites/moon",
    "  colors/grass         purple     layer 1, colors/grass",
    "  colors/sky           black      layer 0, colors/sky",
    "  sounds/owl           hoot       layer 0, sounds/owl",
  ]
}
