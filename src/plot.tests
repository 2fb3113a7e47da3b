import ./player { Game, down, end, home, left, page_up, right, up }

test "each bin width shows a million collisions" {
  var game = Game.new(7)
  for width in [64, 32, 16, 8, 4, 2, 1, 1] {
    expect game.press("").contains("1,000,000 events, {width} GeV bins")
    _ = game.press(up)
  }

  expect game.press(down).contains(", 2 GeV bins")
}

test "the bracket can be panned and resized, and reaches both ends" {
  var game = Game.new(7)
  expect game.press(up.repeat(3) + home).contains(" 200–224 GeV")
  expect game.press(right + right + left).contains(" 208–232 GeV")
  expect game.press("L").contains(" 464–488 GeV")
  expect game.press("]][").contains(" 464–496 GeV")
  expect game.press(end).contains(" 4264–4296 GeV")
}

test "each steering key has alternatives that do the same" {
  (usual, other) = each(
    (left, "h"),
    (right, "l"),
    (up, "k"),
    (up, "+"),
    (down, "j"),
    (down, "-"),
    ("H", page_up),
    ("H", "\x1b[1;2D"),
    ("L", "\x1b[6~"),
    ("L", "\x1b[1;2C"),
  )
  var first = Game.new(7), second = Game.new(7)
  before = first.press(up.repeat(3))
  after = first.press(usual)
  expect after != before and second.press(up.repeat(3) + other) == after
}

test "the readout compares the bracket with the background" {
  var game = Game.new(7)
  screen = game.press(up.repeat(3) + "LL")
  expect screen.contains("1248–1272 GeV  seen 8,137  background 8,247  excess -110  -1.3σ")
}

test "a dip that runs past the bottom of the plot ends in an arrow, and a shallower one doesn't" {
  var game = Game.new(7)
  lines = game.press(up.repeat(3) + home + "\x1b[6~").lines()
  expect lines[18].starts_with("    GeV 200 ")

  // 248–256 is at -3.8 sigma, and 656–664 at about -2.2.
  bottom = lines[16].char_list()[8..].map(char => "{char}")
  expect bottom[(248 - 200) / 8] == "▼"
  expect bottom[(656 - 200) / 8] == "▁"
}
