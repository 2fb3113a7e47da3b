// A Session runs the view with no terminal.

const up = "\x1b[A"
const down = "\x1b[B"
const right = "\x1b[C"
const left = "\x1b[D"
const home = "\x1b[H"
const end = "\x1b[F"

type Game { app: App, session: ui.Session }

fn Game.new(seed: u32, size: (Int, Int) = (80, 24)) -> Game {
  Game { app: App.new(seed), session: ui.Session.new(size) }
}

// Returns the text on the screen after these keys are typed.
fn Game.press(edit self, keys: Str) -> Text {
  @session.send_keys(keys)
  @session.render((edit provider) => with ui.View = edit provider { show(edit @app) }).text()
}

test "each bin width shows a million collisions" {
  var game = Game.new(7)
  for width in [64, 32, 16, 8, 4, 2, 1, 1] {
    expect game.press("").contains("1,000,000 collisions in bins of {width} GeV")
    _ = game.press(up)
  }

  expect game.press(down).contains("bins of 2 GeV")
}

test "the bracket can be panned and resized, and reaches both ends" {
  var game = Game.new(7)
  expect game.press(up.repeat(3) + home).contains(" 200–224 GeV")
  expect game.press(right + right + left).contains(" 208–232 GeV")
  expect game.press("L").contains(" 464–488 GeV")
  expect game.press("]][").contains(" 464–496 GeV")
  expect game.press(end).contains(" 4264–4296 GeV")
}

test "the readout compares the bracket with the background" {
  var game = Game.new(7)
  screen = game.press(up.repeat(3) + "LL")
  expect screen.contains("1248–1272 GeV  seen 8,137  background 8,247  excess -110  -1.3σ")
}
