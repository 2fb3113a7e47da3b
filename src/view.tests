// A Session runs the view with no terminal.

const up = "\x1b[A"
const down = "\x1b[B"
const right = "\x1b[C"
const left = "\x1b[D"
const home = "\x1b[H"
const end = "\x1b[F"

type Game { app: App, session: ui.Session }

fn Game.new(seed: u32, size: (Int, Int) = (80, 24)) -> Game {
  Game { app: App.new(seed), session: ui.Session.new(size) }
}

// Returns the text on the screen after these keys are typed.
fn Game.press(edit self, keys: Str) -> Text {
  @session.send_keys(keys)
  @session.render((edit provider) => with ui.View = edit provider { show(edit @app) }).text()
}

test "each bin width shows a million collisions" {
  var game = Game.new(7)
  for width in [64, 32, 16, 8, 4, 2, 1, 1] {
    expect game.press("").contains("1,000,000 collisions in {width} GeV bins")
    _ = game.press(up)
  }

  expect game.press(down).contains("in 2 GeV bins")
}

test "the bracket can be panned and resized, and reaches both ends" {
  var game = Game.new(7)
  expect game.press(up.repeat(3) + home).contains(" 200–224 GeV")
  expect game.press(right + right + left).contains(" 208–232 GeV")
  expect game.press("L").contains(" 464–488 GeV")
  expect game.press("]][").contains(" 464–496 GeV")
  expect game.press(end).contains(" 4264–4296 GeV")
}

test "the readout compares the bracket with the background" {
  var game = Game.new(7)
  screen = game.press(up.repeat(3) + "LL")
  expect screen.contains("1248–1272 GeV  seen 8,137  background 8,247  excess -110  -1.3σ")
}

test "a claim spends credibility, and withdrawing it gives that back" {
  var game = Game.new(7)
  screen = game.press(up.repeat(3) + "LL2")
  expect screen.contains("credibility ●●●●●●○○○○") and screen.contains(" A 1260 -1.3σ ●●●●\n")
  expect game.press("x").contains("credibility ●●●●●●●●●●")
}

test "a claim that's refused says why, until the next key" {
  var game = Game.new(7)
  expect game.press("x").contains("There's no claim in the bracket.")
  expect game.press("3" + right + "1").contains("That overlaps claim A.")
  expect game.press(right + "3").contains("You have only 4 credibility left")
  expect not game.press(right).contains("You have only")
}

test "Tab returns to each claim's exact range, whatever the bins are by then" {
  var game = Game.new(7)
  _ = game.press(up.repeat(6) + "]]1" + down.repeat(3) + "L1" + down.repeat(3))
  expect game.press("\t").contains(" 742–747 GeV")
  expect game.press("\t").contains(" 984–1024 GeV")
  expect game.press("\t").contains(" 742–747 GeV")
}
