import ./player { Game, down, right, up }

const too_near_a = "That's too near claim A. Leave 32 GeV between claims."

test "a claim spends credibility, and withdrawing it gives that back" {
  var game = Game.new(7)
  screen = game.press(up.repeat(3) + "LL2")
  expect screen.contains("●●●●●●○○○○ 6 left") and screen.contains(" A 1260 -1.3σ●●●●\n")
  expect game.press("x").contains("●●●●●●●●●● 10 left")
}

test "a claim that's refused says why, until the next key" {
  var game = Game.new(7)
  expect game.press("x").contains("There's no claim in the bracket.")
  expect game.press("3" + right + "1").contains("That overlaps claim A.")
  expect game.press(right + "3").contains("That's too near claim A.")
  expect game.press(right + "3").contains("You have only 4 credibility left")
  expect not game.press(right).contains("You have only")
}

test "a claim needs 32 GeV on each side, and one that's nearer costs nothing" {
  var game = Game.new(4)
  _ = game.press_on(3932, 3943, "3")
  for low in [3943, 3974, 3888] {
    screen = game.press_on(low, low + 13, "1")
    expect screen.contains(too_near_a) and screen.contains(" 4 left")
  }

  expect game.press_on(3975, 3988, "1").contains(" 2 left")
  expect game.press_on(3887, 3900, "1").contains(" 0 left")
  expect game.unseal().contains("credibility 10 → 13 ")
}

test "a peak that's sliced in two is paid once" {
  var game = Game.new(4)
  _ = game.press_on(3932, 3943, "3")
  _ = game.press_on(3943, 3956, "2")
  expect game.unseal().contains("credibility 10 → 17 ")
}

test "an overlap is reported before nearness, and credibility last, and x needs an overlap" {
  var game = Game.new(4)
  _ = game.press_on(3932, 3943, "3")
  for low in [3975, 3887] { _ = game.press_on(low, low + 13, "1") }
  expect game.press_on(3950, 3960, "1").contains(too_near_a)
  expect game.press_on(3950, 3980, "1").contains("That overlaps claim B. Press x to withdraw it")
  expect game.press_on(1000, 1016, "1").contains("You have only 0 credibility left to stake.")
  expect game.press_on(3950, 3960, "x").contains("There's no claim in the bracket.")
  expect game.app.hunt.stakes.size == 3
}

test "a sixth claim is told that five is the most, unless it can't be afforded either" {
  (credibility, notice) = each(
    (10, "You have only 0 credibility left to stake."),
    (12, "Five claims is the most in one hunt."),
  )
  var game = Game.new(4)
  game.app.hunt = Hunt.new(4, credibility)
  for low in 1000..=1400 by 100 { _ = game.press_on(low, low + 16, "1") }
  expect game.press_on(3500, 3516, "1").contains(notice) and game.app.hunt.stakes.size == 5
}

test "Tab returns to each claim's exact range, whatever the bins are by then" {
  var game = Game.new(7)
  _ = game.press(up.repeat(6) + "]]1" + down.repeat(3) + "L1" + down.repeat(3))
  expect game.press("\t").contains(" 742–747 GeV")
  expect game.press("\t").contains(" 984–1024 GeV")
  expect game.press("\t").contains(" 742–747 GeV")
}

test "the menu dims just the venues that cost more than is left" {
  var game = Game.new(7)
  (keys, lit) = each(("2", "123"), ("3", "12"), ("2L2", "1"), ("3L2", ""))
  _ = game.press(up.repeat(3) + keys)
  menu = game.frame().runs()[21]
  expect menu.filter(run => run.style == strong).map(run => run.text.trim()).join("") == lit
}

test "dots give way to numbers just where they wouldn't fit" {
  (columns, meter, last_claim) = each(
    (80, "bins  1 left", "σ●6"),
    (88, "bins  1 left", "σ●6"),
    (89, "bins  ●{"○".repeat(30)} 1 left", "σ●6"),
    (93, "bins  ●{"○".repeat(30)} 1 left", "σ●6"),
    (95, "bins  ●{"○".repeat(30)} 1 left", "σ●●●●●●"),
  )
  var game = Game.new(6, (columns, 24))
  game.app.hunt = Hunt.new(6, 31)
  for low in [288, 1116, 1572, 2000, 3000] { _ = game.press_on(low, low + 16, "3") }
  lines = game.press("").lines()
  expect lines[0].ends_with(meter) and lines[20].ends_with(last_claim)
}
