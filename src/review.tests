import ./player { Game, game_with_two_claims, prose }

test "the review shows either batch, and Tab goes on from the claims to the particle" {
  var game = game_with_two_claims()
  expect not game.press("\t").contains("★")

  var screen = game.press("uy\r\r\r\rv\t")
  expect screen.contains("sealed batch") and screen.contains(" 3933–3954 GeV")
  expect screen.count("★") == 3  // in the overview, under the axis and in the list of keys

  screen = game.press("b")
  expect screen.contains("open batch") and screen.contains(" 3933–3954 GeV")
  expect game.press("v").contains("credibility 10 → 15")
}

test "a particle's star doesn't turn a mass on the axis into another number" {
  // Their particles are at 1320, 3082 and 3943 GeV.
  (seed, masses) = each(
    (35, "1290 1300 1310 ★ 1330 1340 1350"),
    (2, "3050 3060 3070 ★ 3090 3100 3110"),
    (4, "3910 3920 3930 ★ 3950 3960 3970"),
  )
  var game = Game.new(u32(seed))
  screen = game.press("uyv\t")
  expect prose(screen.lines()[20]) == "GeV {masses}"
}

test "Esc returns from the review to the debriefing" {
  var game = Game.new(4)
  debriefing = game.press_on(3932, 3956, "3uy\r\r")
  expect game.press("v").contains("sealed batch") and game.press("\x1b") == debriefing
}
