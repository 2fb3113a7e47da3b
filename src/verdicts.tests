import ./player { Game, dialog_prose, game_with_two_claims, right }

test "unsealing asks first, and no other key gets through" {
  var game = game_with_two_claims()
  expect game.press("u").contains("This locks your 2 claims")
  _ = game.press("x" + right + "n")
  expect not game.app.hunt.is_unsealed and game.app.hunt.stakes.size == 2
  expect game.app.screen == :search
}

test "Escape backs out of unsealing too" {
  var game = game_with_two_claims()
  before = game.press("")
  _ = game.press("u")
  expect game.press("\x1b") == before and not game.app.hunt.is_unsealed
}

test "the question warns that more than the brackets counts, if there's a claim" {
  var game = Game.new(4)
  expect dialog_prose(game.press("u"))
    == "You've made no claim, so you can't win or lose anything. y unseal n keep searching"
  expect dialog_prose(game.press_on(3932, 3956, "n3u"))
    == [
      "This locks your 1 claim for good.",
      "Each claim is tested against a background fitted to the sealed collisions outside all your brackets.",
      "So another claim, or a particle that you missed, can change a verdict.",
      "y unseal n keep searching",
    ].join(" ")
}

test "the claims are tested in turn, and the score gives away no verdict early" {
  var game = game_with_two_claims()
  var screen = game.press("uy")
  expect screen.contains("open batch") and screen.contains("credibility 10")

  screen = game.wait(2s)
  expect screen.contains("sealed batch") and screen.contains(" 3932–3956 GeV")
  expect screen.contains("CONFIRMED. You gain 7") and screen.contains("credibility 17")

  screen = game.press("\r\r")
  expect screen.contains("REFUTED. You lose 2") and screen.contains("credibility 15")

  screen = game.press("\r")
  expect screen.contains("credibility 10 → 15  People come to your talks.")
  expect screen.contains("CONFIRMED    +7   particle")
    and screen.contains("REFUTED      -2   chance")
  expect screen.contains("Real particle at 3943 GeV") and screen.contains("your claim A")
}

test "Space goes on through the verdicts, without waiting for the collisions" {
  var game = Game.new(4)
  expect game.press_on(3932, 3956, "3uy").contains("The sealed collisions are coming in…")
  expect game.press(" ").contains("5.1σ: CONFIRMED")
  expect game.press(" ").contains("debriefing  credibility 10 → 17")
}

test "another claim, or a particle that was missed, can change a verdict" {
  (seed, low, others, shown): (u32, Int, List<(Int, Int)>, Str) = each(
    (803, 360, [], "3.8σ: CONFIRMED"),
    (803, 360, [(200, 328), (520, 648), (680, 808), (840, 968)], "1.8σ: REFUTED"),
    (242, 234, [], "2.8σ: INCONCLUSIVE"),
    (242, 234, [(4126, 4147)], "3.0σ: CONFIRMED"),
  )
  var game = Game.new(seed)
  _ = game.press_on(low, low + 128, "1")
  for (from, to) in others { _ = game.press_on(from, to, "1") }
  expect game.press("uy\r").contains("The sealed batch shows {shown}")
}
