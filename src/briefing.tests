import ./player { Game, game_with_two_claims, prose }

test "the rules fit on the smallest screen, and reading them changes nothing" {
  var game = game_with_two_claims()
  before = game.press("")
  rules = game.press("?")
  expect rules.contains("you lose your stake") and not rules.contains("…")
  expect prose(rules).contains("Leave at least 32 GeV between any two claims.")
  expect game.press("\r") == before
}

test "Enter, Space and Esc each leave the rules for the search" {
  var game = Game.new(4)
  search = game.press("")
  expect game.press("?").contains("HUNT FOR THE BUMP")
  expect game.press(each("\r", " ", "\x1b")) == search
}
