import system { FakeDisk }
import ./player { Game, game_with_two_claims, prose }

with Fs, Disk, FileInfo, FileControl = FakeDisk.new()

test "the rules fit on the smallest screen, and reading them changes nothing" {
  var game = game_with_two_claims()
  before = game.press("")
  rules = game.press("?")
  expect rules.contains("you lose your stake") and not rules.contains("…")
  expect prose(rules).contains("Leave at least 32 GeV between any two claims.")
  expect game.press("\r") == before
}

test "the rules say what sets the background, and still show their last lines" {
  var game = if each(false, true) { Game.career(4) } else { Game.new(4) }
  rules = prose(game.press("?"))
  expect rules.contains("on the sealed batch. What you haven't claimed sets the background.")
  expect not rules.contains("Nothing else counts") and not rules.contains("…")
  expect rules.contains("you lose your stake") and rules.ends_with("Enter search q quit")
}

test "the rules explain careers only in one" {
  var single = Game.new(4), game = Game.career(4)
  expect not single.press("?").lower_ascii().contains("career")
  expect prose(game.press("")).contains("follows you through five hunts")
}

test "Enter, Space and Esc each leave the rules for the search" {
  var game = Game.new(4)
  search = game.press("")
  expect game.press("?").contains("HUNT FOR THE BUMP")
  expect game.press(each("\r", " ", "\x1b")) == search
}
