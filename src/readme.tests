// Plays the hunt that README.md gives, and expects each text that it quotes.
import ./player { Game, end, left, page_up, up }

test "the first hunt plays as README.md shows" {
  set_time_limit(120s)
  var game = Game.start(:single_hunt(4))
  for (keys, shown) in [
    ("", "HUNT FOR THE BUMP"),
    ("\r", "Hunt 4  open batch"),
    (up.repeat(3), " 8 GeV bins"),
    (end, "4272–4296 GeV"),
    (page_up, "4016–4040 GeV"),
    (left.repeat(10), "3936–3960 GeV  seen 1,483  background 1,335  excess +148  3.9σ"),
    ("3", " 4 left"),
    ("u", "Unseal the second batch?"),
    ("y", "The sealed collisions are coming in…"),
  ] {
    expect game.press(keys).contains(shown)
  }

  expect game.wait(2s).contains("The sealed batch shows 5.1σ: CONFIRMED. You gain 7 credibility.")
  debriefing = game.press("\r")
  expect debriefing.contains("credibility 10 → 17")
  expect debriefing.contains("Real particle at 3943 GeV")
  expect game.finish_noise().lines()[3].ends_with(" 625 in 1,000")
}
