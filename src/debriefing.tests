import ./player { Game, game_with_two_claims }

// What a debriefing says: the final credibility, each claim's verdict and truth, and each
// particle's mass and what became of it.
data Summary { credibility: Int, claims: List<Text>, particles: List<Text> }

fn summary_of(debriefing: Str) -> Summary {
  rows = debriefing.lines().map(text => text.words().list())
  claim_count = rows[3..].find_where(row => row.is_empty()) else panic("a blank line follows them")
  Summary {
    credibility: rows[0][6].to_int() else panic("the score follows the arrow"),
    claims: rows[3..3 + claim_count].map(row => "{row[0]} {row[4]} {row[6]}"),
    particles: rows.filter(row => row.has("★")).map(row => "{row[4]} {row[10..].join(" ")}"),
  }
}

test "a single hunt's score is followed by a remark" {
  (seed, claims, ending): (u32, List<(Int, Int, Str)>, Str) = each(
    (4, [(1000, 1016, "3"), (2000, 2016, "1")], "2  Your emails go unanswered."),
    (4, [(1000, 1016, "3")], "4  There is talk in the canteen."),
    (4, [], "10  Nobody has noticed you."),
    (4, [(3932, 3956, "2")], "16  You are offered a chair."),
    (5, [(2596, 2612, "3"), (3472, 3488, "1")], "21  You are offered a chair."),
    (6, [(288, 304, "1"), (1116, 1132, "1"), (1572, 1588, "1")], "22  Stockholm is on the phone."),
  )
  var game = Game.new(seed)
  _ = game.claim_all(claims)
  expect game.unseal().lines()[0] == " Hunt {seed}  debriefing  credibility 10 → {ending}"
}

test "the debriefing names a particle that was missed, or says that there was none" {
  var missed = Game.new(4), empty = Game.new(10)
  expect missed.press("uy").contains("you missed it")
  expect empty.press("uy").contains("There was no particle.")
}

test "a particle's line names the claim that holds its mass, whatever its letter" {
  var game = Game.new(4)
  _ = game.press_on(1000, 1016, "1")
  _ = game.press_on(3932, 3956, "3")
  expect summary_of(game.unseal()) == Summary {
    credibility: 15,
    claims: ["A REFUTED chance", "B CONFIRMED particle"],
    particles: ["3943 your claim B"],
  }
}

test "a bracket holds a particle at its lower mass, but not at its upper one" {
  var below = Game.new(4), above = Game.new(4)
  _ = below.press_on(3932, 3943, "3")
  expect summary_of(below.unseal()) == Summary {
    credibility: 17,
    claims: ["A CONFIRMED edge"],
    particles: ["3943 you caught its edge"],
  }

  _ = above.press_on(3943, 3956, "2")
  expect summary_of(above.unseal()) == Summary {
    credibility: 16,
    claims: ["A CONFIRMED particle"],
    particles: ["3943 your claim A"],
  }
}

test "a claim that misses a particle's mass is its edge, if it holds a twentieth of it" {
  // These hold 9% and 1% of the particle.
  (low, truth, fate) =
    each((3953, "edge", "you caught its edge"), (3960, "chance", "you missed it"))
  var game = Game.new(4)
  _ = game.press_on(low, low + 128, "1")
  expect summary_of(game.unseal())
    == Summary { credibility: 8, claims: ["A REFUTED {truth}"], particles: ["3943 {fate}"] }
}

test "a claim that's confirmed on a particle's tail isn't called chance" {
  var game = Game.new(183)
  _ = game.press_on(3898, 3906, "1")
  expect summary_of(game.unseal()) == Summary {
    credibility: 14,
    claims: ["A CONFIRMED edge"],
    particles: ["1126 you missed it", "2984 you missed it", "3889 you caught its edge"],
  }
}

test "the debriefing counts how often a thousand batches of noise matched each claim" {
  set_time_limit(120s)
  var game = game_with_two_claims()
  _ = game.unseal()
  lines = game.finish_noise().lines().map(text => "{text}")
  best_bumps = (game.app.trials else panic("it's unsealed")).best_bumps
  expect best_bumps.size == 1000 and game.session.next_timeout() is none

  // The particle's bump was 4.5 sigma in the open batch, and the other claim had no bump at all.
  expect lines[3].starts_with(" A 3932–3956   4.5σ")
  expect lines[3].ends_with(" {best_bumps.count(best => best >= 45)} in 1,000")
  expect lines[4].ends_with(" 1,000 in 1,000")
}

test "the next hunt starts afresh" {
  var game = game_with_two_claims()
  screen = game.press("uy\r\r\r\rn")
  expect screen.contains("Hunt 5  open batch") and screen.contains("10 left")
}
