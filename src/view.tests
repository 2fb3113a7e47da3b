import ./player { Game, dialog_prose, down, end, home, left, prose, right, up }

test "each bin width shows a million collisions" {
  var game = Game.new(7)
  for width in [64, 32, 16, 8, 4, 2, 1, 1] {
    expect game.press("").contains("1,000,000 events, {width} GeV bins")
    _ = game.press(up)
  }

  expect game.press(down).contains(", 2 GeV bins")
}

test "the bracket can be panned and resized, and reaches both ends" {
  var game = Game.new(7)
  expect game.press(up.repeat(3) + home).contains(" 200–224 GeV")
  expect game.press(right + right + left).contains(" 208–232 GeV")
  expect game.press("L").contains(" 464–488 GeV")
  expect game.press("]][").contains(" 464–496 GeV")
  expect game.press(end).contains(" 4264–4296 GeV")
}

test "the readout compares the bracket with the background" {
  var game = Game.new(7)
  screen = game.press(up.repeat(3) + "LL")
  expect screen.contains("1248–1272 GeV  seen 8,137  background 8,247  excess -110  -1.3σ")
}

test "a dip that runs past the bottom of the plot ends in an arrow, and a shallower one doesn't" {
  var game = Game.new(7)
  lines = game.press(up.repeat(3) + home + "\x1b[6~").lines()
  expect lines[18].starts_with("    GeV 200 ")

  // 248–256 is at -3.8 sigma, and 656–664 at about -2.2.
  bottom = lines[16].char_list()[8..].map(char => "{char}")
  expect bottom[(248 - 200) / 8] == "▼"
  expect bottom[(656 - 200) / 8] == "▁"
}

test "a claim spends credibility, and withdrawing it gives that back" {
  var game = Game.new(7)
  screen = game.press(up.repeat(3) + "LL2")
  expect screen.contains("●●●●●●○○○○ 6 left") and screen.contains(" A 1260 -1.3σ●●●●\n")
  expect game.press("x").contains("●●●●●●●●●● 10 left")
}

test "a claim that's refused says why, until the next key" {
  var game = Game.new(7)
  expect game.press("x").contains("There's no claim in the bracket.")
  expect game.press("3" + right + "1").contains("That overlaps claim A.")
  expect game.press(right + "3").contains("That's too near claim A.")
  expect game.press(right + "3").contains("You have only 4 credibility left")
  expect not game.press(right).contains("You have only")
}

test "Tab returns to each claim's exact range, whatever the bins are by then" {
  var game = Game.new(7)
  _ = game.press(up.repeat(6) + "]]1" + down.repeat(3) + "L1" + down.repeat(3))
  expect game.press("\t").contains(" 742–747 GeV")
  expect game.press("\t").contains(" 984–1024 GeV")
  expect game.press("\t").contains(" 742–747 GeV")
}

// In hunt 4 there's one particle, at 3943 GeV. This stakes a press conference on it, and then a
// seminar on chance.
fn game_with_two_claims() -> Game {
  var game = Game.new(4)
  _ = game.press_on(3932, 3956, "3" + home + "1")
  game
}

test "unsealing asks first, and no other key gets through" {
  var game = game_with_two_claims()
  expect game.press("u").contains("This locks your 2 claims")
  _ = game.press("x" + right + "n")
  expect not game.app.hunt.is_unsealed and game.app.hunt.stakes.size == 2
  expect game.app.screen == :search
}

test "the question warns that more than the brackets counts, if there's a claim" {
  var game = Game.new(4)
  expect dialog_prose(game.press("u"))
    == "You've made no claim, so you can't win or lose anything. y unseal n keep searching"
  expect dialog_prose(game.press_on(3932, 3956, "n3u"))
    == [
      "This locks your 1 claim for good.",
      "Each claim is tested against a background fitted to the sealed collisions outside all your brackets.",
      "So another claim, or a particle that you missed, can change a verdict.",
      "y unseal n keep searching",
    ].join(" ")
}

test "another claim, or a particle that was missed, can change a verdict" {
  (seed, low, others, shown): (u32, Int, List<(Int, Int)>, Str) = each(
    (803, 360, [], "3.8σ: CONFIRMED"),
    (803, 360, [(200, 328), (520, 648), (680, 808), (840, 968)], "1.8σ: REFUTED"),
    (242, 234, [], "2.8σ: INCONCLUSIVE"),
    (242, 234, [(4126, 4147)], "3.0σ: CONFIRMED"),
  )
  var game = Game.new(seed)
  _ = game.press_on(low, low + 128, "1")
  for (from, to) in others { _ = game.press_on(from, to, "1") }
  expect game.press("uy\r").contains("The sealed batch shows {shown}")
}

test "Escape backs out of unsealing too" {
  var game = game_with_two_claims()
  before = game.press("")
  _ = game.press("u")
  expect game.press("\x1b") == before and not game.app.hunt.is_unsealed
}

test "q quits from every screen" {
  var game = game_with_two_claims()
  _ = game.press(each("", "?", "u", "uy", "uy\r", "uy\r\r\r\r", "uy\r\r\r\rv"))
  expect not game.session.has_quit()
  _ = game.press("q")
  expect game.session.has_quit()
}

test "the menu dims just the venues that cost more than is left" {
  var game = Game.new(7)
  (keys, lit) = each(("2", "123"), ("3", "12"), ("2L2", "1"), ("3L2", ""))
  _ = game.press(up.repeat(3) + keys)
  menu = game.frame().runs()[21]
  expect menu.filter(run => run.style == strong).map(run => run.text.trim()).join("") == lit
}

test "the claims are tested in turn, and the score gives away no verdict early" {
  var game = game_with_two_claims()
  var screen = game.press("uy")
  expect screen.contains("open batch") and screen.contains("credibility 10")

  game.session.advance(2s)
  screen = game.press("")
  expect screen.contains("sealed batch") and screen.contains(" 3932–3956 GeV")
  expect screen.contains("CONFIRMED. You gain 7") and screen.contains("credibility 17")

  screen = game.press("\r\r")
  expect screen.contains("REFUTED. You lose 2") and screen.contains("credibility 15")

  screen = game.press("\r")
  expect screen.contains("credibility 10 → 15  People come to your talks.")
  expect screen.contains("CONFIRMED    +7   particle")
    and screen.contains("REFUTED      -2   chance")
  expect screen.contains("Real particle at 3943 GeV") and screen.contains("your claim A")
}

test "the debriefing names a particle that was missed, or says that there was none" {
  var missed = Game.new(4), empty = Game.new(10)
  expect missed.press("uy").contains("you missed it")
  expect empty.press("uy").contains("There was no particle.")
}

test "a single hunt's score is followed by a remark" {
  (seed, claims, ending): (u32, List<(Int, Int, Str)>, Str) = each(
    (4, [(1000, 1016, "3"), (2000, 2016, "1")], "2  Your emails go unanswered."),
    (4, [(1000, 1016, "3")], "4  There is talk in the canteen."),
    (4, [], "10  Nobody has noticed you."),
    (4, [(3932, 3956, "2")], "16  You are offered a chair."),
    (5, [(2596, 2612, "3"), (3472, 3488, "1")], "21  You are offered a chair."),
    (6, [(288, 304, "1"), (1116, 1132, "1"), (1572, 1588, "1")], "22  Stockholm is on the phone."),
  )
  var game = Game.new(seed)
  _ = game.claim_all(claims)
  expect game.unseal().lines()[0] == " Hunt {seed}  debriefing  credibility 10 → {ending}"
}

test "Space goes on through the verdicts, without waiting for the collisions" {
  var game = Game.new(4)
  expect game.press_on(3932, 3956, "3uy").contains("The sealed collisions are coming in…")
  expect game.press(" ").contains("5.1σ: CONFIRMED")
  expect game.press(" ").contains("debriefing  credibility 10 → 17")
}

test "Esc returns from the review to the debriefing" {
  var game = Game.new(4)
  debriefing = game.press_on(3932, 3956, "3uy\r\r")
  expect game.press("v").contains("sealed batch") and game.press("\x1b") == debriefing
}

// What a debriefing says: the final credibility, each claim's verdict and truth, and each
// particle's mass and what became of it.
data Summary { credibility: Int, claims: List<Text>, particles: List<Text> }

fn summary_of(debriefing: Str) -> Summary {
  rows = debriefing.lines().map(text => text.words().list())
  claim_count = rows[3..].find_where(row => row.is_empty()) else panic("a blank line follows them")
  Summary {
    credibility: rows[0][6].to_int() else panic("the score follows the arrow"),
    claims: rows[3..3 + claim_count].map(row => "{row[0]} {row[4]} {row[6]}"),
    particles: rows.filter(row => row.has("★")).map(row => "{row[4]} {row[10..].join(" ")}"),
  }
}

test "a claim that misses a particle's mass is its edge, if it holds a twentieth of it" {
  // These hold 9% and 1% of the particle.
  (low, truth, fate) =
    each((3953, "edge", "you caught its edge"), (3960, "chance", "you missed it"))
  var game = Game.new(4)
  _ = game.press_on(low, low + 128, "1")
  expect summary_of(game.unseal())
    == Summary { credibility: 8, claims: ["A REFUTED {truth}"], particles: ["3943 {fate}"] }
}

test "a claim that's confirmed on a particle's tail isn't called chance" {
  var game = Game.new(183)
  _ = game.press_on(3898, 3906, "1")
  expect summary_of(game.unseal()) == Summary {
    credibility: 14,
    claims: ["A CONFIRMED edge"],
    particles: ["1126 you missed it", "2984 you missed it", "3889 you caught its edge"],
  }
}

test "a bracket holds a particle at its lower mass, but not at its upper one" {
  var below = Game.new(4), above = Game.new(4)
  _ = below.press_on(3932, 3943, "3")
  expect summary_of(below.unseal()) == Summary {
    credibility: 17,
    claims: ["A CONFIRMED edge"],
    particles: ["3943 you caught its edge"],
  }

  _ = above.press_on(3943, 3956, "2")
  expect summary_of(above.unseal()) == Summary {
    credibility: 16,
    claims: ["A CONFIRMED particle"],
    particles: ["3943 your claim A"],
  }
}

test "a particle's line names the claim that holds its mass, whatever its letter" {
  var game = Game.new(4)
  _ = game.press_on(1000, 1016, "1")
  _ = game.press_on(3932, 3956, "3")
  expect summary_of(game.unseal()) == Summary {
    credibility: 15,
    claims: ["A REFUTED chance", "B CONFIRMED particle"],
    particles: ["3943 your claim B"],
  }
}

const too_near_a = "That's too near claim A. Leave 32 GeV between claims."

test "a peak that's sliced in two is paid once" {
  var game = Game.new(4)
  _ = game.press_on(3932, 3943, "3")
  _ = game.press_on(3943, 3956, "2")
  expect game.unseal().contains("credibility 10 → 17 ")
}

test "a claim needs 32 GeV on each side, and one that's nearer costs nothing" {
  var game = Game.new(4)
  _ = game.press_on(3932, 3943, "3")
  for low in [3943, 3974, 3888] {
    screen = game.press_on(low, low + 13, "1")
    expect screen.contains(too_near_a) and screen.contains(" 4 left")
  }

  expect game.press_on(3975, 3988, "1").contains(" 2 left")
  expect game.press_on(3887, 3900, "1").contains(" 0 left")
  expect game.unseal().contains("credibility 10 → 13 ")
}

test "an overlap is reported before nearness, and credibility last, and x needs an overlap" {
  var game = Game.new(4)
  _ = game.press_on(3932, 3943, "3")
  for low in [3975, 3887] { _ = game.press_on(low, low + 13, "1") }
  expect game.press_on(3950, 3960, "1").contains(too_near_a)
  expect game.press_on(3950, 3980, "1").contains("That overlaps claim B. Press x to withdraw it")
  expect game.press_on(1000, 1016, "1").contains("You have only 0 credibility left to stake.")
  expect game.press_on(3950, 3960, "x").contains("There's no claim in the bracket.")
  expect game.app.hunt.stakes.size == 3
}

test "the next hunt starts afresh" {
  var game = game_with_two_claims()
  screen = game.press("uy\r\r\r\rn")
  expect screen.contains("Hunt 5  open batch") and screen.contains("10 left")
}

test "the debriefing counts how often a thousand batches of noise matched each claim" {
  set_time_limit(120s)
  var game = game_with_two_claims()
  _ = game.unseal()
  for _ in 0..110 {
    game.session.advance(trial_tick)
    _ = game.press("")
  }

  lines = game.press("").lines().map(text => "{text}")
  best_bumps = (game.app.trials else panic("it's unsealed")).best_bumps
  expect best_bumps.size == 1000 and game.session.next_timeout() is none

  // The particle's bump was 4.5 sigma in the open batch, and the other claim had no bump at all.
  expect lines[3].starts_with(" A 3932–3956   4.5σ")
  expect lines[3].ends_with(" {best_bumps.count(best => best >= 45)} in 1,000")
  expect lines[4].ends_with(" 1,000 in 1,000")
}

test "the review shows either batch, and Tab goes on from the claims to the particle" {
  var game = game_with_two_claims()
  expect not game.press("\t").contains("★")

  var screen = game.press("uy\r\r\r\rv\t")
  expect screen.contains("sealed batch") and screen.contains(" 3933–3954 GeV")
  expect screen.count("★") == 3  // in the overview, under the axis and in the list of keys

  screen = game.press("b")
  expect screen.contains("open batch") and screen.contains(" 3933–3954 GeV")
  expect game.press("v").contains("credibility 10 → 15")
}

test "a particle's star doesn't turn a mass on the axis into another number" {
  // Their particles are at 1320, 3082 and 3943 GeV.
  (seed, masses) = each(
    (35, "1290 1300 1310 ★ 1330 1340 1350"),
    (2, "3050 3060 3070 ★ 3090 3100 3110"),
    (4, "3910 3920 3930 ★ 3950 3960 3970"),
  )
  var game = Game.new(u32(seed))
  screen = game.press("uyv\t")
  expect prose(screen.lines()[20]) == "GeV {masses}"
}

test "the rules fit on the smallest screen, and reading them changes nothing" {
  var game = game_with_two_claims()
  before = game.press("")
  rules = game.press("?")
  expect rules.contains("you lose your stake") and not rules.contains("…")
  expect prose(rules).contains("Leave at least 32 GeV between any two claims.")
  expect game.press("\r") == before
}

test "Enter, Space and Esc each leave the rules for the search" {
  var game = Game.new(4)
  search = game.press("")
  expect game.press("?").contains("HUNT FOR THE BUMP")
  expect game.press(each("\r", " ", "\x1b")) == search
}

test "a window that's too small says so, and takes no key but q" {
  var game = Game.new(4, each((79, 24), (80, 23)))
  expect game.press("1").contains("The game needs 80 columns and 24 rows.")
  expect game.app.hunt.stakes.is_empty()
  _ = game.press("q")
  expect game.session.has_quit()
}

test "five claims and the longest hunt number fit on the smallest screen" {
  var game = Game.new(4_294_967_295)
  expect not game.press("").contains("…")

  // Each claim is on a dip, whose minus sign makes it longer.
  _ = game.press(up.repeat(3) + end)
  while game.app.hunt.stakes.size < 5 {
    _ = game.press(if game.app.hunt.open_sigma(game.app.lens.bracket()) < -5 { "1" } else { "" })
    _ = game.press(left)
  }

  expect not game.press("").contains("…")
}

table Move   | keys: Str {
  step_left  | left
  step_right | right
  jump_left  | "H"
  jump_right | "L"
  to_start   | home
  to_end     | end
  finer      | up
  finest     | "++++++"
  coarser    | down
  narrow     | "["
  widen      | "]]]]]]]]]]]]]]]]]]]]]]]]]]]]]]]]]]]]]]]]"
  seminar    | "1"
  paper      | "2"
  conference | "3"
  withdraw   | "x"
  visit      | "\t"
  rules      | "?"
  unseal     | "uy"
  go_on      | "\r"
  review     | "\r\r\r\r\r\r\r\r\r\rv"
  flip       | "b"
}

type Moves = List<Move> where it.size <= 30

test "whatever is pressed, the data stays fixed and only the locked ranges are scored" (
  seed: u32,
  extra: (u8, u8),
  moves: Moves,
) {
  set_time_limit(120s)
  var game = Game.new(seed, (80 + Int(extra.0), 24 + extra.1 % 40)), locked = List<stakes.Stake>()
  var untouched = Hunt.new(seed)
  untouched.unseal()
  sealed = (untouched.results() else panic("it's unsealed")).sealed

  for move in moves {
    screen = game.press(move.keys)
    expect game.app.hunt.open == untouched.open
    if screen.contains(" GeV bins") { expect screen.contains(" 1,000,000 events") }

    if game.app.hunt.results() is some(results) {
      expect results.sealed == sealed and game.app.hunt.stakes == locked
      expect results.outcomes.map(outcome => outcome.measured.seen)
        == locked.map(stake => sealed.counts[stake.bracket.start..stake.bracket.end].sum())
    } else {
      expect not screen.contains("★") and not screen.contains("  sealed batch  ")
      locked = game.app.hunt.stakes
    }
  }
}

test "each steering key has alternatives that do the same" {
  (usual, other) = each(
    (left, "h"),
    (right, "l"),
    (up, "k"),
    (up, "+"),
    (down, "j"),
    (down, "-"),
    ("H", "\x1b[5~"),
    ("H", "\x1b[1;2D"),
    ("L", "\x1b[6~"),
    ("L", "\x1b[1;2C"),
  )
  var first = Game.new(7), second = Game.new(7)
  before = first.press(up.repeat(3))
  after = first.press(usual)
  expect after != before and second.press(up.repeat(3) + other) == after
}

test "every score starts from the credibility that the hunt began with" {
  var game = Game.new(4)
  game.app.hunt = Hunt.new(4, 13)
  expect game.press("?").contains("You have 13 credibility.")
  expect game.press_on(3932, 3956, "\r3").contains("●●●●●●●○○○○○○ 7 left")
  expect game.press("uy").contains("credibility 13")
  expect game.press("\r").contains("credibility 20")
  expect game.press("\r").contains("credibility 13 → 20")
  expect game.press("v").contains("credibility 20")
}

test "a sixth claim is told that five is the most, unless it can't be afforded either" {
  (credibility, notice) = each(
    (10, "You have only 0 credibility left to stake."),
    (12, "Five claims is the most in one hunt."),
  )
  var game = Game.new(4)
  game.app.hunt = Hunt.new(4, credibility)
  for low in 1000..=1400 by 100 { _ = game.press_on(low, low + 16, "1") }
  expect game.press_on(3500, 3516, "1").contains(notice) and game.app.hunt.stakes.size == 5
}

test "dots give way to numbers just where they wouldn't fit" {
  (columns, meter, last_claim) = each(
    (80, "bins  1 left", "σ●6"),
    (88, "bins  1 left", "σ●6"),
    (89, "bins  ●{"○".repeat(30)} 1 left", "σ●6"),
    (93, "bins  ●{"○".repeat(30)} 1 left", "σ●6"),
    (95, "bins  ●{"○".repeat(30)} 1 left", "σ●●●●●●"),
  )
  var game = Game.new(6, (columns, 24))
  game.app.hunt = Hunt.new(6, 31)
  for low in [288, 1116, 1572, 2000, 3000] { _ = game.press_on(low, low + 16, "3") }
  lines = game.press("").lines()
  expect lines[0].ends_with(meter) and lines[20].ends_with(last_claim)
}
