// What holds on every screen. Each screen's own tests are beside its part, as in src/search.tests.
import system { FakeDisk }
import ./player { Game, down, end, game_with_two_claims, home, left, new_career, right, up }

with Fs, Disk, FileInfo, FileControl = FakeDisk.new()

table Move   | keys: Str {
  step_left  | left
  step_right | right
  jump_left  | "H"
  jump_right | "L"
  to_start   | home
  to_end     | end
  finer      | up
  finest     | "++++++"
  coarser    | down
  narrow     | "["
  widen      | "]]]]]]]]]]]]]]]]]]]]]]]]]]]]]]]]]]]]]]]]"
  seminar    | "1"
  paper      | "2"
  conference | "3"
  withdraw   | "x"
  visit      | "\t"
  rules      | "?"
  unseal     | "uy"
  go_on      | "\r"
  review     | "\r\r\r\r\r\r\r\r\r\rv"
  flip       | "b"
}

type Moves = List<Move> where it.size <= 30

test "q quits from every screen" {
  var game = game_with_two_claims()
  _ = game.press(each("", "?", "u", "uy", "uy\r", "uy\r\r\r\r", "uy\r\r\r\rv"))
  expect not game.session.has_quit()
  _ = game.press("q")
  expect game.session.has_quit()
}

test "every score starts from the credibility that the hunt began with" {
  var game = Game.new(4)
  game.app.hunt = Hunt.new(4, 13)
  expect game.press("?").contains("You have 13 credibility.")
  expect game.press_on(3932, 3956, "\r3").contains("●●●●●●●○○○○○○ 7 left")
  expect game.press("uy").contains("credibility 13")
  expect game.press("\r").contains("credibility 20")
  expect game.press("\r").contains("credibility 13 → 20")
  expect game.press("v").contains("credibility 20")
}

test "a window that's too small says so, and takes no key but q" {
  var game = Game.new(4, each((79, 24), (80, 23)))
  expect game.press("1").contains("The game needs 80 columns and 24 rows.")
  expect game.app.hunt.stakes.is_empty()
  _ = game.press("q")
  expect game.session.has_quit()
}

test "a window that shrinks keeps the question, and can't answer it" {
  var game = new_career()
  question = game.press_on(3932, 3956, "3u")
  saved = copy Fs.files
  game.session.resize((79, 24))
  expect game.press("").contains("The game needs 80 columns and 24 rows.")
  _ = game.press("y")
  game.session.resize((80, 24))
  expect game.press("") == question and Fs.files == saved
}

test "five claims and the longest hunt number fit on the smallest screen" {
  var game = Game.new(4_294_967_295)
  expect not game.press("").contains("…")

  // Each claim is on a dip, whose minus sign makes it longer.
  _ = game.press(up.repeat(3) + end)
  while game.app.hunt.stakes.size < 5 {
    _ = game.press(if game.app.hunt.open_sigma(game.app.lens.bracket()) < -5 { "1" } else { "" })
    _ = game.press(left)
  }

  expect not game.press("").contains("…")
}

// Nobody can start a hunt with more than 150, which takes twenty confirmed press conferences.
test "every screen fits 80 by 24, whatever the credibility, the claims and the hunt's number" {
  set_time_limit(120s)
  (credibility, key) = each((2, "1"), (3, "1"), (10, "1"), (22, "2"), (31, "3"), (150, "3"))
  var game = new_career(4_294_967_291)
  _ = game.press("uyn\r".repeat(4))
  game.app.hunt = Hunt.new(4_294_967_295, credibility)
  var screens: List<Text> = [game.press("?"), game.press("\r")]
  expect screens[0].contains("resume it later.") and screens[1].contains("(5 of 5)")

  // Each claim is on a dip, whose minus sign makes it longer.
  _ = game.press(up.repeat(2) + end)
  while game.app.hunt.stakes.size < 5 and game.app.hunt.unspent() >= 2 {
    if game.app.hunt.open_sigma(game.app.lens.bracket()) < -5 { screens.push(game.press(key)) }
    _ = game.press(left)
  }

  for keys in ["r", "ru", "y"] { screens.push(game.press(keys)) }
  while game.app.screen != :debriefing { screens.push(game.press("\r")) }
  for keys in ["v", "r", "rvn"] { screens.push(game.press(keys)) }
  for screen in screens { expect not screen.replace("coming in…", "").contains("…") }
}

test "whatever is pressed, the data stays fixed and only the locked ranges are scored" (
  seed: u32,
  extra: (u8, u8),
  moves: Moves,
) {
  set_time_limit(120s)
  var game = Game.new(seed, (80 + Int(extra.0), 24 + extra.1 % 40)), locked = List<stakes.Stake>()
  var untouched = Hunt.new(seed)
  untouched.unseal()
  sealed = (untouched.results() else panic("it's unsealed")).sealed

  for move in moves {
    screen = game.press(move.keys)
    expect game.app.hunt.open == untouched.open
    if screen.contains(" GeV bins") { expect screen.contains(" 1,000,000 events") }

    if game.app.hunt.results() is some(results) {
      expect results.sealed == sealed and game.app.hunt.stakes == locked
      expect results.outcomes.map(outcome => outcome.measured.seen)
        == locked.map(stake => sealed.counts[stake.bracket.start..stake.bracket.end].sum())
    } else {
      expect not screen.contains("★") and not screen.contains("  sealed batch  ")
      locked = game.app.hunt.stakes
    }
  }
}
