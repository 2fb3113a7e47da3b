// Plays careers through their screens, on a fake disk.
import io
import system { FakeDisk }
import ./career_file { one_claim_in_hunt_4 }
import ./player { Game, end, keys_listed, left, prose, up }
import ./stakes { Stake }

with Fs, Disk, FileInfo, FileControl = FakeDisk.new()

const unsaved = "Couldn't save, so nothing has changed."
const moved_on = "Your career has moved on in another window. Quit and resume it."

// Starts a career, and gets past the rules.
fn new_career(first_hunt: u32 = 4) -> Game {
  var game = Game.career(first_hunt)
  expect game.press("").contains("HUNT FOR THE BUMP")
  _ = game.press("\r")
  game
}

fn resumed_screen() -> Text {
  var game = Game.career()
  game.press("")
}

test "a claim is saved in just these bytes" {
  var game = new_career()
  _ = game.press_on(3932, 3956, "3")
  expect Fs.files["saves/career"] == one_claim_in_hunt_4.bytes
}

test "resuming shows the search, with the same claims under the same letters" {
  var game = new_career()
  for low in [3000, 2000, 1000] { _ = game.press_on(low, low + 16, "1") }
  claims = copy game.press_on(2000, 2016, "x").lines()[20]
  expect claims.starts_with(" A 3008") and claims.contains(" B 1008")
  expect resumed_screen().lines()[20] == claims
}

test "a loss can't be dodged by stopping the game while the collisions come in" {
  var game = new_career()
  _ = game.press_on(1000, 1016, "3q")
  game = Game.career()
  var screen = game.press("")
  expect screen.contains(" A 1008") and screen.contains(" 4 left")

  expect game.press("uy").contains("The sealed collisions are coming in…")
  for _ in 0..2 {
    expect resumed_screen().contains("debriefing  credibility 10 → 4")
  }

  game = Game.career()
  screen = game.press("n\r")
  expect screen.contains("Hunt 5 (2 of 5)") and screen.contains("  ●●●● 4 left")
}

test "a second window can't claim or unseal once the first has moved on" {
  var first = new_career(), second = Game.career()
  _ = first.press_on(1000, 1016, "3uy")
  expect second.press_on(3932, 3956, "3").contains(moved_on)
  expect second.press("uy").contains(moved_on)
  expect second.app.hunt.stakes.is_empty() and not second.app.hunt.is_unsealed
  expect resumed_screen().contains("credibility 10 → 4")
}

test "while the folder is away no key has any effect, and then they work again" {
  var game = new_career()
  before = game.press_on(3932, 3956, "3")
  io.rename("saves", "away")
  for keys in ["x", "uy", "L1"] {
    expect game.press(keys).contains(unsaved)
    expect game.press("\t") == before
  }

  io.rename("away", "saves")
  expect game.press("uy\r\r").contains("credibility 10 → 17")
}

test "a window that shrinks keeps the question, and can't answer it" {
  var game = new_career()
  question = game.press_on(3932, 3956, "3u")
  saved = copy Fs.files
  game.session.resize((79, 24))
  expect game.press("").contains("The game needs 80 columns and 24 rows.")
  _ = game.press("y")
  game.session.resize((80, 24))
  expect game.press("") == question and Fs.files == saved
}

// Returns the record's lines for its hunts, with single spaces.
fn entries(screen: Str) -> List<Text> {
  screen.lines().filter(text => text.contains(" → ")).map(text => prose(text))
}

const all_endings: List<Text> = [
  "0–1 You leave physics for finance.",
  "2–10 Your contract is not renewed.",
  "11–29 You get tenure.",
  "30–49 You are offered a chair.",
  "50 or more Stockholm is on the phone.",
]

// Returns the lines that end as an ending does, with single spaces.
fn endings(screen: Str) -> List<Text> {
  lines = screen.lines().map(text => prose(text))
  lines.filter(text => all_endings.any(ending => text.ends_with(ending.last_bytes(15))))
}

fn hunt_6_claims(key: Str) -> List<(Int, Int, Str)> {
  [288, 1116, 1572, 2000, 3000].map(low => (low, low + 16, key))
}

// Plays hunt 4, and makes the two claims of hunt 5.
fn career_in_hunt_5() -> Game {
  var game = new_career()
  _ = game.press_on(3932, 3956, "3")
  _ = game.finish()
  _ = game.press("\r")
  _ = game.claim_all([(2596, 2612, "3"), (3472, 3488, "3")])
  game
}

test "a whole career ends in Stockholm, and resumes at its last debriefing" {
  var game = career_in_hunt_5(), record = game.finish()
  for claims in [
    hunt_6_claims("3"),
    [(4000, 4012, "2"), (1000, 1016, "1")],
    [(1886, 1902, "1"), (4184, 4200, "1")],
  ] {
    expect not record.contains("Your career is over.") and record.contains("Enter next hunt")
    expect endings(record) == all_endings
    _ = game.press("\r")
    _ = game.claim_all(claims)
    record = game.finish()
  }

  expect entries(record) == [
    "4 1 1 1 of 1 10 → 17",
    "5 2 2 2 of 2 17 → 31",
    "6 5 3 3 of 3 31 → 40",
    "7 2 1 1 of 2 40 → 44",
    "8 2 2 2 of 2 44 → 52",
  ]
  expect record.contains("Stockholm is on the phone.") and not record.contains("Enter")
  expect endings(record) == ["Your career is over. Stockholm is on the phone."]

  before = copy Fs.files
  expect game.press("\r") == record and Fs.files == before

  game = Game.career(each(some(4), none))
  debriefing = game.press("")
  expect debriefing.lines()[0] == " Hunt 8 (5 of 5)  debriefing  credibility 44 → 52"
  expect game.press("n") == record and game.press("\x1b") == debriefing
}

test "the credibility that was won can all be staked, on five claims at most" {
  var game = career_in_hunt_5()
  expect game.press_on(1000, 1016, "3").contains("You have only 5 credibility left to stake.")
  _ = game.finish()
  _ = game.press("\r")
  lines = game.claim_all(hunt_6_claims("3")).lines()
  expect lines[0].contains("3 of 5") and lines[0].ends_with(" 1 left")
  expect lines[20] == " A 296 4.0σ●6  B 1124 4.5σ●6  C 1580 6.1σ●6  D 2008 -0.8σ●6  E 3008 0.9σ●6"

  _ = game.claim_all(hunt_6_claims("x"))
  expect game.claim_all(hunt_6_claims("1")).contains(" 21 left")
  expect game.press_on(3500, 3516, "1").contains("Five claims is the most in one hunt.")
}

test "a hunt that leaves nothing ends the career" {
  var game = new_career()
  _ = game.claim_all([(1000, 1016, "3"), (2000, 2016, "2")])
  record = game.finish()
  expect entries(record) == ["4 2 0 0 of 1 10 → 0"]
  expect record.contains("You leave physics for finance.") and game.press("\r") == record
  expect endings(record) == ["Your career is over. You leave physics for finance."]
}

test "one that leaves 2 is followed by a hunt where only a seminar can be afforded" {
  var game = new_career()
  _ = game.claim_all([(1000, 1016, "3"), (2000, 2016, "1")])
  expect entries(game.finish()) == ["4 2 0 0 of 1 10 → 2"]
  expect game.press("\r").contains("Hunt 5 (2 of 5)")
  expect game.press("2").contains("You have only 2 credibility left to stake.")
  expect game.press("1").contains("○○ 0 left")
}

test "a claim that's confirmed on a particle's edge doesn't find it" {
  var game = new_career(183)
  _ = game.press_on(3898, 3906, "1")
  expect entries(game.finish()) == ["183 1 1 0 of 3 10 → 14"]
}

test "a career with no claims goes on past the last hunt's number, and isn't renewed" {
  var game = new_career(4_294_967_295)
  record = game.press("uyn\r".repeat(5))
  expect entries(record).map(entry => Text(entry.cut(' ').0)) == ["4294967295", "0", "1", "2", "3"]
  expect entries(record).all(entry => entry.ends_with(" 10 → 10"))
  expect record.contains("Your contract is not renewed.")
}

test "the next hunt doesn't start until that's saved, and starts only once" {
  var first = new_career()
  record = first.finish()
  var second = Game.career()
  io.rename("saves", "away")
  expect first.press("\r").contains(unsaved)
  expect first.press("z") == record
  io.rename("away", "saves")
  expect first.press("\r").contains("Hunt 5 (2 of 5)")

  screen = second.press("n\r")
  expect screen.contains(moved_on) and entries(screen) == entries(record)
  expect resumed_screen().contains("Hunt 5 (2 of 5)  open batch")
}

test "the search lists r, which opens a record that keeps the present hunt's secrets" {
  var game = new_career()
  expect keys_listed(game.press("")) == "Tab next claim x withdraw u unseal ? rules r record q quit"
  expect entries(game.press("r")) == ["4 0 ? ? of ? 10 → ?"]

  search = game.press_on(3932, 3956, "r3")
  changes = Fs.changes_tried
  record = game.press("r")
  expect entries(record) == ["4 1 ? ? of ? 10 → ?"] and endings(record) == all_endings
  expect keys_listed(record) == "Esc search q quit"
  expect game.press("\r1xuyvnL+]\t?") == record
  expect game.press(each("r", "\x1b")) == search and Fs.changes_tried == changes
}

test "a hunt that's behind has the same line from every screen, and after resuming" {
  var game = career_in_hunt_5()
  sealed = game.press("r")
  expect entries(sealed) == ["4 1 1 1 of 1 10 → 17", "5 2 ? ? of ? 17 → ?"]
  expect game.press("r").contains("Hunt 5 (2 of 5)")

  game = Game.career()
  expect game.press("r") == sealed
  _ = game.press("r")
  unsealed = game.finish()
  expect unsealed.lines()[3] == sealed.lines()[3]
  for keys in ["rr", "rvr", "rbr", "\rr"] {
    expect game.press(keys).lines()[3..5] == unsealed.lines()[3..5]
  }
}

test "a career isn't over while its last hunt is sealed, even with everything staked" {
  var game = new_career()
  _ = game.press("uyn\r".repeat(4))
  expect game.claim_all([(1000, 1016, "3"), (2000, 2016, "2")]).contains(" 0 left")
  record = game.press("r")
  expect entries(record).size == 5 and entries(record)[4] == "8 2 ? ? of ? 10 → ?"
  expect endings(record) == all_endings and game.press("\r") == record
}

test "r opens the same record from the debriefing as n does, and closes it" {
  var game = new_career()
  _ = game.press_on(3932, 3956, "3")
  debriefing = game.unseal()
  record = game.press("r")
  expect entries(record) == ["4 1 1 1 of 1 10 → 17"] and endings(record) == all_endings
  expect keys_listed(record) == "Enter next hunt Esc debriefing q quit"
  expect game.press("r") == debriefing and game.press("n") == record
  expect game.press("r") == debriefing
}

test "the record returns to the same batch, bracket and bins, or starts the next hunt" {
  var game = career_in_hunt_5()
  _ = game.unseal()
  _ = game.press("vb")
  data = game.press_on(3000, 3016, up.repeat(2) + "]".repeat(12) + "l")
  expect data.contains("open batch") and data.contains(" 1 GeV bins")
  expect data.contains(" 3000–3016 GeV")
  expect keys_listed(data)
    == "Tab next claim or ★ particle b other batch v debriefing r record q quit"

  record = game.press("r")
  expect entries(record) == ["4 1 1 1 of 1 10 → 17", "5 2 2 2 of 2 17 → 31"]
  expect keys_listed(record) == "Enter next hunt Esc view the data q quit"
  expect game.press("\x1b") == data

  search = game.press("r\r")
  expect search.contains("Hunt 6 (3 of 5)") and search.contains("31 left")
}

test "a finished career's record has only its own ending, and returns to the sealed batch" {
  var game = new_career()
  _ = game.claim_all([(1000, 1016, "3"), (2000, 2016, "2")])
  _ = game.unseal()
  data = game.press("v")
  record = game.press("r")
  expect entries(record) == ["4 2 0 0 of 1 10 → 0"]
  expect endings(record) == ["Your career is over. You leave physics for finance."]
  expect keys_listed(record) == "Esc view the data q quit"
  expect game.press("\r") == record
  expect game.press("r") == data and data.contains("sealed batch")
}

test "the record opens and closes while the folder is away, and writes nothing" {
  var game = new_career()
  _ = game.press_on(3932, 3956, "3")
  debriefing = game.unseal()
  saved = copy Fs.files
  io.rename("saves", "away")
  changes = Fs.changes_tried
  record = game.press("r")
  expect record.contains("Your record") and record.lines()[22].is_blank()
  expect game.press("\x1b") == debriefing and Fs.changes_tried == changes
  io.rename("away", "saves")
  expect Fs.files == saved
}

test "r does nothing on the rules, in the question before unsealing or during the verdicts" {
  var game = new_career()
  (keys, text) = each(
    ("?", "HUNT FOR THE BUMP"),
    ("u", "Unseal the second batch?"),
    ("uy", "The sealed collisions are coming in…"),
    ("uy\r", "CONFIRMED"),
  )
  screen = game.press_on(3932, 3956, "3" + keys)
  expect screen.contains(text) and game.press("r") == screen
}

test "outside a career, r does nothing and isn't listed" {
  var game = Game.new(4)
  screen = game.press(each("", "?", "u", "uy", "uyv", "uyvb"))
  expect not screen.contains("record") and game.press("r") == screen
}

test "the rules explain careers only in one" {
  var single = Game.new(4), game = Game.career(4)
  expect not single.press("?").lower_ascii().contains("career")
  expect prose(game.press("")).contains("follows you through five hunts")
}

test "the rules say what sets the background, and still show their last lines" {
  var game = if each(false, true) { Game.career(4) } else { Game.new(4) }
  rules = prose(game.press("?"))
  expect rules.contains("on the sealed batch. What you haven't claimed sets the background.")
  expect not rules.contains("Nothing else counts") and not rules.contains("…")
  expect rules.contains("you lose your stake") and rules.ends_with("Enter search q quit")
}

// Nobody can start a hunt with more than 150, which takes twenty confirmed press conferences.
test "every screen fits 80 by 24, whatever the credibility, the claims and the hunt's number" {
  set_time_limit(120s)
  (credibility, key) = each((2, "1"), (3, "1"), (10, "1"), (22, "2"), (31, "3"), (150, "3"))
  var game = new_career(4_294_967_291)
  _ = game.press("uyn\r".repeat(4))
  game.app.hunt = Hunt.new(4_294_967_295, credibility)
  var screens: List<Text> = [game.press("?"), game.press("\r")]
  expect screens[0].contains("resume it later.") and screens[1].contains("(5 of 5)")

  // Each claim is on a dip, whose minus sign makes it longer.
  _ = game.press(up.repeat(2) + end)
  while game.app.hunt.stakes.size < 5 and game.app.hunt.unspent() >= 2 {
    if game.app.hunt.open_sigma(game.app.lens.bracket()) < -5 { screens.push(game.press(key)) }
    _ = game.press(left)
  }

  for keys in ["r", "ru", "y"] { screens.push(game.press(keys)) }
  while game.app.screen != :debriefing { screens.push(game.press("\r")) }
  for keys in ["v", "r", "rvn"] { screens.push(game.press(keys)) }
  for screen in screens { expect not screen.replace("coming in…", "").contains("…") }
}

table Act  | keys: Str {
  announce | "1L"
  withdraw | "\tx"
  unseal   | "uy"
  go_on    | "\r\r\r\r\r\r\r\r\r\rn\r"
  resume   | ""
}

// The disk fails the call at `failing_call`, if the turn makes that many.
data Turn { is_second: Bool, act: Act, failing_call: u8 }

type Turns = List<Turn> where it.size <= 30

test "whatever two windows and the disk do, each hunt that was unsealed counts once, as it was" (
  turns: Turns,
) {
  set_time_limit(120s)
  var windows = [new_career(), Game.career()], revealed = List<(u32, List<Stake>)>()
  for turn in turns {
    edit game = windows[if turn.is_second { 1 } else { 0 }]
    if turn.act == :resume { game = Game.career() }
    Fs.failing_calls = [turn.failing_call % 64]
    _ = game.press(turn.act.keys)
    Fs.failing_calls = []
    if game.app.hunt.is_unsealed {
      revealed.push_unique((game.app.hunt.seed, game.app.hunt.stakes))
    }
  }

  last = career_file.resume("saves/career", none) else panic("it was created")
  counted = if last.current.is_unsealed {
    last.file.career.record(last.current)
  } else {
    last.file.career.earlier
  }

  expect counted.map(entry => (entry.seed, entry.stakes)) == revealed
}
