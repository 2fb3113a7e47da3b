// Plays careers through their screens, on a fake disk: how they're saved and resumed, and how they
// go from hunt to hunt.
import io
import system { FakeDisk }
import ./career_file { one_claim_in_hunt_4 }
import ./player { Game, all_endings, career_in_hunt_5, endings, entries, new_career }
import ./stakes { Stake }

with Fs, Disk, FileInfo, FileControl = FakeDisk.new()

const unsaved = "Couldn't save, so nothing has changed."
const moved_on = "Your career has moved on in another window. Quit and resume it."

fn resumed_screen() -> Text {
  var game = Game.career()
  game.press("")
}

fn hunt_6_claims(key: Str) -> List<(Int, Int, Str)> {
  [288, 1116, 1572, 2000, 3000].map(low => (low, low + 16, key))
}

table Act  | keys: Str {
  announce | "1L"
  withdraw | "\tx"
  unseal   | "uy"
  go_on    | "\r\r\r\r\r\r\r\r\r\rn\r"
  resume   | ""
}

// The disk fails the call at `failing_call`, if the turn makes that many.
data Turn { is_second: Bool, act: Act, failing_call: u8 }

type Turns = List<Turn> where it.size <= 30

// Saving and resuming

test "a claim is saved in just these bytes" {
  var game = new_career()
  _ = game.press_on(3932, 3956, "3")
  expect Fs.files["saves/career"] == one_claim_in_hunt_4.bytes
}

test "resuming shows the search, with the same claims under the same letters" {
  var game = new_career()
  for low in [3000, 2000, 1000] { _ = game.press_on(low, low + 16, "1") }
  claims = copy game.press_on(2000, 2016, "x").lines()[20]
  expect claims.starts_with(" A 3008") and claims.contains(" B 1008")
  expect resumed_screen().lines()[20] == claims
}

test "a loss can't be dodged by stopping the game while the collisions come in" {
  var game = new_career()
  _ = game.press_on(1000, 1016, "3q")
  game = Game.career()
  var screen = game.press("")
  expect screen.contains(" A 1008") and screen.contains(" 4 left")

  expect game.press("uy").contains("The sealed collisions are coming in…")
  for _ in 0..2 {
    expect resumed_screen().contains("debriefing  credibility 10 → 4")
  }

  game = Game.career()
  screen = game.press("n\r")
  expect screen.contains("Hunt 5 (2 of 5)") and screen.contains("  ●●●● 4 left")
}

test "a second window can't claim or unseal once the first has moved on" {
  var first = new_career(), second = Game.career()
  _ = first.press_on(1000, 1016, "3uy")
  expect second.press_on(3932, 3956, "3").contains(moved_on)
  expect second.press("uy").contains(moved_on)
  expect second.app.hunt.stakes.is_empty() and not second.app.hunt.is_unsealed
  expect resumed_screen().contains("credibility 10 → 4")
}

test "while the folder is away no key has any effect, and then they work again" {
  var game = new_career()
  before = game.press_on(3932, 3956, "3")
  io.rename("saves", "away")
  for keys in ["x", "uy", "L1"] {
    expect game.press(keys).contains(unsaved)
    expect game.press("\t") == before
  }

  io.rename("away", "saves")
  expect game.press("uy\r\r").contains("credibility 10 → 17")
}

test "the next hunt doesn't start until that's saved, and starts only once" {
  var first = new_career()
  record = first.finish()
  var second = Game.career()
  io.rename("saves", "away")
  expect first.press("\r").contains(unsaved)
  expect first.press("z") == record
  io.rename("away", "saves")
  expect first.press("\r").contains("Hunt 5 (2 of 5)")

  screen = second.press("n\r")
  expect screen.contains(moved_on) and entries(screen) == entries(record)
  expect resumed_screen().contains("Hunt 5 (2 of 5)  open batch")
}

test "whatever two windows and the disk do, each hunt that was unsealed counts once, as it was" (
  turns: Turns,
) {
  set_time_limit(120s)
  var windows = [new_career(), Game.career()], revealed = List<(u32, List<Stake>)>()
  for turn in turns {
    edit game = windows[if turn.is_second { 1 } else { 0 }]
    if turn.act == :resume { game = Game.career() }
    Fs.failing_calls = [turn.failing_call % 64]
    _ = game.press(turn.act.keys)
    Fs.failing_calls = []
    if game.app.hunt.is_unsealed {
      revealed.push_unique((game.app.hunt.seed, game.app.hunt.stakes))
    }
  }

  last = career_file.resume("saves/career", none) else panic("it was created")
  counted = if last.current.is_unsealed {
    last.file.career.record(last.current)
  } else {
    last.file.career.earlier
  }

  expect counted.map(entry => (entry.seed, entry.stakes)) == revealed
}

// From hunt to hunt

test "a whole career ends in Stockholm, and resumes at its last debriefing" {
  var game = career_in_hunt_5(), record = game.finish()
  for claims in [
    hunt_6_claims("3"),
    [(4000, 4012, "2"), (1000, 1016, "1")],
    [(1886, 1902, "1"), (4184, 4200, "1")],
  ] {
    expect not record.contains("Your career is over.") and record.contains("Enter next hunt")
    expect endings(record) == all_endings
    _ = game.press("\r")
    _ = game.claim_all(claims)
    record = game.finish()
  }

  expect entries(record) == [
    "4 1 1 1 of 1 10 → 17",
    "5 2 2 2 of 2 17 → 31",
    "6 5 3 3 of 3 31 → 40",
    "7 2 1 1 of 2 40 → 44",
    "8 2 2 2 of 2 44 → 52",
  ]
  expect record.contains("Stockholm is on the phone.") and not record.contains("Enter")
  expect endings(record) == ["Your career is over. Stockholm is on the phone."]

  before = copy Fs.files
  expect game.press("\r") == record and Fs.files == before

  game = Game.career(each(some(4), none))
  debriefing = game.press("")
  expect debriefing.lines()[0] == " Hunt 8 (5 of 5)  debriefing  credibility 44 → 52"
  expect game.press("n") == record and game.press("\x1b") == debriefing
}

test "the credibility that was won can all be staked, on five claims at most" {
  var game = career_in_hunt_5()
  expect game.press_on(1000, 1016, "3").contains("You have only 5 credibility left to stake.")
  _ = game.finish()
  _ = game.press("\r")
  lines = game.claim_all(hunt_6_claims("3")).lines()
  expect lines[0].contains("3 of 5") and lines[0].ends_with(" 1 left")
  expect lines[20] == " A 296 4.0σ●6  B 1124 4.5σ●6  C 1580 6.1σ●6  D 2008 -0.8σ●6  E 3008 0.9σ●6"

  _ = game.claim_all(hunt_6_claims("x"))
  expect game.claim_all(hunt_6_claims("1")).contains(" 21 left")
  expect game.press_on(3500, 3516, "1").contains("Five claims is the most in one hunt.")
}

test "a hunt that leaves nothing ends the career" {
  var game = new_career()
  _ = game.claim_all([(1000, 1016, "3"), (2000, 2016, "2")])
  record = game.finish()
  expect entries(record) == ["4 2 0 0 of 1 10 → 0"]
  expect record.contains("You leave physics for finance.") and game.press("\r") == record
  expect endings(record) == ["Your career is over. You leave physics for finance."]
}

test "one that leaves 2 is followed by a hunt where only a seminar can be afforded" {
  var game = new_career()
  _ = game.claim_all([(1000, 1016, "3"), (2000, 2016, "1")])
  expect entries(game.finish()) == ["4 2 0 0 of 1 10 → 2"]
  expect game.press("\r").contains("Hunt 5 (2 of 5)")
  expect game.press("2").contains("You have only 2 credibility left to stake.")
  expect game.press("1").contains("○○ 0 left")
}

test "a career with no claims goes on past the last hunt's number, and isn't renewed" {
  var game = new_career(4_294_967_295)
  record = game.press("uyn\r".repeat(5))
  expect entries(record).map(entry => Text(entry.cut(' ').0)) == ["4294967295", "0", "1", "2", "3"]
  expect entries(record).all(entry => entry.ends_with(" 10 → 10"))
  expect record.contains("Your contract is not renewed.")
}
