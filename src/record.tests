import io
import system { FakeDisk }
import ./player {
  Game, all_endings, career_in_hunt_5, endings, entries, keys_listed, new_career, up,
}

with Fs, Disk, FileInfo, FileControl = FakeDisk.new()

test "the search lists r, which opens a record that keeps the present hunt's secrets" {
  var game = new_career()
  expect keys_listed(game.press("")) == "Tab next claim x withdraw u unseal ? rules r record q quit"
  expect entries(game.press("r")) == ["4 0 ? ? of ? 10 → ?"]

  search = game.press_on(3932, 3956, "r3")
  changes = Fs.changes_tried
  record = game.press("r")
  expect entries(record) == ["4 1 ? ? of ? 10 → ?"] and endings(record) == all_endings
  expect keys_listed(record) == "Esc search q quit"
  expect game.press("\r1xuyvnL+]\t?") == record
  expect game.press(each("r", "\x1b")) == search and Fs.changes_tried == changes
}

test "r opens the same record from the debriefing as n does, and closes it" {
  var game = new_career()
  _ = game.press_on(3932, 3956, "3")
  debriefing = game.unseal()
  record = game.press("r")
  expect entries(record) == ["4 1 1 1 of 1 10 → 17"] and endings(record) == all_endings
  expect keys_listed(record) == "Enter next hunt Esc debriefing q quit"
  expect game.press("r") == debriefing and game.press("n") == record
  expect game.press("r") == debriefing
}

test "the record returns to the same batch, bracket and bins, or starts the next hunt" {
  var game = career_in_hunt_5()
  _ = game.unseal()
  _ = game.press("vb")
  data = game.press_on(3000, 3016, up.repeat(2) + "]".repeat(12) + "l")
  expect data.contains("open batch") and data.contains(" 1 GeV bins")
  expect data.contains(" 3000–3016 GeV")
  expect keys_listed(data)
    == "Tab next claim or ★ particle b other batch v debriefing r record q quit"

  record = game.press("r")
  expect entries(record) == ["4 1 1 1 of 1 10 → 17", "5 2 2 2 of 2 17 → 31"]
  expect keys_listed(record) == "Enter next hunt Esc view the data q quit"
  expect game.press("\x1b") == data

  search = game.press("r\r")
  expect search.contains("Hunt 6 (3 of 5)") and search.contains("31 left")
}

test "a finished career's record has only its own ending, and returns to the sealed batch" {
  var game = new_career()
  _ = game.claim_all([(1000, 1016, "3"), (2000, 2016, "2")])
  _ = game.unseal()
  data = game.press("v")
  record = game.press("r")
  expect entries(record) == ["4 2 0 0 of 1 10 → 0"]
  expect endings(record) == ["Your career is over. You leave physics for finance."]
  expect keys_listed(record) == "Esc view the data q quit"
  expect game.press("\r") == record
  expect game.press("r") == data and data.contains("sealed batch")
}

test "the record opens and closes while the folder is away, and writes nothing" {
  var game = new_career()
  _ = game.press_on(3932, 3956, "3")
  debriefing = game.unseal()
  saved = copy Fs.files
  io.rename("saves", "away")
  changes = Fs.changes_tried
  record = game.press("r")
  expect record.contains("Your record") and record.lines()[22].is_blank()
  expect game.press("\x1b") == debriefing and Fs.changes_tried == changes
  io.rename("away", "saves")
  expect Fs.files == saved
}

test "r does nothing on the rules, in the question before unsealing or during the verdicts" {
  var game = new_career()
  (keys, text) = each(
    ("?", "HUNT FOR THE BUMP"),
    ("u", "Unseal the second batch?"),
    ("uy", "The sealed collisions are coming in…"),
    ("uy\r", "CONFIRMED"),
  )
  screen = game.press_on(3932, 3956, "3" + keys)
  expect screen.contains(text) and game.press("r") == screen
}

test "outside a career, r does nothing and isn't listed" {
  var game = Game.new(4)
  screen = game.press(each("", "?", "u", "uy", "uyv", "uyvb"))
  expect not screen.contains("record") and game.press("r") == screen
}

test "a hunt that's behind has the same line from every screen, and after resuming" {
  var game = career_in_hunt_5()
  sealed = game.press("r")
  expect entries(sealed) == ["4 1 1 1 of 1 10 → 17", "5 2 ? ? of ? 17 → ?"]
  expect game.press("r").contains("Hunt 5 (2 of 5)")

  game = Game.career()
  expect game.press("r") == sealed
  _ = game.press("r")
  unsealed = game.finish()
  expect unsealed.lines()[3] == sealed.lines()[3]
  for keys in ["rr", "rvr", "rbr", "\rr"] {
    expect game.press(keys).lines()[3..5] == unsealed.lines()[3..5]
  }
}

test "a career isn't over while its last hunt is sealed, even with everything staked" {
  var game = new_career()
  _ = game.press("uyn\r".repeat(4))
  expect game.claim_all([(1000, 1016, "3"), (2000, 2016, "2")]).contains(" 0 left")
  record = game.press("r")
  expect entries(record).size == 5 and entries(record)[4] == "8 2 ? ? of ? 10 → ?"
  expect endings(record) == all_endings and game.press("\r") == record
}

test "a claim that's confirmed on a particle's edge doesn't find it" {
  var game = new_career(183)
  _ = game.press_on(3898, 3906, "1")
  expect entries(game.finish()) == ["183 1 1 0 of 3 10 → 14"]
}
