// Plays careers through their screens, on a fake disk.
import io
import system { FakeDisk }
import ./player { Game }

fn disk_with_folder() -> FakeDisk {
  var disk = FakeDisk.new()
  disk.folders["saves"] = true
  disk
}

with Fs, Disk, FileInfo, FileControl = disk_with_folder()

const unsaved = "Couldn't save, so nothing has changed."
const moved_on = "Your career has moved on in another window. Quit and resume it."

// Starts a career, and gets past the rules.
fn new_career(first_hunt: u32 = 4) -> Game {
  var game = Game.career(first_hunt)
  expect game.press("").contains("HUNT FOR THE BUMP")
  _ = game.press("\r")
  game
}

fn resumed_screen() -> Text {
  var game = Game.career()
  game.press("")
}

test "resuming shows the search, with the same claims under the same letters" {
  var game = new_career()
  for low in [3000, 2000, 1000] { _ = game.press_on(low, low + 16, "1") }
  claims = copy game.press_on(2000, 2016, "x").lines()[20]
  expect claims.starts_with(" A 3008") and claims.contains(" B 1008")
  expect resumed_screen().lines()[20] == claims
}

test "a loss can't be dodged by stopping the game while the collisions come in" {
  var game = new_career()
  _ = game.press_on(1000, 1016, "3q")
  game = Game.career()
  screen = game.press("")
  expect screen.contains(" A 1008") and screen.contains(" 4 left")

  expect game.press("uy").contains("The sealed collisions are coming in…")
  for _ in 0..2 {
    expect resumed_screen().contains("debriefing  credibility 10 → 4")
  }
}

test "a second window can't claim or unseal once the first has moved on" {
  var first = new_career(), second = Game.career()
  _ = first.press_on(1000, 1016, "3uy")
  expect second.press_on(3932, 3956, "3").contains(moved_on)
  expect second.press("uy").contains(moved_on)
  expect second.app.hunt.stakes.is_empty() and not second.app.hunt.is_unsealed
  expect resumed_screen().contains("credibility 10 → 4")
}

test "while the folder is away no key has any effect, and then they work again" {
  var game = new_career()
  before = game.press_on(3932, 3956, "3")
  io.rename("saves", "away")
  for keys in ["x", "uy", "L1"] {
    expect game.press(keys).contains(unsaved)
    expect game.press("\t") == before
  }

  io.rename("away", "saves")
  expect game.press("uy\r\r").contains("credibility 10 → 17")
}
