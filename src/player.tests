// Plays the game with no terminal, for the tests of its screens.
import io
import extra/term_ui as ui
import extra/tui { Frame }
import ./app { App, Start }
import ./career_file
import ./hunt { Hunt }
import ./spectrum { bracket_on }
import ./view

pub const up = "\x1b[A"
pub const down = "\x1b[B"
pub const right = "\x1b[C"
pub const left = "\x1b[D"
pub const home = "\x1b[H"
pub const end = "\x1b[F"
pub const page_up = "\x1b[5~"

pub data Game { app: App, session: ui.Session }

pub fn Game.start(take start: Start, size: (Int, Int) = (80, 24)) -> Game {
  Game { app: App.start(start), session: ui.Session.new(size) }
}

// Opens a single hunt in the search.
pub fn Game.new(seed: u32, size: (Int, Int) = (80, 24)) -> Game {
  Game { app: App.new(Hunt.new(seed), :single_hunt), session: ui.Session.new(size) }
}

// Plays as `--career saves/career` would, with this hunt's number if there is one.
pub fn Game.career(first_hunt: u32? = none, size: (Int, Int) = (80, 24)) -> Game {
  io.make_folders("saves")
  start: Start = match career_file.resume("saves/career", first_hunt) {
    some(opened) => :resumed_career(opened)
    none => :new_career(career_file.create("saves/career", first_hunt else 0))
  }

  Game.start(start, size)
}

pub fn Game.frame(edit self) -> Frame {
  @session.render((edit provider) => with ui.View = edit provider { view.show(edit @app) })
}

// Returns the text on the screen after these keys are typed.
pub fn Game.press(edit self, keys: Str) -> Text {
  @session.send_keys(keys)
  @frame().text()
}

// Returns the text on the screen after this much time.
pub fn Game.wait(edit self, time: Duration) -> Text {
  @session.advance(time)
  @press("")
}

// Brackets these masses and presses a key. Returns the screen.
pub fn Game.press_on(edit self, low: Int, high: Int, key: Str) -> Text {
  @app.lens.aim_at(bracket_on(low, high))
  @press(key)
}

// Each claim is its lower mass, its upper mass and its key. Returns the screen.
pub fn Game.claim_all(edit self, claims: [(Int, Int, Str)]) -> Text {
  for (low, high, key) in claims { _ = @press_on(low, high, key) }
  @press("")
}

// Unseals, and goes through the verdicts to the debriefing.
pub fn Game.unseal(edit self) -> Text { @press("uy" + "\r\r".repeat(@app.hunt.stakes.size)) }

// Goes on from there to the record.
pub fn Game.finish(edit self) -> Text {
  _ = @unseal()
  @press("n")
}

// Waits in the debriefing for longer than all the batches of noise take.
pub fn Game.finish_noise(edit self) -> Text {
  for _ in 0..110 { _ = @wait(25ms) }
  @press("")
}

// In hunt 4 there's one particle, at 3943 GeV. This stakes a press conference on it, and then a
// seminar on chance.
pub fn game_with_two_claims() -> Game {
  var game = Game.new(4)
  _ = game.press_on(3932, 3956, "3" + home + "1")
  game
}

// Starts a career, and gets past the rules.
pub fn new_career(first_hunt: u32 = 4) -> Game {
  var game = Game.career(first_hunt)
  expect game.press("").contains("HUNT FOR THE BUMP")
  _ = game.press("\r")
  game
}

// Plays hunt 4, and makes the two claims of hunt 5.
pub fn career_in_hunt_5() -> Game {
  var game = new_career()
  _ = game.press_on(3932, 3956, "3")
  _ = game.finish()
  _ = game.press("\r")
  _ = game.claim_all([(2596, 2612, "3"), (3472, 3488, "3")])
  game
}

// Returns a screen's words on one line, so that a sentence can be found wherever it wraps.
pub fn prose(screen: Str) -> Text { screen.words().list().join(" ") }

// The same, for what's inside the dialog that's open.
pub fn dialog_prose(screen: Str) -> Text {
  rows = screen.lines().map(text => text.char_list())
  top = rows.find_where(row => row.has('╭')) else panic("no dialog is open")
  bottom = rows.find_where(row => row.has('╰')) else panic("it has a bottom")
  (some(first), some(last)) = (rows[top].find('╭'), rows[top].find('╮')) else panic("it has sides")
  inside = rows[top + 1..bottom].map(row => row[first + 1..last].map(char => "{char}").join(""))
  prose(inside.join(" "))
}

pub fn keys_listed(screen: Str) -> Text { prose(screen.lines()[23]) }

// Returns the record's lines for its hunts, with single spaces.
pub fn entries(screen: Str) -> List<Text> {
  screen.lines().filter(text => text.contains(" → ")).map(text => prose(text))
}

pub const all_endings: List<Text> = [
  "0–1 You leave physics for finance.",
  "2–10 Your contract is not renewed.",
  "11–29 You get tenure.",
  "30–49 You are offered a chair.",
  "50 or more Stockholm is on the phone.",
]

// Returns the lines that end as an ending does, with single spaces.
pub fn endings(screen: Str) -> List<Text> {
  lines = screen.lines().map(text => prose(text))
  lines.filter(text => all_endings.any(ending => text.ends_with(ending.last_bytes(15))))
}
