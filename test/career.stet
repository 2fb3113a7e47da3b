// Plays a career in the built program, PROGRAM, for what a fake disk can't show: a real kill, two
// real processes, and the program's limits on files. The rules are tested in src/app.tests.
import exec { any_argument }
import io
import tasks
import extra/tui

// One run of the game. `screen` is a terminal emulator, which plays its output.
type Window { child: exec.Child, screen: tui.Pane }

fn career_in(file: Str) -> exec.Command {
  program = Env.get("PROGRAM") else panic("PROGRAM isn't set")
  "env {any_argument(program)} --career={any_argument(file)} 4"
}

// Opens the career, and waits for the screen to show `text`.
fn Window.open(text: Str, file: Str = "saves/mine") -> Window {
  options = exec.Start {
    input: :terminal,
    output: :terminal,
    error: :terminal,
    rows: 24,
    columns: 80,
    input_permit: exec.any_input(),
  }

  :started(child) = exec.start(career_in(file), options) else panic("it didn't start")
  var window = Window { child, screen: tui.Pane.new(80, 24, 0) }
  window.press("", text)
  window
}

// Types the keys, and waits for the screen to show `text`.
fn Window.press(edit self, keys: Str, text: Str) {
  terminal = Exec.stream(@child, :input) else panic("it has no terminal")
  terminal.add(keys.bytes)
  while not @screen.frame(0).text().contains(text) {
    output = tasks.limit_waits(20s, () => terminal.next()) catch _ { none }
    _ = @screen.push(output else panic("it didn't show {text}, but {@screen.frame(0).text()}"))
  }
}

fn Window.kill(take self) {
  _ = Exec.signal(@child, :kill, false)
  _ = exec.wait_for_end(@child)
}

// Starts the game with no terminal.
fn expect_refusal(file: Str, reason: Str) {
  refused = exec.run(career_in(file), timeout: 20s)
  if refused.status is not :exited(1) or not refused.error.contains(reason) {
    panic("it didn't refuse {file} with {reason}")
  }
}

fn main() {
  io.make_folders("saves")
  expect_refusal("saves/mine", "can't use the terminal")
  if not io.list_names("saves").is_empty() { panic("a start with no terminal left a file") }

  var first = Window.open("4 Career"), second = Window.open("(1 of 5)")
  first.press("\r3", " 4 left")

  io.rename("saves", "away")
  first.press("uy", "Couldn't save, so nothing has changed.")
  io.rename("away", "saves")
  first.press("uy", "The sealed collisions are coming in…")
  first.kill()

  second.press("uy", "Your career has moved on in another window.")
  second.kill()

  var resumed = Window.open("credibility 10 → 4")
  resumed.press("n\r", "(2 of 5)")
  resumed.press("", "●●●● 4 left")
  resumed.press("r", "4 → ?")
  resumed.press("\x1b", "●●●● 4 left")
  resumed.press("uyn\r".repeat(4), "Your career is over. Your contract is not renewed.")
  resumed.kill()

  _ = exec.run("mkfifo pipe")
  expect_refusal("pipe", "bump: can't use pipe: it's a pipe, a socket or a device")
  _ = exec.run("ln -s saves link")
  for name in ["saves", "link"] {
    expect_refusal(name, "bump: can't use {name}: it's a folder\n")
  }

  // Only a start that has a terminal tries to create a file.
  nowhere = Window.open("bump: can't use nowhere/mine: no such file or folder", "nowhere/mine")
  if exec.wait_for_end(nowhere.child) is not :exited(1) { panic("it didn't refuse nowhere/mine") }
}
