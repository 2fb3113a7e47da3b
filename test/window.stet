// Runs the built program, PROGRAM, on a terminal of its own, for the scripts in this folder.
import exec { any_argument }
import tasks
import extra/tui

const patience = 10s

// Returns the command that starts the game.
pub fn bump(hunt: u32, career: Str? = none) -> exec.Command {
  program = Env.get("PROGRAM") else panic("PROGRAM isn't set")
  file = career else return "env {any_argument(program)} {hunt}"
  "env {any_argument(program)} --career={any_argument(file)} {hunt}"
}

// One run of the game. `screen` is a terminal emulator, which plays its output.
pub type Window { child: exec.Child, screen: tui.Pane }

// Starts the game, and waits for the screen to show `text`.
pub fn Window.open(command: exec.Command, text: Str) -> Window {
  options = exec.Start {
    input: :terminal,
    output: :terminal,
    error: :terminal,
    rows: 24,
    columns: 80,
    input_permit: exec.any_input(),
  }

  :started(child) = exec.start(command, options) else panic("it didn't start")
  var window = Window { child, screen: tui.Pane.new(80, 24, 0) }
  window.press("", text)
  window
}

// Types the keys, and waits for the screen to show `text`.
pub fn Window.press(edit self, keys: Str, text: Str) {
  terminal = Exec.stream(@child, :input) else panic("it has no terminal")
  terminal.add(keys.bytes)
  while not @screen.frame(0).text().contains(text) {
    output = tasks.limit_waits(patience, () => terminal.next()) catch _ { none }
    _ = @screen.push(output else panic("it didn't show {text}, but {@screen.frame(0).text()}"))
  }
}

pub fn Window.expect_exit(take self, code: Int) {
  // Read to the end, since it can't end while the terminal's buffer is full.
  terminal = Exec.stream(@child, :input) else panic("it has no terminal")
  while tasks.limit_waits(patience, () => terminal.next()) is not none {}
  if exec.wait_for_end(@child) != :exited(code) { panic("it didn't exit with {code}") }
}

pub fn Window.kill(take self) {
  _ = Exec.signal(@child, :kill, false)
  _ = exec.wait_for_end(@child)
}
