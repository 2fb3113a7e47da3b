// Plays a career in the built program, PROGRAM, for what a fake disk can't show: a real kill, two
// real processes, and the program's limits on files. The rules are tested in src/app.tests.
import exec
import io
import ./window { Window, bump }

// Starts the game with no terminal.
fn expect_refusal(file: Str, reason: Str) {
  refused = exec.run(bump(4, file), timeout: 20s)
  if refused.status is not :exited(1) or not refused.error.contains(reason) {
    panic("it didn't refuse {file} with {reason}")
  }
}

fn main() {
  io.make_folders("saves")
  expect_refusal("saves/mine", "can't use the terminal")
  if not io.list_names("saves").is_empty() { panic("a start with no terminal left a file") }

  mine = bump(4, "saves/mine")
  var first = Window.open(mine, "4 Career"), second = Window.open(mine, "(1 of 5)")
  first.press("\r3", " 4 left")

  io.rename("saves", "away")
  first.press("uy", "Couldn't save, so nothing has changed.")
  io.rename("away", "saves")
  first.press("uy", "The sealed collisions are coming in…")
  first.kill()

  second.press("uy", "Your career has moved on in another window.")
  second.kill()

  var resumed = Window.open(mine, "credibility 10 → 4")
  resumed.press("n\r", "(2 of 5)")
  resumed.press("", "●●●● 4 left")
  resumed.press("r", "4 → ?")
  resumed.press("\x1b", "●●●● 4 left")
  resumed.press("uyn\r".repeat(4), "Your career is over. Your contract is not renewed.")
  resumed.kill()

  _ = exec.run("mkfifo pipe")
  expect_refusal("pipe", "bump: can't use pipe: it's a pipe, a socket or a device")
  _ = exec.run("ln -s saves link")
  for name in ["saves", "link"] {
    expect_refusal(name, "bump: can't use {name}: it's a folder\n")
  }

  // Only a start that has a terminal tries to create a file.
  refusal = "bump: can't use nowhere/mine: no such file or folder"
  Window.open(bump(4, "nowhere/mine"), refusal).expect_exit(1)
}
