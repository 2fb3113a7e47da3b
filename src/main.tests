// These tests run the real main on a fake terminal. Time is simulated, so waiting takes no time.
import sockets { FakeSignals }
import system { FakeDisk, FakeEnv, FakeLog, FakeStdin, FakeStdout }
import unix { FakeTerminal }

with Env = FakeEnv.new(),
  Fs, Disk, FileInfo, FileControl = FakeDisk.new(),
  Log = FakeLog.new(),
  Signals = FakeSignals.new(),
  Stdin = FakeStdin { input: [], stays_open: true },
  Stdout, Console = FakeStdout.new(),
  Terminal = FakeTerminal.new()

test "q quits, and the terminal is put back" {
  // If the q were lost, the program would rightly keep running.
  run_as_written()
  Stdin.after(1s, "\r")
  Stdin.after(2s, "q")
  expect main() == 0 and Terminal.mode is :normal
  expect Stdout.out.contains("1,000,000")
}

test "it plays the hunt whose number is given" {
  run_as_written()
  number = each("0", "4294967295")
  Env.arguments = [number]
  Stdin.after(1s, "\r")
  Stdin.after(2s, "q")
  expect main() == 0 and Stdout.out.contains(" Hunt {number}")
}

test "Ctrl-C isn't a success" {
  run_as_written()
  Stdin.after(1s, "\x03")
  expect main() == 130
}

test "the terminal is put back after SIGTERM" {
  run_as_written()  // If the signal were lost, the program would rightly keep running.
  Signals.after(1s, :term)
  _ = main()
  expect Terminal.mode is :normal and Signals.exit_signal == :term
}

test "it says so if there's no terminal" {
  Terminal.attached = false
  expect main() == 1 and Log.lines.any(line => line.contains("can't use the terminal"))
}

test "a hunt's number has to be a whole number that fits in 32 bits" {
  Env.arguments = [each("seven", "-1", "4294967296")]
  expect main() == 2 and Terminal.mode is :normal
}

test "without --career, nothing is written" {
  run_as_written()
  Stdin.after(1s, "\r1uy\r\rnq")
  expect main() == 0 and Fs.changes_tried == 0
}

// Plays a career at hunt 4 as far as one claim, and returns its file.
fn saved_career() -> List<u8> {
  Env.arguments = ["--career", "mine", "4"]
  Stdin.after(1s, "\r3q")
  expect main() == 0
  Fs.files["mine"]
}

test "a career is resumed from its file" {
  run_as_written()
  _ = saved_career()
  Stdout.out.clear()
  Env.arguments = each(["--career", "mine"], ["--career", "mine", "4"], ["4", "--career=mine"])
  Stdin.after(1s, "q")
  expect main() == 0 and Stdout.out.contains(" Hunt 4") and Stdout.out.contains(" 4 left")
}

test "a file that can't be used is named in one line, and left alone" {
  run_as_written()
  saved = saved_career()
  Fs.write_file("empty", "")
  Fs.write_file("greeting", "hello")
  Fs.write_file("half", saved[..saved.size / 2])
  Fs.folders["folder"] = true
  before = (copy Fs.files, copy Fs.folders)
  (name, hunt) = each(
    ("empty", "4"),
    ("greeting", "4"),
    ("half", "4"),
    ("folder", "4"),
    ("nowhere/mine", "4"),
    ("mine", "5"),
  )
  Env.arguments = ["--career", name, hunt]
  expect main() == 1 and (Fs.files, Fs.folders) == before
  expect Log.lines.size == 1 and Log.lines[0].contains(name)
}
