// These tests run the real main on a fake terminal. Time is simulated, so waiting takes no time.
import file_details
import file_trees
import io
import sockets { FakeSignals }
import system { FakeDisk, FakeEnv, FakeLog, FakeStdin, FakeStdout }
import tasks
import unix { FakeTerminal }
import extra/tui
import ./career_file { one_claim_in_hunt_4 }
import ./slow_link { Piece, schedule }

with Env = FakeEnv.new(),
  Fs, Disk, FileInfo, FileControl = FakeDisk.new(),
  Log = FakeLog.new(),
  Signals = FakeSignals.new(),
  Stdin = FakeStdin { input: [], stays_open: true },
  Stdout, Console = FakeStdout.new(),
  Terminal = FakeTerminal.new()

const no_terminal = "bump: can't use the terminal: "

type Obstacle = nothing | no_terminal | piped_output | no_raw_mode | full_disk | failing_call(Int)

// Starts the game, and returns its screen `wait` after the last of these pieces has arrived.
pub fn screen_after(pieces: [Piece], wait: Duration = 1s) -> Text {
  look_at = schedule(pieces) + wait
  Stdin.after(look_at + 100ms, "\x03")
  Stdout.out.clear()
  (code, screen) = tasks.all(main, () => {
    _ = tasks.sleep(look_at)
    var pane = tui.Pane.new(80, 24, 0)
    _ = pane.push(Stdout.out)
    pane.frame(0).text()
  })

  expect code == 130
  screen
}

// Plays a career at hunt 4 as far as one claim, and returns its file.
fn saved_career() -> List<u8> {
  Env.arguments = ["--career", "mine", "4"]
  Stdin.after(1s, "\r3q")
  expect main() == 0
  Fs.files["mine"]
}

// The command line and the terminal

test "it plays the hunt whose number is given" {
  run_as_written()
  number = each("0", "4294967295")
  Env.arguments = [number]
  Stdin.after(1s, "\r")
  Stdin.after(2s, "q")
  expect main() == 0 and Stdout.out.contains(" Hunt {number}")
}

test "a hunt's number has to be a whole number that fits in 32 bits" {
  Env.arguments = [each("seven", "-1", "4294967296")]
  expect main() == 2 and Terminal.mode is :normal
}

test "without --career, nothing is written" {
  run_as_written()
  Stdin.after(1s, "\r1uy\r\rnq")
  expect main() == 0 and Fs.changes_tried == 0
}

test "q quits, and the terminal is put back" {
  // If the q were lost, the program would rightly keep running.
  run_as_written()
  Stdin.after(1s, "\r")
  Stdin.after(2s, "q")
  expect main() == 0 and Terminal.mode is :normal
  expect Stdout.out.contains("1,000,000")
}

test "Ctrl-C isn't a success" {
  run_as_written()
  Stdin.after(1s, "\x03")
  expect main() == 130
}

test "the terminal is put back after SIGTERM" {
  run_as_written()  // If the signal were lost, the program would rightly keep running.
  Signals.after(1s, :term)
  _ = main()
  expect Terminal.mode is :normal and Signals.exit_signal == :term
}

test "it says so if there's no terminal" {
  Terminal.attached = false
  expect main() == 1 and Log.lines.any(line => line.contains("can't use the terminal"))
}

// Creating and resuming a career

test "a new career opens on the rules, at the chosen hunt or else a random one" {
  run_as_written()
  Random.below.answer_next(77)
  (arguments, title): (List<Text>, Str) =
    each((["--career", "mine", "4"], "Hunt 4 (1 of 5)"), (["--career", "mine"], "Hunt 77 (1 of 5)"))
  Env.arguments = arguments
  expect screen_after([]).contains("HUNT FOR THE BUMP")
  expect screen_after([]).contains(title)
}

test "a career is resumed from its file" {
  run_as_written()
  _ = saved_career()
  Stdout.out.clear()
  Env.arguments = each(["--career", "mine"], ["--career", "mine", "4"], ["4", "--career=mine"])
  Stdin.after(1s, "q")
  expect main() == 0 and Stdout.out.contains(" Hunt 4") and Stdout.out.contains(" 4 left")
}

test "games that start at the same time share one career, and one of them shows the rules" {
  starts = simulate(only: [], () => {
    tasks.map_index(3, index => create_career("mine", none, Seed(index)))
  })

  apps = starts.map(start => App.start(start))
  expect apps.count(app => app.screen == :briefing) == 1
  expect apps.all(app => app.hunt.seed == apps[0].hunt.seed)
}

test "a career that appears during a start is resumed or refused, even on a full disk" {
  Fs.write_file("mine", one_claim_in_hunt_4)
  if each(false, true) { Fs.free_bytes = 0 }
  expect create_career("mine", 4, 4) is :resumed_career(_)
  expect create_career("mine", 5, 5) fails Unusable.began_at(4)
  expect Fs.files.size == 1 and Fs.files["mine"] == one_claim_in_hunt_4.bytes
}

test "if creating a career fails, it leaves no file, and otherwise it opens on the rules" {
  Fs.failing_changes = [each(0..10)]
  start = create_career("mine", 4, 4) catch _ {
    expect not Fs.files.has("mine")
    return
  }

  expect start is :new_career(_) and career_file.resume("mine", none)?.current.seed == 4
}

// Starts that fail

test "whatever FILE is or links to, the refusal says what that is, and leaves it alone" {
  run_as_written()
  saved = saved_career()
  Fs.write_file("empty", "")
  Fs.write_file("half", saved[..saved.size / 2])
  Fs.write_file("saves/greeting", "hello")
  io.make_folders("folder")
  file_details.make_pipe("pipe", 0x1b6)
  (target, reason): (Path, Str) = each(
    ("folder", "can't use #: it's a folder"),
    ("saves", "can't use #: it's a folder"),
    ("saves/", "can't use #: it's a folder"),
    (".", "can't use #: it's a folder"),
    ("pipe", "can't use #: it's a pipe, a socket or a device that can't be used here"),
    ("/dev/null", "can't use #: it's a pipe, a socket or a device that can't be used here"),
    ("empty", "# isn't a whole, legal career"),
    ("half", "# isn't a whole, legal career"),
    ("saves/greeting", "# isn't a whole, legal career"),
  )
  file_details.make_symlink(target, "link")
  before = (copy Fs.files, copy Fs.folders)

  name = each(Text(target.display()), "link")
  Terminal.attached = each(true, false)
  Env.arguments = each(["--career", name], ["--career", name, "4"])
  expect main() == 1 and Log.lines == ["bump: {reason.replace("#", name)}"]
  expect (Fs.files, Fs.folders) == before and io.list_names("folder").is_empty()
}

test "a FILE that can't be created is refused, and so is a HUNT that isn't the career's first" {
  run_as_written()
  _ = saved_career()
  before = (copy Fs.files, copy Fs.folders)
  (name, hunt, reason) = each(
    ("nowhere/mine", "4", "can't use nowhere/mine: no such file or folder"),
    ("mine", "5", "the career in mine began at hunt 4"),
  )
  Env.arguments = ["--career", name, hunt]
  expect main() == 1 and Log.lines == ["bump: {reason}"] and (Fs.files, Fs.folders) == before
}

test "a file of 1 MiB is resumed, and one that's a byte longer is refused" {
  run_as_written()
  Env.arguments = ["--career", "big"]
  Fs.write_file("big", one_claim_in_hunt_4.pad_end(1_048_576))
  expect screen_after([]).contains(" 4 left")

  too_large = one_claim_in_hunt_4.pad_end(1_048_577)
  Fs.write_file("big", too_large)
  expect main() == 1 and Log.lines == ["bump: can't use big: it's too large"]
  expect Fs.files["big"] == too_large.bytes
}

test "a link to nothing is refused, and a link to a career is saved through" {
  run_as_written()
  file_details.make_symlink("mine", "link")
  Env.arguments = ["--career", "link", "4"]
  expect main() == 1 and Log.lines == ["bump: can't use link: no such file or folder"]
  expect io.list_names(".") == ["link"]

  Fs.write_file("mine", one_claim_in_hunt_4)
  Env.arguments = ["--career", "link"]
  Stdin.after(1s, "\txq")
  expect main() == 0 and file_details.link_target("link") == "mine".bytes

  Env.arguments = ["--career", "mine"]
  screen = screen_after([])
  expect screen.contains("No claims yet.") and screen.contains(" 10 left")
}

test "with no terminal, no career is created, and the next start shows the rules" {
  run_as_written()
  Terminal.attached = false
  Env.arguments = each(["--career", "mine"], ["--career", "mine", "4"])
  expect main() == 1 and Log.lines.size == 1 and Log.lines[0].starts_with(no_terminal)
  expect Fs.files.is_empty()

  Terminal.attached = true
  Env.arguments = ["--career", "mine", "4"]
  expect screen_after([]).contains("HUNT FOR THE BUMP")
  expect screen_after([(0s, "\r")]).contains("Hunt 4 (1 of 5)")
}

test "with no terminal, a career is left as it was, and a wrong hunt still gets its own reason" {
  run_as_written()
  saved = saved_career()
  Terminal.attached = false
  (arguments, reason): (List<Text>, Str) = each(
    (["--career", "mine"], no_terminal),
    (["--career", "mine", "5"], "bump: the career in mine began at hunt 4"),
  )
  Env.arguments = arguments
  expect main() == 1 and Log.lines.size == 1 and Log.lines[0].starts_with(reason)
  expect Fs.files["mine"] == saved

  Terminal.attached = true
  Env.arguments = ["--career", "mine"]
  screen = screen_after([])
  expect screen.contains(" A 776") and screen.contains(" 4 left")
}

test "whatever stands in its way, a start either shows a screen or leaves the disk as it was" {
  run_as_written()
  _ = saved_career()
  Fs.write_file("greeting", "hello")
  Env.arguments = each(
    ["--career", "new"],
    ["--career", "new", "4"],
    ["--career", "nowhere/new"],
    ["--career", "greeting"],
    ["--career", "mine"],
    ["--career", "mine", "5"],
  )
  obstacle: Obstacle = each(
    :nothing,
    :no_terminal,
    :piped_output,
    :no_raw_mode,
    :full_disk,
    :failing_call(each(0..30)),
  )
  match obstacle {
    :nothing => {}
    :no_terminal => Terminal.attached = false
    :piped_output => Terminal.has_piped_output = true
    :no_raw_mode => Terminal.set_input_mode.answer_next(:failed(:other))
    :full_disk => Fs.free_bytes = 10
    :failing_call(index) => Fs.failing_calls = [index]
  }

  before = (copy Fs.files, copy Fs.folders)
  Stdout.out.clear()
  Stdin.after(1s, "q")
  if main() == 0 {
    expect Stdout.out.contains("quit")
  } else {
    // If the disk fails just as std opens a save's hidden draft, that stays until the next save.
    if obstacle is :failing_call(_) {
      Fs.files.retain((name, bytes) => not (file_trees.is_unfinished(name) and bytes.is_empty()))
    }

    expect (Fs.files, Fs.folders) == before and Log.lines.size == 1 and Terminal.mode is :normal
  }
}
