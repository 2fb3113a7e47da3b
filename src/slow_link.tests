// What terminals send for the keys that take several bytes, how a slow link delivers them, and what
// the whole game then does. src/keyboard.tests has the tests of the timing alone.
import io
import sim
import sockets { FakeSignals }
import system { FakeDisk, FakeEnv, FakeLog, FakeStdin, FakeStdout }
import unix { FakeTerminal }
import ./main { screen_after }

with Env = FakeEnv.new(),
  Fs, Disk, FileInfo, FileControl = FakeDisk.new(),
  Log = FakeLog.new(),
  Signals = FakeSignals.new(),
  Stdin = FakeStdin { input: [], stays_open: true },
  Stdout, Console = FakeStdout.new(),
  Terminal = FakeTerminal.new()

// Each of these follows Esc, and # stands for the number of the modifiers.
pub const spellings: List<Text> = [
  // xterm's arrows, Home and End, in both of its modes
  "[A", "[B", "[C", "[D", "[H", "[F", "OA", "OB", "OC", "OD", "OH", "OF",
  "[1;#A", "[1;#B", "[1;#C", "[1;#D", "[1;#H", "[1;#F", "O1;#C", "O#D",

  // Home, Delete, End, PgUp and PgDn by number
  "[1~", "[3~", "[4~", "[5~", "[6~", "[7~", "[8~", "[3;#~", "[5;#~", "[6;#~",

  // function keys, as xterm, Konsole, the Linux console, kitty and Sun's terminals send them
  "OP", "OS", "[1;#P", "[1;#R", "[11~", "[15~", "[21~", "[24;#~", "O#Q", "O1;#S",
  "[[A", "[[E", "[Q", "[57376u", "[57398;#u", "[224z",

  // rxvt's Shift and Ctrl
  "[a", "[b", "[c", "[d", "Oa", "Od", "[3$", "[5^", "[8@", "[23$", "[11^",

  // mouse reports, in three formats, and one from a drag that has left the window
  "[<0;13;12M", "[<#;213;31m", "[<64;1;2M", "[M 13", "[M#uy", "[32;13;12M", "[<32;-1;12M",
]

// `has_alt` puts another Esc in front, as rxvt does.
pub data LongKey { spelling: u8, modifiers: Modifiers, has_alt: Bool }

pub type Modifiers = Int where 2 <= it <= 16

pub fn LongKey.text(self) -> Text {
  front = if @has_alt { "\x1b\x1b" } else { "\x1b" }
  front + spellings[@spelling % spellings.size].replace("#", "{@modifiers}")
}

// Some bytes from the terminal, and the pause that comes before them.
pub type Piece = (Duration, Text)

pub type PauseMs = Int where 0 <= it <= 200

// Sends a key a byte at a time, and goes round these pauses between the bytes.
pub fn in_pieces(key: Str, pauses: [PauseMs]) -> List<Piece> {
  List.filled_by(key.size, at => {
    pause = if at == 0 or pauses.is_empty() { 0 } else { pauses[(at - 1) % pauses.size] }
    (Duration.from_ms(pause), Text(key[at..at + 1]))
  })
}

// The same, with one pause of 150 ms, after this many bytes.
pub fn split_at(key: Str, count: Size) -> List<Piece> {
  in_pieces(key, List.filled_by(key.size, at => PauseMs(if at + 1 == count { 150 } else { 0 })))
}

// Has the terminal send these pieces, starting a second from now. Returns how long from now the
// last one arrives.
pub fn schedule(pieces: [Piece]) -> Duration {
  sim.set_max_delay(0s)  // The pauses are to be exact.
  var time = 1s
  for (pause, bytes) in pieces {
    time += pause
    Stdin.after(time, bytes)
  }

  time
}

pub fn total_time(pieces: [Piece]) -> Duration {
  Duration.from_ms(pieces.sum(((pause, _)) => pause.ms()))
}

// Types `keys`, and a second later sends the pieces.
fn typed_before(keys: Str, pieces: [Piece]) -> List<Piece> {
  copy [(0s, Text(keys)), (1s, "")] + pieces
}

// The keys that lead to each screen of a new career. A claim stands on all but the rules.
table Place  | keys: Str {
  rules      | ""
  search     | "\r1"
  question   | "\r1u"
  suspense   | "\r1uy"
  verdict    | "\r1uy\r"
  debriefing | "\r1uy\r\r"
  review     | "\r1uy\r\rv"
  record     | "\r1r"
}

// Returns the screen and the file that these pieces leave in a new career.
fn outcome(place: Place, pieces: [Piece]) -> (Text, List<u8>) {
  io.remove("mine")
  Env.arguments = ["--career", "mine", "4"]
  screen = screen_after(copy [(0s, Text(place.keys))] + pieces, 410ms)
  (screen, Fs.files["mine"])
}

test "Shift-→ pans, wherever a slow link splits it" {
  run_as_written()
  Env.arguments = ["4"]
  pieces = each(split_at("\x1b[1;2C", each(1..=5)), in_pieces("\x1b[1;2C", [150]))
  screen = screen_after(typed_before("\r", pieces))
  expect screen.contains(" 2760–2888 GeV") and screen.contains(" 10 left")
}

test "Delete, F5 and a click claim nothing and save nothing when they're split" {
  run_as_written()
  Env.arguments = ["--career", "mine", "4"]
  search = screen_after([(0s, "\r")])
  saved = copy Fs.files
  key = each("\x1b[3~", "\x1b[15~", "\x1b[<0;13;12M")
  expect screen_after(typed_before("", split_at(key, each(1, 2)))) == search and Fs.files == saved
  expect search.contains(" 712–840 GeV") and search.contains(" 10 left")
}

test "an arrow that's split closes neither the record nor the question" {
  run_as_written()
  Env.arguments = ["--career", "mine", "4"]
  (keys, title) = each(("\rr", "Your record"), ("\ru", "Unseal the second batch?"))
  expect screen_after(typed_before(keys, split_at("\x1b[C", each(1, 2)))).contains(title)
}

test "on every screen, a key that arrives in pieces does just what it does when whole" (
  place: Place,
  key: LongKey,
  pauses: List<PauseMs>,
) {
  run_as_written()
  set_time_limit(120s)
  pieces = in_pieces(key.text(), pauses)
  expect outcome(place, pieces) == outcome(place, [(total_time(pieces), key.text())])
}

test "Esc alone acts within 400 ms, and a key that follows it acts at once" {
  run_as_written()
  Env.arguments = ["--career", "mine", "4"]

  // extra/tui takes 50 ms over a [ that follows Esc, however late, in case it begins a paste.
  (later, wait, bracket, left): (List<Piece>, Duration, Str, Str) = each(
    ([], 390ms, "712–840", "10"),
    ([(1400ms, "[")], 55ms, "712–776", "10"),
    ([(1400ms, "["), (1s, "r"), (1s, "\x1b"), (120ms, "1")], 5ms, "712–776", "8"),
    ([(1s, "\x1b1")], 1s, "712–840", "10"),
  )
  escape: List<Piece> = [(0s, "\rr"), (1s, "\x1b")]
  screen = screen_after(escape + later, wait)
  expect screen.contains(" {bracket} GeV") and screen.contains(" {left} left")
}

test "Esc and then a whole arrow are one Alt key, unless they're over a quarter of a second apart" {
  run_as_written()
  Env.arguments = ["--career", "mine", "4"]
  (pause, shown) = each((150ms, "Your record"), (400ms, " 776–904 GeV"))
  expect screen_after([(0s, "\rr"), (1s, "\x1b"), (pause, "\x1b[C")]).contains(shown)
}

test "a paste clears a notice, and does nothing else" {
  run_as_written()
  Env.arguments = ["4"]
  search = screen_after([(0s, "\r")])
  expect screen_after([(0s, "\rx")]).contains("There's no claim in the bracket.")
  expect screen_after([(0s, "\rx"), (1s, "\x1b[200~3uy\x1b[201~")]) == search
  expect search.contains(" 10 left")
}
