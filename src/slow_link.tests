// What terminals send for the keys that take several bytes, and how a slow link delivers them.
import sim
import system { FakeStdin }

with Stdin = FakeStdin { input: [], stays_open: true }

// Each of these follows Esc, and # stands for the number of the modifiers.
pub const spellings: List<Text> = [
  // xterm's arrows, Home and End, in both of its modes
  "[A", "[B", "[C", "[D", "[H", "[F", "OA", "OB", "OC", "OD", "OH", "OF",
  "[1;#A", "[1;#B", "[1;#C", "[1;#D", "[1;#H", "[1;#F", "O1;#C", "O#D",

  // Home, Delete, End, PgUp and PgDn by number
  "[1~", "[3~", "[4~", "[5~", "[6~", "[7~", "[8~", "[3;#~", "[5;#~", "[6;#~",

  // function keys, as xterm, Konsole, the Linux console, kitty and Sun's terminals send them
  "OP", "OS", "[1;#P", "[1;#R", "[11~", "[15~", "[21~", "[24;#~", "O#Q", "O1;#S",
  "[[A", "[[E", "[Q", "[57376u", "[57398;#u", "[224z",

  // rxvt's Shift and Ctrl
  "[a", "[b", "[c", "[d", "Oa", "Od", "[3$", "[5^", "[8@", "[23$", "[11^",

  // mouse reports, in three formats, and one from a drag that has left the window
  "[<0;13;12M", "[<#;213;31m", "[<64;1;2M", "[M 13", "[M#uy", "[32;13;12M", "[<32;-1;12M",
]

// `has_alt` puts another Esc in front, as rxvt does.
pub data LongKey { spelling: u8, modifiers: Modifiers, has_alt: Bool }

pub type Modifiers = Int where 2 <= it <= 16

pub fn LongKey.text(self) -> Text {
  front = if @has_alt { "\x1b\x1b" } else { "\x1b" }
  front + spellings[@spelling % spellings.size].replace("#", "{@modifiers}")
}

// Some bytes from the terminal, and the pause that comes before them.
pub type Piece = (Duration, Text)

pub type PauseMs = Int where 0 <= it <= 200

// Sends a key a byte at a time, and goes round these pauses between the bytes.
pub fn in_pieces(key: Str, pauses: [PauseMs]) -> List<Piece> {
  List.filled_by(key.size, at => {
    pause = if at == 0 or pauses.is_empty() { 0 } else { pauses[(at - 1) % pauses.size] }
    (Duration.from_ms(pause), Text(key[at..at + 1]))
  })
}

// The same, with one pause of 150 ms, after this many bytes.
pub fn split_at(key: Str, count: Size) -> List<Piece> {
  in_pieces(key, List.filled_by(key.size, at => PauseMs(if at + 1 == count { 150 } else { 0 })))
}

// Has the terminal send these pieces, starting a second from now. Returns how long from now the
// last one arrives.
pub fn schedule(pieces: [Piece]) -> Duration {
  sim.set_max_delay(0s)  // The pauses are to be exact.
  var time = 1s
  for (pause, bytes) in pieces {
    time += pause
    Stdin.after(time, bytes)
  }

  time
}

pub fn total_time(pieces: [Piece]) -> Duration {
  Duration.from_ms(pieces.sum(((pause, _)) => pause.ms()))
}
