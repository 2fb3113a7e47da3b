// Compares the keys that a view gets through this module with those that it gets from term_ui
// alone.
import json
import sockets { FakeSignals }
import system { FakeEnv, FakeStdin, FakeStdout }
import terminal
import unix { FakeTerminal }
import ./slow_link { LongKey, PauseMs, Piece, in_pieces, schedule, spellings, total_time }

with Env = FakeEnv.new(),
  Signals = FakeSignals.new(),
  Stdin = FakeStdin { input: [], stays_open: true },
  Stdout, Console = FakeStdout.new(),
  Terminal = FakeTerminal.new()

// `ms` is how long after the first piece the view got the key.
data Heard { event: Text, ms: Int }

// The view's timer keeps interrupting the reads, as the debriefing's does. ! keeps it busy.
fn listen(edit heard: List<Heard>, start: MonotonicTime) {
  _ = ui.every("tick", 70ms)
  ui.intercept_keys(event => {
    if event == :key(:char('.'), :plain) { ui.quit() }
    if event == :key(:char('!'), :plain) { _ = tasks.sleep(1s) }
    text = if event is :paste(_) { "paste" } else { json.encode(event) }
    heard.push(Heard { event: text, ms: (Clock.monotonic() - start).ms() })
    true
  })
}

type Reader = ours | term_ui

fn heard_by(reader: Reader, pieces: [Piece]) -> List<Heard> {
  run_as_written()
  start = Clock.monotonic() + 1s
  time = schedule(pieces)
  var heard = List<Heard>()

  // This waits out the busy time too, or an Esc could take it for Alt-. and the view wouldn't quit.
  Stdin.after(time + 2s + 1s * pieces.sum(((_, bytes)) => bytes.count("!")), ".")
  _ = terminal.full_screen(1s, screen => with ScreenIo = screen.io() {
    match reader {
      :ours => run(edit heard, (edit draft, edit provider) => with ui.View = edit provider {
        listen(edit draft, start)
      })
      :term_ui => ui.run(edit heard, (edit draft, edit provider) => with ui.View = edit provider {
        listen(edit draft, start)
      })
    }
  })

  _ = heard.pop()
  heard
}

fn events(heard: [Heard]) -> List<Text> { heard.map(each => each.event) }

fn expect_read_as(sent: [Piece], expected: [Piece]) {
  expect events(heard_by(:ours, sent)) == events(heard_by(:term_ui, expected))
}

// No long key can be spelled with these, though many can be begun.
table Typed | text: Str {
  escape    | "\x1b"
  narrow    | "["
  widen     | "]"
  seminar   | "1"
  paper     | "2"
  withdraw  | "x"
  unseal    | "u"
  coarser   | "-"
  enter     | "\r"
  capital   | "O"
  accented  | "é"
  busy      | "!\x1b"
}

// These lie on each side of term_ui's two timeouts, and of ours.
table Pause | time: Duration {
  at_once   | 0s
  short     | 31ms
  medium    | 121ms
  long      | 271ms
  longest   | 1101ms
}

test "each long key is read as when it's whole, with 200 ms after every byte" {
  key = LongKey { spelling: u8(each(0..spellings.size)), modifiers: 2, has_alt: each(false, true) }
  pieces = in_pieces(key.text(), [200])
  expect heard_by(:ours, pieces) == heard_by(:term_ui, [(total_time(pieces), key.text())])
}

test "so is each of a run of keys, whatever the pauses" (
  keys: List<(LongKey, List<PauseMs>, Bool)>,
) {
  var split = List<Piece>(), whole = List<Piece>()
  for (key, pauses, is_followed) in keys.first_items(6) {
    split.append(in_pieces(key.text(), pauses))
    whole.push((0s, key.text()))
    if is_followed {
      split.push((0s, "1"))
      whole.push((0s, "1"))
    }
  }

  expect_read_as(split, whole)
}

test "any other typing is read as term_ui reads it" (typing: List<(Pause, Typed)>) {
  pieces: List<Piece> =
    typing.first_items(20).map(((pause, typed)) => (pause.time, Text(typed.text)))
  expect_read_as(pieces, pieces)
}

test "a key that can't continue Esc is no slower, and takes Esc with it" {
  pieces: List<Piece> = [
    (0s, "\x1b"),
    (each(Pause.all).time, Text(each("1", "q", "]", "\r", "é", "\x1b1", "\x03"))),
  ]

  (ours, theirs) = (heard_by(:ours, pieces), heard_by(:term_ui, pieces))
  expect events(ours) == events(theirs) and ours[0].ms <= 300

  // Alt-] has a timeout of its own, which falls on a tick here, so `read` looks for 1 ms more.
  expect ours[ours.size - 1].ms <= theirs[theirs.size - 1].ms + 1
}

test "a key stays whole if the game is busy while its second piece arrives" {
  expect_read_as([(0s, "!\x1b"), (150ms, "[1;2C")], [(0s, "!\x1b[1;2C")])
}

test "the time that the game spends busy doesn't turn Alt-1 into Esc and 1" {
  expect_read_as([(0s, "!\x1b"), (10ms, "1")], [(0s, "!\x1b1")])
}

test "a paste is never read as keys, and always ends, however late the rest of a marker is" {
  pause = each(121ms, 271ms, 2s)
  pieces: List<Piece> = [(0s, "\x1b"), (pause, "[200~1\x1b[C2\x1b"), (pause, "[201~x")]
  expect events(heard_by(:ours, pieces)).last_items(2)
    == ["paste", `{"key":[{"char":"x"},"plain"]}`]
  expect heard_by(:ours, pieces).size <= 3
}

test "no key is lost from more than one read can hold" {
  pieces: List<Piece> = [(0s, "\x1b[1;2C\x1b1".repeat(1200))]
  expect_read_as(pieces, pieces)
}
