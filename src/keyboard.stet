// Puts keys together that a slow link has delivered in pieces.
//
// An arrow, say, is sent as Esc and a few ordinary characters. extra/term_ui waits only 50 ms after
// an Esc, and would read the rest as typing. So the terminal's bytes come here first, and term_ui
// is given only finished keys. This module does the timing, and src/long_keys.stet the spelling.
import screen_io { ScreenIo }
import tasks
import extra/term_ui as ui
import extra/tui { Event, InputParser }
import ./long_keys { long_key_in }

// A key's pieces may come 200 ms apart, and Esc alone has to act within 400. This leaves a busy
// machine some room on both sides.
const longest_pause = 250ms

// After this long, extra/tui reads Esc and another key as two, and not as Alt with that key.
const alt_pause = 50ms

// Like `ui.run`, but the view gets a key that came in pieces as that one key.
pub fn run<S: Copy + Owned>(
  edit state: S,
  view: concurrent fn(edit S, edit ui.ViewProvider),
) -> ui.Ending {
  with Keys = Keyboard.new(Clock.monotonic()), ScreenIo = WholeKeys {} {
    ui.run(edit state, view: view)
  }
}

type WholeKeys {}

WholeKeys is ScreenIo {
  forward size, palette, is_full_screen, hold, release, draw, write, wait_for_resize, suspend

  // term_ui cancels a read for each of its timers, so nothing is kept here between calls.
  fn read(self, max_bytes: Size) -> ScreenIo.read {
    loop {
      ready = Keys.take_ready(max_bytes)
      if not ready.is_empty() { return :bytes(ready) }

      // Even if it's late, this looks once more. The rest may have come while the game was busy.
      wait = Keys.next_check().map(time => max(time - Clock.monotonic(), 1ms)) else forever
      match tasks.limit_waits(wait, () => ScreenIo.read(max_bytes)) {
        :bytes(bytes) => Keys.receive(bytes, Clock.monotonic())
        :timed_out if not tasks.is_canceled() => Keys.note_silence(Clock.monotonic())
        ended => return ended
      }
    }
  }
}

shared port Keys = Keyboard { receive, next_check, note_silence, take_ready }

data Arrival { byte: u8, pause_before: Duration }

// Bytes are `held` while they could be the front of a long key. If they are one, `parser` gets them
// all at once. If not, it gets them with their pauses, which tell Esc and then 1 from Alt-1.
//
// `silence` is how long after `last_heard` a read last found nothing, and becomes the pause before
// the next byte. The time between two reads won't do, since bytes that came together can wait while
// the game is busy.
type Keyboard {
  held: List<Arrival> = [],
  parser: InputParser,
  ready: List<u8> = [],
  last_heard: MonotonicTime,
  silence: Duration = 0s,
}

fn Keyboard.new(now: MonotonicTime) -> Keyboard {
  Keyboard { parser: InputParser.new(ui.Options {}.max_paste_bytes), last_heard: now }
}

fn Keyboard.receive(edit self, bytes: [u8], now: MonotonicTime) {
  @last_heard = now
  for byte in bytes {
    @held.push(Arrival { byte, pause_before: replace(edit @silence, 0s) })
    while not @held.is_empty() {
      front = @held.map(arrival => arrival.byte)
      match long_key_in(front) {
        :unfinished => break
        :finished => {
          @parse(@held[0].pause_before, front)
          @held.clear()
        }
        :impossible => @release_first()
      }
    }
  }
}

// Returns when to call `note_silence`, if no more bytes have come by then.
//
// Held bytes get two waits. The one to `longest_pause` gives up on the rest of a long key. But a
// byte may end that wait early, and a pause only counts once a read has found nothing. So a first
// wait, to `alt_pause`, is there just to be noted, or Esc and a later 1 would be taken for Alt-1.
fn Keyboard.next_check(self) -> MonotonicTime? {
  // The parser has timeouts of its own, as for half of a character.
  if @held.is_empty() { return @last_heard + try @parser.next_timeout() }
  @last_heard + if @silence < alt_pause { alt_pause } else { longest_pause }
}

fn Keyboard.note_silence(edit self, now: MonotonicTime) {
  @silence = now - @last_heard
  may_still_finish = not @held.is_empty() and @silence < longest_pause
  if may_still_finish { return }
  while not @held.is_empty() { @release_first() }
  @parse_pause(@silence)
}

fn Keyboard.take_ready(edit self, max_bytes: Size) -> List<u8> {
  rest = @ready.split_off(min(max_bytes, @ready.size))
  replace(edit @ready, rest)
}

fn Keyboard.release_first(edit self) {
  first = @held.remove(0)
  @parse(first.pause_before, [first.byte])
}

fn Keyboard.parse(edit self, pause: Duration, bytes: [u8]) {
  @parse_pause(pause)
  @parser.push(bytes)
  @collect_events()
}

fn Keyboard.parse_pause(edit self, pause: Duration) {
  if @parser.next_timeout() is some(timeout) and pause >= timeout {
    @parser.flush()
    @collect_events()
  }
}

fn Keyboard.collect_events(edit self) {
  while @parser.next() is some(event) { @ready.extend(respelled(event, @parser.last_bytes())) }
}

// Returns bytes that term_ui reads as this event at once, whatever follows them. Esc, and Alt with
// a character, can begin a longer key, so they're spelled as in kitty's keyboard protocol. That has
// the character's code, then 3 for Alt, and then u.
fn respelled(event: Event, bytes: [u8]) -> List<u8> {
  match event {
    :key(:escape, :plain) => copy "\x1b[27u".bytes
    :key(:char(char), :alt) => concat(["\x1b[{Int(char)};3u"])
    :key(..) | :mouse(_) => copy bytes

    // A paste clears a notice. The game has no use for its text, or for the other events.
    :paste(_) => copy "\x1b[200~\x1b[201~".bytes
    :focus_gained | :focus_lost | :answer(..) | :unknown(_) => []
  }
}
