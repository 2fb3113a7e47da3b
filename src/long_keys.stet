// Recognizes the long keys: an arrow, Home, End, PgUp, PgDn, Delete, a function key or a mouse
// report. Terminals send each as Esc, then [ or O, any numbers, and a last byte that ends it.
//
// This includes the spellings that extra/tui ignores, since their pieces mustn't act either. It
// can't take just any last byte, or a player's own Esc, [ and x would be swallowed as one key.

pub type Match = unfinished | finished | impossible

// No terminal's key or mouse report comes near this.
const longest_key = 64

// xterm, and most terminals since, send A to D for the arrows, F for End, H for Home and P to S for
// F1 to F4. ~ follows a key's number, as in Esc [5~ for PgUp.
const xterm_ends = "ABCDFHPQRS~"

// rxvt sends an arrow with Shift or Ctrl in lower case, and with no number.
const rxvt_arrow_ends = "abcd"

// In place of ~, rxvt sends $ for Shift, ^ for Ctrl and @ for both.
const rxvt_modified_ends = "$^@"

// urxvt reports the mouse as in Esc [32;13;12M.
const urxvt_mouse_end = "M"

// Sun's terminals send a function key as in Esc [224z.
const sun_function_end = "z"

const ends_without_numbers = xterm_ends + rxvt_arrow_ends
const ends_after_numbers = xterm_ends + rxvt_modified_ends + urxvt_mouse_end + sun_function_end

// Modifiers follow a semicolon, and kitty puts a colon before a press, a repeat or a release.
const key_numbers = ascii_set("0123456789;:")

// A position is negative once a drag has left the window.
const mouse_numbers = ascii_set("0123456789;-")

// Says whether these bytes are just one long key, or the front of one.
pub fn long_key_in(bytes: [u8]) -> Match {
  if bytes.size > longest_key { return :impossible }

  // rxvt sends Alt as a second Esc.
  body = bytes.strip_prefix("\x1b\x1b") else bytes.strip_prefix("\x1b") else return :impossible
  match body {
    [] => :unfinished

    // xterm's oldest mouse report has no end of its own. Three bytes of any value follow the M,
    // for the button, the column and the row.
    ['[', 'M', _, _, _, ..] => :finished
    ['[', 'M', ..] => :unfinished

    // The Linux console sends F1 to F5 like this.
    ['[', '[', ..] => ending_in(body[2..], "ABCDE")

    // xterm's newer mouse report ends in M for a press, and in m for a release.
    ['[', '<', ..] => ending_in(body[body.skip(2, mouse_numbers)..], "Mm")
    ['[' | 'O', ..] => {
      end = body.skip(1, key_numbers)
      ending_in(body[end..], ends_after(body[1..end]))
    }
    else => :impossible
  }
}

fn ends_after(numbers: [u8]) -> Str {
  if numbers.is_empty() { return ends_without_numbers }

  // kitty numbers F13 and up from 57376. After any other number, u is an ordinary key.
  if numbers.starts_with("57") { "u" } else { ends_after_numbers }
}

fn ending_in(rest: [u8], ends: Str) -> Match {
  match rest {
    [] => :unfinished
    [last] if ends.has(last) => :finished
    else => :impossible
  }
}
