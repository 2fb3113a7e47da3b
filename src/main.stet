// bump [--career FILE] [HUNT]
//
// Plays Hunt for the Bump on the terminal until the player quits.
import cli
import io
import screen_io { ScreenIo }
import system
import terminal
import extra/term_ui as ui
import ./app { App, Start }
import ./career_file { Unusable }
import ./hunt { Seed }
import ./keyboard
import ./view

// The only ways to write a file are to make a new one, and to save a career.
claim never uses files except [files.read, career_file.create, career_file.CareerFile.save]

// Neither happens until the game has the terminal, so a start that can't get it leaves nothing.
claim before io.save_new(_, _, _) inside terminal.full_screen { true }
claim before career_file.CareerFile.save(_, _, _) inside terminal.full_screen { true }

// Search a million collisions for a new particle, then test your claims on a sealed batch.
data Options {
  hunt: Seed?,        // the number of the hunt to play, instead of a random one
  career: cli.File?,  // play a career of five hunts, which is saved in FILE and resumed from it
}

Options is cli.Cli { hunt as "HUNT", career as "--career FILE" }

// A hunt that's chosen at random has a number that's short enough to pass on to a friend.
const random_hunts = 1_000_000

// How long the program has to finish after a signal such as SIGTERM.
const time_to_stop = 5s

fn main() -> u8 {
  options = cli.read<Options>("bump") catch e { return cli.report(e) }
  first_hunt = options.hunt else Seed(Random.below(random_hunts))
  file = options.career else return play(() => :single_hunt(first_hunt))
  path = file.path()

  {
    // FILE is read first, so that it gets its own refusal even if there's no terminal. A missing
    // one is created last, once `play` has the terminal.
    if career_file.resume(path, options.hunt) is some(opened) {
      play(() => :resumed_career(opened))
    } else {
      play(() => create_career(path, options.hunt, first_hunt))
    }
  } catch e {
    io.report(1, match e {
      io.Error(error) => "bump: can't use {file}: {error.reason}"
      Unusable(:not_a_career) => "bump: {file} isn't a whole, legal career"
      Unusable(:began_at(first)) => "bump: the career in {file} began at hunt {first}"
    })
  }
}

// Creating the file can fail and still leave a career to play. Another game may have just made one,
// and a disk can report an error when this game's is already in place.
fn create_career(path: Path, chosen: Seed?, first_hunt: Seed) -> Start {
  // The career is just what was written, or else what was read.
  claim if succeeds {
    result is :new_career(opened) | :resumed_career(opened)
      and (any career_file.create(_, _) returned made { identical(made, opened) }
        or any career_file.resume(_, _) returned some(found) { identical(found, opened) })
  }

  claim if fails { io.save_new never returned _ }

  created = career_file.create(path, first_hunt) catch io.Error(error) {
    found = career_file.resume(path, chosen) else fail error
    return if error.reason is :exists { :resumed_career(found) } else { :new_career(found) }
  }

  :new_career(created)
}

// Takes over the terminal, plays what `start` then returns, and puts the terminal back. Returns the
// exit code.
fn play<E>(start: fn() -> Start fails E) -> u8 {
  (ending, received) = terminal.full_screen(time_to_stop, screen => with ScreenIo = screen.io() {
    var app = App.start(start())
    keyboard.run(edit app, (edit draft, edit provider) => with ui.View = edit provider {
      view.show(edit draft)
    })
  }) catch e {
    reason: LogLine = match e {
      terminal.NoTerminal(missing) => "{missing}"
      system.FsError(error) => "{error}"
      else => fail e
    }

    return io.report(1, "bump: can't use the terminal: {reason}")
  }

  // If a signal stopped the program, it exits by that signal once main has returned.
  if received is some(signal) { Signals.exit_with_signal(signal) }
  match ending {
    :quit => 0
    :interrupted => 130  // as a shell reports Ctrl-C
  }
}
