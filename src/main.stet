// bump [--career FILE] [HUNT]
//
// Plays Hunt for the Bump on the terminal until the player quits.
import cli
import io
import screen_io { ScreenIo }
import system
import terminal
import extra/term_ui as ui
import ./app { App }
import ./career_file { Opened, Unusable }
import ./hunt { Seed }
import ./keyboard
import ./view

// The only ways to write a file are to make a new one, and to save a career.
claim never uses files except [files.read, career_file.open, career_file.CareerFile.save]

// Neither happens until the game has the terminal, so a start that can't get it leaves nothing.
claim before io.save_new(_, _, _) inside terminal.full_screen { true }
claim before career_file.CareerFile.save(_, _, _) inside terminal.full_screen { true }

// Search a million collisions for a new particle, then test your claims on a sealed batch.
data Options {
  hunt: Seed?,        // the number of the hunt to play, instead of a random one
  career: cli.File?,  // play a career of five hunts, which is saved in FILE and resumed from it
}

Options is cli.Cli { hunt as "HUNT", career as "--career FILE" }

fn Options.file(self) -> cli.File { @career else panic("only a career has a file to refuse") }

// A hunt that's chosen at random has a number that's short enough to pass on to a friend.
const random_hunts = 1_000_000

// How long the program has to finish after a signal such as SIGTERM.
const time_to_stop = 5s

// Opens on the career that was `resumed`, or else on a new career or a single hunt.
fn start(options: Options, take resumed: Opened?) -> App {
  random_hunt = Seed(Random.below(random_hunts))
  file = options.career
    else return App { ..App.new(options.hunt else random_hunt), screen: :briefing }

  App.resume(resumed else career_file.open(file.path(), options.hunt, random_hunt))
}

// Takes over the terminal, runs the view until it ends, and then puts the terminal back.
fn play(options: Options) -> ui.Ending {
  // A file that can't be resumed gets its own reason, even if there's no terminal.
  resumed = if options.career is some(file) {
    career_file.resume(file.path(), options.hunt)
  } else {
    none
  }

  (ending, received) = terminal.full_screen(time_to_stop, screen => with ScreenIo = screen.io() {
    var app = start(options, resumed)
    keyboard.run(edit app, (edit draft, edit provider) => with ui.View = edit provider {
      view.show(edit draft)
    })
  })

  // If a signal stopped the program, it exits by that signal once main has returned.
  if received is some(signal) { Signals.exit_with_signal(signal) }
  ending
}

fn main() -> u8 {
  options = cli.read<Options>("bump") catch e { return cli.report(e) }
  ending = play(options) catch e {
    return io.report(1, match e {
      io.Error(error) => "bump: can't use {options.file()}: {error.reason}"
      Unusable(:not_a_career) => "bump: {options.file()} isn't a whole, legal career"
      Unusable(:began_at(first)) => "bump: the career in {options.file()} began at hunt {first}"
      terminal.NoTerminal(_) | system.FsError(_) => "bump: can't use the terminal: {e}"
    })
  }

  match ending {
    :quit => 0
    :interrupted => 130  // as a shell reports Ctrl-C
  }
}
