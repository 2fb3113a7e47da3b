// Chooses the screen, and states the rules that hold on all of them. Each screen has a part of its
// own, which says what it shows and what its keys do, and the last two parts are what they share.
part briefing, search, verdicts, debriefing, review, record, plot, widgets

import extra/term_ui as ui
import extra/tui { Key, Run, Style }
import ./app { App, Mode, Screen }
import ./background
import ./career { Ending, Entry }
import ./career_file { CareerFile }
import ./chart
import ./figures { letter, rounded, sigmas, signed }
import ./hunt { Hunt, Outcome, Results, Seed }
import ./lens { Lens }
import ./nature
import ./noise { Trials }
import ./noise_chart
import ./palette { accent, exciting, faint, plain, run, staked, strong, warning }
import ./spectrum { Batch }
import ./stakes { Stake, Venue, Verdict, confirming_sigma, inconclusive_sigma }
import ./truth { Fate, Truth, fate_of, truth_of }

const least_columns = 80
const least_rows = 24

// Draws the screen, and handles the key or the timer that led to this call. All of play goes
// through here, so these claims are the game's rules for every key.
pub fn show(edit app: App) {
  claim keeps_seal(app)
  claim keeps_hunt(app, old app)
  claim app.keeps_career_of(old app)
  claim record_changes_nothing(app, old app)

  // All but the career's make an exception for `starts_next_hunt`, and these keep it narrow. It
  // happens only after unsealing, and leaves a fresh hunt, or the same one if a save fails. The two
  // functions also claim that they read no secrets but those of the hunt that's over.
  claim before App.next_single_hunt(_) {
    (old app).screen is :debriefing and (old app).hunt.is_unsealed
  }

  claim before App.next_career_hunt(_) {
    (old app).screen is :record(_) and (old app).hunt.is_unsealed
  }

  claim not starts_next_hunt() or app.is_fresh() or identical(app.hunt, (old app).hunt)

  // The secrets follow from the hunt's number, but nothing works them out again.
  claim never uses nature.Nature.invent except [App.next_single_hunt, App.next_career_hunt]

  // Claims and noise come only from the functions that are proved to make the right ones.
  claim never uses Hunt.stake except [App.stake]
  claim never uses Trials.new except [App.unseal]

  ui.intercept_keys(_ => {
    app.notice.clear()
    false
  })

  ui.with_size((columns, rows) => {
    if columns >= least_columns and rows >= least_rows { return current_screen(edit app, columns) }
    ui.text(
      "The game needs {least_columns} columns and {least_rows} rows. Make the window larger, or press q to quit."
    )
  })

  if is_typed('q') { ui.quit() }
}

spec fn starts_next_hunt() -> Bool { App.next_single_hunt called or App.next_career_hunt called }

// Nothing reads the secrets without locking the player's claims, even from a copy of her hunt.
spec fn keeps_seal(app: App) -> Bool {
  starts_next_hunt() or app.hunt.is_unsealed or Hunt.results never returned some(_)
}

// No key changes the data, or a claim once it's locked.
spec fn keeps_hunt(app: App, earlier: App) -> Bool {
  starts_next_hunt() or app.hunt.continues(earlier.hunt)
}

// Opening the record, reading it and closing it change nothing else, and save nothing.
spec fn record_changes_nothing(app: App, earlier: App) -> Bool {
  starts_next_hunt()
    or (app.screen is not :record(_) and earlier.screen is not :record(_))
    or (app.is_same_behind_record(earlier) and CareerFile.save never called)
}

fn current_screen(edit app: App, columns: Size) {
  // These three add no rule. They're steps in the proof of the same claims on `show`, which takes
  // several times as long without them.
  claim keeps_hunt(app, old app)
  claim app.keeps_career_of(old app)
  claim record_changes_nothing(app, old app)

  // A plot shows the batch that its header names, and whose events the header counts.
  claim before plot(_, plotted) {
    last header(_, name, counted, _) returned _
      and counted == plotted
      and is_batch_named((old app).hunt, plotted, name)
  }

  if app.can_open_record() and is_typed('r') { return app.open_record() }

  match app.screen {
    :briefing => briefing_screen(edit app)
    :search => search_screen(edit app, columns)
    :question => {
      search_screen(edit app, columns)
      question_dialog(edit app)
    }
    :suspense(index) => suspense_screen(edit app, index)
    :verdict(index) => verdict_screen(edit app, index)
    :debriefing => debriefing_screen(edit app)
    :review(shows_sealed) => review_screen(edit app, shows_sealed)
    :record(opened_from) => record_screen(edit app, opened_from)
  }
}

spec fn is_batch_named(hunt: Hunt, batch: Batch, name: Str) -> Bool {
  if name == "open" { return batch == hunt.open }
  name == "sealed" and batch == hunt.sealed_batch()
}
