// What the screen shows, and what each key does.
part briefing, verdicts, debriefing, record

import extra/term_ui as ui
import extra/tui { Key, Run, Style }
import ./app { App, Mode, Screen }
import ./background
import ./career { Ending, Entry }
import ./career_file { CareerFile }
import ./chart
import ./figures { letter, rounded, sigmas, signed }
import ./hunt { Hunt, Outcome, Results, Seed }
import ./lens { Lens }
import ./nature
import ./noise { Trials }
import ./noise_chart
import ./palette { accent, exciting, faint, plain, run, staked, strong, warning }
import ./spectrum { Batch }
import ./stakes { Stake, Venue, Verdict, confirming_sigma, inconclusive_sigma }
import ./truth { Fate, Truth, fate_of, truth_of }

const least_columns = 80
const least_rows = 24

// A page is a little under half of the narrowest screen, so that no bump is skipped over.
const page_bins = 32

// The readout lights up from this significance.
const tempting: background.Tenths = 30

// Draws the screen, and handles the key or the timer that led to this call. All of play goes
// through here, so these claims are the game's rules for every key.
pub fn show(edit app: App) {
  claim keeps_seal(app)
  claim keeps_hunt(app, old app)
  claim app.keeps_career_of(old app)
  claim record_changes_nothing(app, old app)

  // All but the career's make an exception for `starts_next_hunt`, and these keep it narrow. It
  // happens only after unsealing, and leaves a fresh hunt, or the same one if a save fails. The two
  // functions also claim that they read no secrets but those of the hunt that's over.
  claim before App.next_single_hunt(_) {
    (old app).screen is :debriefing and (old app).hunt.is_unsealed
  }

  claim before App.next_career_hunt(_) {
    (old app).screen is :record(_) and (old app).hunt.is_unsealed
  }

  claim not starts_next_hunt() or app.is_fresh() or identical(app.hunt, (old app).hunt)

  // The secrets follow from the hunt's number, but nothing works them out again.
  claim never uses nature.Nature.invent except [App.next_single_hunt, App.next_career_hunt]

  // Claims and noise come only from the functions that are proved to make the right ones.
  claim never uses Hunt.stake except [App.stake]
  claim never uses Trials.new except [App.unseal]

  ui.intercept_keys(_ => {
    app.notice.clear()
    false
  })

  ui.with_size((columns, rows) => {
    if columns >= least_columns and rows >= least_rows { return current_screen(edit app, columns) }
    ui.text(
      "The game needs {least_columns} columns and {least_rows} rows. Make the window larger, or press q to quit."
    )
  })

  if is_typed('q') { ui.quit() }
}

spec fn starts_next_hunt() -> Bool { App.next_single_hunt called or App.next_career_hunt called }

// Nothing reads the secrets without locking the player's claims, even from a copy of her hunt.
spec fn keeps_seal(app: App) -> Bool {
  starts_next_hunt() or app.hunt.is_unsealed or Hunt.results never returned some(_)
}

// No key changes the data, or a claim once it's locked.
spec fn keeps_hunt(app: App, earlier: App) -> Bool {
  starts_next_hunt() or app.hunt.continues(earlier.hunt)
}

// Opening the record, reading it and closing it change nothing else, and save nothing.
spec fn record_changes_nothing(app: App, earlier: App) -> Bool {
  starts_next_hunt()
    or (app.screen is not :record(_) and earlier.screen is not :record(_))
    or (app.is_same_behind_record(earlier) and CareerFile.save never called)
}

fn current_screen(edit app: App, columns: Size) {
  // These three add no rule. They're steps in the proof of the same claims on `show`, which takes
  // several times as long without them.
  claim keeps_hunt(app, old app)
  claim app.keeps_career_of(old app)
  claim record_changes_nothing(app, old app)

  // A plot shows the batch that its header names, and whose events the header counts.
  claim before plot(_, plotted) {
    last header(_, name, counted, _) returned _
      and counted == plotted
      and is_batch_named((old app).hunt, plotted, name)
  }

  if app.can_open_record() and is_typed('r') { return app.open_record() }

  match app.screen {
    :briefing => briefing_screen(edit app)
    :search => search_screen(edit app, columns)
    :confirmation => {
      search_screen(edit app, columns)
      confirmation_dialog(edit app)
    }
    :suspense(index) => suspense_screen(edit app, index)
    :verdict(index) => verdict_screen(edit app, index)
    :debriefing => debriefing_screen(edit app)
    :review(shows_sealed) => review_screen(edit app, shows_sealed)
    :record(opened_from) => record_screen(edit app, opened_from)
  }
}

spec fn is_batch_named(hunt: Hunt, batch: Batch, name: Str) -> Bool {
  if name == "open" { return batch == hunt.open }
  name == "sealed" and batch == hunt.sealed_batch()
}

fn search_screen(edit app: App, columns: Size) {
  // The search's own keys lead only to the rules or the question, so they skip no step of
  // unsealing.
  claim app.screen == (old app).screen or app.screen is :briefing | :confirmation

  room = columns - width_of(heading(app, "open", app.hunt.open))
  header(app, "open", app.hunt.open, credibility_meter(app.hunt, room))
  plot(app, app.hunt.open)
  stake_list(app, columns)
  if app.notice.is_empty() { venue_menu(app) } else { line([run(" {app.notice}", warning)]) }
  steering_keys()
  chart_keys(app, [("Tab", "next claim"), ("x", "withdraw"), ("u", "unseal"), ("?", "rules")])

  steer(edit app.lens)
  for index, venue in Venue.all {
    if is_typed(venue_key(index)) { app.stake(venue) }
  }

  if is_typed('x') { app.withdraw() }
  if ui.is_pressed(:tab) { app.visit_next() }
  if is_typed('?') { app.screen = :briefing }
  if is_typed('u') { app.screen = :confirmation }
}

fn venue_key(index: Int) -> Char { Char(u8('1' + index)) }

fn venue_menu(app: App) {
  var runs = List<Run>()
  for index, venue in Venue.all {
    is_affordable = venue.cost <= app.hunt.unspent()
    runs.push(run(" {venue_key(index)}", if is_affordable { strong } else { faint }))
    runs.push(run(" {venue.title} ", if is_affordable { plain } else { faint }))
    runs.push(run("{"●".repeat(venue.cost)} ", if is_affordable { staked } else { faint }))
    runs.push(run("wins {venue.prize}  ", faint))
  }

  line(runs)
}

fn stake_list(app: App, columns: Size) {
  if app.hunt.stakes.is_empty() {
    return line([
      run(" No claims yet. Bracket a bump, and choose how loudly to announce it:", faint),
    ])
  }

  dotted = stake_runs(app.hunt, cost => "●".repeat(cost))
  line(if width_of(dotted) <= columns { dotted } else { stake_runs(app.hunt, cost => "●{cost}") })
}

fn stake_runs(hunt: Hunt, cost_text: fn(Int) -> Text) -> List<Run> {
  var runs = List<Run>()
  for index, stake in hunt.stakes {
    sigma = hunt.open_sigma(stake.bracket)
    runs.push(run(" {letter(index)}", staked))
    runs.push(run(" {spectrum.lowest_mass + stake.bracket.middle()} {sigmas(sigma)}"))
    runs.push(run("{cost_text(stake.venue.cost)} ", staked))
  }

  runs
}

// Each character that the game draws takes one column.
fn width_of(runs: [Run]) -> Int { runs.sum(each => each.text.char_count()) }

fn line(take runs: List<Run>) { ui.styled_text(runs, wraps: false) }

fn key_line(keys: [(Str, Str)]) {
  line(keys.flat_map(((key, help)) => [run(" {key}", strong), run(" {help} ", faint)]))
}

// The last line of the search and of the review: their own keys, then r in a career, and then q.
fn chart_keys(app: App, keys: [(Str, Str)]) {
  leaving: List<(Str, Str)> = [("r", "record"), ("q", "quit")]
  key_line(keys + if app.is_career() { leaving } else { leaving[1..] })
}

fn is_typed(char: Char) -> Bool { ui.is_pressed(:char(char)) }

fn is_any_pressed(keys: [Key]) -> Bool { keys.any(key => ui.is_pressed(key)) }

fn header(app: App, batch_name: Str, batch: Batch, status: [Run]) {
  line(heading(app, batch_name, batch) + status)
}

fn heading(app: App, batch_name: Str, batch: Batch) -> List<Run> {
  total = batch.rebinned(app.lens.bin_width).sum()

  // Beside a running score, there isn't always room for the hunt's place in a career.
  place = if app.hunt.is_unsealed { "" } else { place_text(app.mode) }
  [
    run(" Hunt {app.hunt.seed}{place}", accent),
    run("  {batch_name} batch", strong),
    run("  {total.with_commas()} events, {app.lens.bin_width} GeV bins  ", faint),
  ]
}

fn place_text(mode: Mode) -> Text {
  match mode {
    :single_hunt => ""
    :career(file) => " ({file.career.place()} of {career.hunt_count})"
  }
}

// Leaves out the dots if the meter would be wider than `room`.
fn credibility_meter(hunt: Hunt, room: Int) -> List<Run> {
  unspent = hunt.unspent()
  dotted = [
    run("●".repeat(unspent), staked),
    run("○".repeat(hunt.credibility - unspent), faint),
    run(" {unspent} left", staked),
  ]

  if width_of(dotted) <= room { dotted } else { [run("{unspent} left", staked)] }
}

// Shows the chart, and under it the numbers for the bracket.
fn plot(app: App, batch: Batch) {
  // The chart and the readout are of this batch, and both are told to leave out every claim.
  claim before chart.draw(_, drawn, lens, claimed, _) {
    drawn == batch and lens == app.lens and claimed == app.hunt.brackets()
  }

  claim background.measure(batch, app.lens.bracket(), app.hunt.brackets()) called
  claim before background.measure(_, _, others) { others == app.hunt.brackets() }

  ui.canvas(
    (edit frame) => chart.draw(
      edit frame,
      batch,
      app.lens,
      app.hunt.brackets(),
      app.revealed_peaks(),
    )
  )

  bracket = app.lens.bracket()
  measured = background.measure(batch, bracket, app.hunt.brackets())
  expected = rounded(measured.expected)
  line([
    run(" {bracket.masses()} GeV", accent),
    run("  seen ", faint),
    run(measured.seen.with_commas()),
    run("  background ", faint),
    run(expected.with_commas()),
    run("  excess ", faint),
    run(signed(measured.seen - expected)),
    run("  {sigmas(measured.sigma)}", if measured.sigma >= tempting { exciting } else { strong }),
  ])
}

fn steering_keys() {
  key_line([("←→", "pan"), ("PgUp PgDn", "jump"), ("↑↓", "bin width"), ("[ ]", "bracket size")])
}

fn steer(edit lens: Lens) {
  if is_any_pressed([:left, :char('h')]) { lens.pan(-1) }
  if is_any_pressed([:right, :char('l')]) { lens.pan(1) }
  if is_any_pressed([:page_up, :char('H')]) or ui.is_pressed(:left, mods: :shift) {
    lens.pan(-page_bins)
  }

  if is_any_pressed([:page_down, :char('L')]) or ui.is_pressed(:right, mods: :shift) {
    lens.pan(page_bins)
  }

  if ui.is_pressed(:home) { lens.pan(-spectrum.channel_count) }
  if ui.is_pressed(:end) { lens.pan(spectrum.channel_count) }
  if is_any_pressed([:up, :char('k'), :char('+')]) { lens.halve_bins() }
  if is_any_pressed([:down, :char('j'), :char('-')]) { lens.double_bins() }
  if is_typed('[') { lens.narrow() }
  if is_typed(']') { lens.widen() }
}
