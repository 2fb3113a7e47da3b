// What the screen shows, and what each key does.
import extra/term_ui as ui
import extra/tui { Key, Run }
import ./app { App }
import ./background
import ./chart
import ./figures { letter, rounded, sigmas, signed }
import ./lens { Lens }
import ./palette { accent, exciting, faint, plain, run, staked, strong, warning }
import ./spectrum
import ./stakes { Venue, starting_credibility }

// A page is a little under half of the narrowest screen, so that no bump is skipped over.
const page_bins = 32

// The readout lights up from this significance.
const tempting: background.Tenths = 30

pub fn show(edit app: App) {
  ui.intercept_keys(_ => {
    app.notice.clear()
    false
  })

  search_screen(edit app)
  if is_typed('q') { ui.quit() }
}

fn search_screen(edit app: App) {
  header(app)
  ui.canvas((edit frame) => chart.draw(edit frame, app.hunt.open, app.lens, app.hunt.brackets()))
  readout(app)
  stake_list(app)
  if app.notice.is_empty() { venue_menu(app) } else { line([run(" {app.notice}", warning)]) }
  key_line([("←→", "pan"), ("PgUp PgDn", "jump"), ("↑↓", "bin width"), ("[ ]", "bracket size")])
  key_line([("Tab", "next claim"), ("x", "withdraw"), ("q", "quit")])

  steer(edit app.lens)
  for index, venue in Venue.all {
    if is_typed(venue_key(index)) { app.stake(venue) }
  }

  if is_typed('x') { app.withdraw() }
  if ui.is_pressed(:tab) { app.visit_next_stake() }
}

fn venue_key(index: Int) -> Char { Char(u8('1' + index)) }

fn venue_menu(app: App) {
  var runs = List<Run>()
  for index, venue in Venue.all {
    is_affordable = venue.cost <= app.hunt.unspent()
    runs.push(run(" {venue_key(index)}", if is_affordable { strong } else { faint }))
    runs.push(run(" {venue.title} ", if is_affordable { plain } else { faint }))
    runs.push(run("{"●".repeat(venue.cost)} ", if is_affordable { staked } else { faint }))
    runs.push(run("wins {venue.prize}  ", faint))
  }

  line(runs)
}

fn stake_list(app: App) {
  if app.hunt.stakes.is_empty() {
    return line([
      run(" No claims yet. Bracket a bump, and choose how loudly to announce it:", faint),
    ])
  }

  var runs = List<Run>()
  for index, stake in app.hunt.stakes {
    measured = background.measure(app.hunt.open, stake.bracket, app.hunt.brackets())
    runs.push(run(" {letter(index)}", staked))
    runs.push(run(" {spectrum.lowest_mass + stake.bracket.middle()} {sigmas(measured.sigma)} "))
    runs.push(run("{"●".repeat(stake.venue.cost)} ", staked))
  }

  line(runs)
}

fn line(take runs: List<Run>) { ui.styled_text(runs, wraps: false) }

fn key_line(keys: [(Str, Str)]) {
  line(keys.flat_map(((key, help)) => [run(" {key}", strong), run(" {help} ", faint)]))
}

fn is_typed(char: Char) -> Bool { ui.is_pressed(:char(char)) }

fn is_any_pressed(keys: [Key]) -> Bool { keys.any(key => ui.is_pressed(key)) }

fn header(app: App) {
  total = app.hunt.open.rebinned(app.lens.bin_width).sum()
  line([
    run(" Hunt {app.hunt.seed}", accent),
    run("  {total.with_commas()} collisions in {app.lens.bin_width} GeV bins", faint),
    run("  credibility ", faint),
    run("●".repeat(app.hunt.unspent()), staked),
    run("○".repeat(starting_credibility - app.hunt.unspent()), faint),
  ])
}

fn readout(app: App) {
  bracket = app.lens.bracket()
  measured = background.measure(app.hunt.open, bracket, app.hunt.brackets())
  expected = rounded(measured.expected)
  line([
    run(" {bracket.masses()} GeV", accent),
    run("  seen ", faint),
    run(measured.seen.with_commas()),
    run("  background ", faint),
    run(expected.with_commas()),
    run("  excess ", faint),
    run(signed(measured.seen - expected)),
    run("  {sigmas(measured.sigma)}", if measured.sigma >= tempting { exciting } else { strong }),
  ])
}

fn steer(edit lens: Lens) {
  if is_any_pressed([:left, :char('h')]) { lens.pan(-1) }
  if is_any_pressed([:right, :char('l')]) { lens.pan(1) }
  if is_any_pressed([:page_up, :char('H')]) or ui.is_pressed(:left, mods: :shift) {
    lens.pan(-page_bins)
  }

  if is_any_pressed([:page_down, :char('L')]) or ui.is_pressed(:right, mods: :shift) {
    lens.pan(page_bins)
  }

  if ui.is_pressed(:home) { lens.pan(-spectrum.channel_count) }
  if ui.is_pressed(:end) { lens.pan(spectrum.channel_count) }
  if is_any_pressed([:up, :char('k'), :char('+')]) { lens.halve_bins() }
  if is_any_pressed([:down, :char('j'), :char('-')]) { lens.double_bins() }
  if is_typed('[') { lens.narrow() }
  if is_typed(']') { lens.widen() }
}
