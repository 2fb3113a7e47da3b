// What the search, the verdicts and the review share: a batch's header, its chart and readout, and
// the keys that steer the bracket. src/chart.stet draws the chart itself.
part of view

// A page is a little under half of the narrowest screen, so that no bump is skipped over.
const page_bins = 32

// The readout lights up from this significance.
const tempting: background.Tenths = 30

fn header(app: App, batch_name: Str, batch: Batch, status: [Run]) {
  line(heading(app, batch_name, batch) + status)
}

fn heading(app: App, batch_name: Str, batch: Batch) -> List<Run> {
  total = batch.rebinned(app.lens.bin_width).sum()

  // Beside a running score, there isn't always room for the hunt's place in a career.
  place = if app.hunt.is_unsealed { "" } else { place_text(app.mode) }
  [
    run(" Hunt {app.hunt.seed}{place}", accent),
    run("  {batch_name} batch", strong),
    run("  {total.with_commas()} events, {app.lens.bin_width} GeV bins  ", faint),
  ]
}

// The score after the first `tested` stakes, so that it gives away none of the later verdicts.
fn running_score(results: Results, tested: Size) -> List<Run> {
  score = results.before + results.outcomes[..tested].sum(outcome => outcome.gain())
  [run("credibility {score}", staked)]
}

// Shows the chart, and under it the numbers for the bracket.
fn plot(app: App, batch: Batch) {
  // The chart and the readout are of this batch, and both are told to leave out every claim.
  claim before chart.draw(_, drawn, lens, claimed, _) {
    drawn == batch and lens == app.lens and claimed == app.hunt.brackets()
  }

  claim background.measure(batch, app.lens.bracket(), app.hunt.brackets()) called
  claim before background.measure(_, _, others) { others == app.hunt.brackets() }

  ui.canvas(
    (edit frame) => chart.draw(
      edit frame,
      batch,
      app.lens,
      app.hunt.brackets(),
      app.revealed_peaks(),
    )
  )

  bracket = app.lens.bracket()
  measured = background.measure(batch, bracket, app.hunt.brackets())
  expected = rounded(measured.expected)
  line([
    run(" {bracket.masses()} GeV", accent),
    run("  seen ", faint),
    run(measured.seen.with_commas()),
    run("  background ", faint),
    run(expected.with_commas()),
    run("  excess ", faint),
    run(signed(measured.seen - expected)),
    run("  {sigmas(measured.sigma)}", if measured.sigma >= tempting { exciting } else { strong }),
  ])
}

fn steering_keys() {
  key_line([("←→", "pan"), ("PgUp PgDn", "jump"), ("↑↓", "bin width"), ("[ ]", "bracket size")])
}

// The last line of the search and of the review: their own keys, then r in a career, and then q.
fn chart_keys(app: App, keys: [(Str, Str)]) {
  leaving: List<(Str, Str)> = [("r", "record"), ("q", "quit")]
  key_line(keys + if app.is_career() { leaving } else { leaving[1..] })
}

fn steer(edit lens: Lens) {
  if is_any_pressed([:left, :char('h')]) { lens.pan(-1) }
  if is_any_pressed([:right, :char('l')]) { lens.pan(1) }
  if is_any_pressed([:page_up, :char('H')]) or ui.is_pressed(:left, mods: :shift) {
    lens.pan(-page_bins)
  }

  if is_any_pressed([:page_down, :char('L')]) or ui.is_pressed(:right, mods: :shift) {
    lens.pan(page_bins)
  }

  if ui.is_pressed(:home) { lens.pan(-spectrum.channel_count) }
  if ui.is_pressed(:end) { lens.pan(spectrum.channel_count) }
  if is_any_pressed([:up, :char('k'), :char('+')]) { lens.halve_bins() }
  if is_any_pressed([:down, :char('j'), :char('-')]) { lens.double_bins() }
  if is_typed('[') { lens.narrow() }
  if is_typed(']') { lens.widen() }
}
