// Draws the histogram, and under it how far each bin is from the background.
import extra/tui { Color, Frame, Style }
import ./background { Background }
import ./figures { letter, rounded }
import ./lens { Lens }
import ./palette { accent, faint }
import ./spectrum { Batch, BinWidth, Bracket, Channel, channel_count, lowest_mass }

// The columns to the left of the plots, for their scales.
const gutter = 8

// A bar's height is measured in eighths of a row.
const blocks = [" ", "▁", "▂", "▃", "▄", "▅", "▆", "▇", "█"]

// The bins that are on the screen. Each takes several columns if the whole spectrum fits that way.
data Window { first_bin: Int, bin_count: Int, bin_width: BinWidth, bin_columns: Int }

// Puts the bracket in the middle, unless it's near an end of the spectrum.
fn Window.around(lens: Lens, columns: Int) -> Window {
  bin_count = min(columns, lens.bin_count())
  middle_bin = lens.bracket().middle() / lens.bin_width
  Window {
    first_bin: (middle_bin - bin_count / 2).clamp(0, lens.bin_count() - bin_count),
    bin_count,
    bin_width: lens.bin_width,
    bin_columns: columns / bin_count,
  }
}

fn Window.start(self) -> Int { @first_bin * @bin_width }

fn Window.end(self) -> Int { (@first_bin + @bin_count) * @bin_width }

fn Window.holds(self, channel: Int) -> Bool { @start() <= channel < @end() }

fn Window.columns(self) -> Int { @bin_count * @bin_columns }

// Returns the frame's column for a channel, which may be outside the window.
fn Window.column_of(self, channel: Int) -> Int {
  gutter + ((channel - @start()) * @bin_columns).floor_div(@bin_width)
}

// What one column of the plots shows.
data Bar { seen: Int, expected: F64, is_bracketed: Bool }

fn Bar.sigma(self) -> F64 { background.significance(@seen, @expected) }

fn Bar.base_color(self) -> Color {
  if @is_bracketed { palette.bright_blue } else { palette.blue }
}

// The color of the part between the background and the count.
fn Bar.difference_color(self) -> Color {
  if F64(@seen) < @expected {
    if @is_bracketed { palette.light_gray } else { palette.gray }
  } else {
    if @is_bracketed { palette.yellow } else { palette.orange }
  }
}

fn bars_in(window: Window, batch: Batch, bracket: Bracket, staked: [Bracket]) -> List<Bar> {
  bins = batch.rebinned(window.bin_width)
  curve = Background.fit(batch, staked + [bracket])
  List.filled_by(window.columns(), column => {
    bin = window.first_bin + column / window.bin_columns
    start = bin * window.bin_width
    Bar {
      seen: bins[bin],
      expected: curve.expected(start, start + window.bin_width),
      is_bracketed: bracket.holds(start),
    }
  })
}

// The rows of the frame that a plot fills.
data Band { top: Int, rows: Int }

fn Band.bottom(self) -> Int { @top + @rows - 1 }

// `peaks` are the real particles to point out.
pub fn draw(edit frame: Frame, batch: Batch, lens: Lens, staked: [Bracket], peaks: [Bracket]) {
  // The background that's drawn leaves out the bracket and every claim.
  claim before Background.fit(fitted, left_out) {
    fitted == batch and left_out.has(lens.bracket()) and every each in staked { left_out.has(each) }
  }

  // Layout can offer a frame that's too small for any plot.
  if frame.columns <= gutter or frame.rows < 11 { return }

  window = Window.around(lens, frame.columns - gutter)
  bars = bars_in(window, batch, lens.bracket(), staked)
  draw_overview(edit frame, window)
  plot_rows = frame.rows - 3
  counts = Band { top: 1, rows: plot_rows / 2 }
  draw_counts(edit frame, counts, bars)
  draw_excess(edit frame, Band { top: counts.bottom() + 1, rows: plot_rows - counts.rows }, bars)

  axis_row = frame.rows - 2
  stars = peaks.map(peak => peak.middle())
  draw_axis(edit frame, axis_row, window, stars)
  for bracket in staked {
    draw_bracket(edit frame, axis_row, window, bracket, palette.staked)
  }

  draw_bracket(edit frame, axis_row, window, lens.bracket(), accent)
  for index, bracket in staked {
    draw_marker(edit frame, axis_row, window, bracket.middle(), letter(index), palette.staked)
  }

  for star in stars {
    draw_marker(edit frame, axis_row + 1, window, star, "★", palette.success)
  }
}

// Labels a channel in the overview, and on this row too if the channel is in the window.
fn draw_marker(
  edit frame: Frame,
  row: Int,
  window: Window,
  channel: Int,
  label: Str,
  style: Style,
) {
  frame.put(gutter + channel * window.columns() / channel_count, 0, label, style)
  if window.holds(channel) { frame.put(window.column_of(channel), row, label, style) }
}

// The top row stands for the whole spectrum, and shows which part of it is in the window.
fn draw_overview(edit frame: Frame, window: Window) {
  columns = window.columns()
  first = window.start() * columns / channel_count
  end = (window.end() * columns).ceil_div(channel_count)
  put_scale(edit frame, 0, "view", " ")
  frame.put(gutter, 0, "┄".repeat(columns), faint)
  frame.put(gutter + first, 0, "━".repeat(end - first), accent)
}

// The scale starts just under the lowest bar rather than at zero, where no bump would show.
fn draw_counts(edit frame: Frame, band: Band, bars: [Bar]) {
  counts = bars.flat_map(bar => [bar.seen, rounded(bar.expected)])
  highest = counts.max() else panic("a window has a bin")
  lowest = counts.min() else panic("a window has a bin")
  floor = max(lowest - (highest - lowest) / 8 - 1, 0)
  for row in band.top..=band.bottom() { put_scale(edit frame, row, "", "│") }
  put_scale(edit frame, band.top, highest.with_commas(), "┤")
  put_scale(edit frame, band.top + band.rows / 2, "events", "│")
  put_scale(edit frame, band.bottom(), floor.with_commas(), "┤")

  scale = F64(band.rows * 8) / F64(highest - floor)
  for column, bar in bars {
    seen = rounded(F64(bar.seen - floor) * scale)
    expected = rounded((bar.expected - F64(floor)) * scale)
    for row in 0..band.rows {
      (glyph, style) = count_cell(bar, seen - 8 * row, expected - 8 * row)
      frame.put(gutter + column, band.bottom() - row, glyph, style)
    }
  }
}

// `seen` and `expected` are heights in eighths above the cell's bottom. A bar changes color where
// it passes the background, and a dash marks the background above one that falls short.
fn count_cell(bar: Bar, seen: Int, expected: Int) -> (Str, Style) {
  base = Style { color: bar.base_color() }
  excess = Style { color: bar.difference_color() }
  if seen <= 0 and 2 < expected <= 10 { return ("╌", faint) }
  if min(seen, 8) <= expected { return (block(seen), base) }
  if seen >= 8 and expected > 0 {
    return (block(expected), Style { ..base, background: excess.color })
  }

  // A cell has only two colors, and one is the sky, so the larger part of the bar chooses the
  // other.
  (block(seen), if seen >= 2 * expected { excess } else { base })
}

// The scale is fixed, so that bumps in different places can be compared by eye.
const top_sigma = 4

fn draw_excess(edit frame: Frame, band: Band, bars: [Bar]) {
  rows_below = band.rows * 2 / 5
  rows_above = band.rows - rows_below
  zero_row = band.bottom() - rows_below
  for row in band.top..=band.bottom() { put_scale(edit frame, row, "", "│") }
  put_scale(edit frame, band.top + 1, "excess", "│")
  put_scale(edit frame, band.top, "+{top_sigma}σ", "┤")
  put_scale(edit frame, zero_row, "0", "┤")

  for column, bar in bars {
    height = rounded(bar.sigma() * F64(rows_above * 8) / F64(top_sigma))
    style = Style { color: bar.difference_color() }
    for row in 0..rows_above {
      glyph = if row == rows_above - 1 and height > 8 * rows_above {
        "▲"
      } else if bar.is_bracketed and height <= 8 * row {
        "·"
      } else {
        block(height - 8 * row)
      }

      frame.put(gutter + column, zero_row - row, glyph, style)
    }

    // There are no blocks that hang from the top of a cell, so these are drawn in reverse.
    for row in 0..min(rows_below, (-height).ceil_div(8)) {
      glyph = block(8 + height + 8 * row)
      frame.put(gutter + column, zero_row + 1 + row, glyph, Style { ..style, reverse: true })
    }

    if -height > 8 * rows_below { frame.put(gutter + column, band.bottom(), "▼", style) }
  }
}

// Returns the cell for a bar that reaches this many eighths above the cell's bottom.
pub fn block(eighths: Int) -> Str { blocks[eighths.clamp(0, 8)] }

fn put_scale(edit frame: Frame, row: Int, label: Str, edge: Str) {
  frame.put(gutter - 1 - label.char_count(), row, label, faint)
  frame.put(gutter - 1, row, edge, faint)
}

// Draws a line with ticks on this row, and their masses on the next. Part of a mass would read as
// another, so one is left out if the frame's edge or one of the `stars` would cut into it.
fn draw_axis(edit frame: Frame, row: Int, window: Window, stars: [Channel]) {
  put_scale(edit frame, row, "", "└")
  put_scale(edit frame, row + 1, "GeV", " ")
  frame.put(gutter, row, "─".repeat(window.columns()), faint)

  step = tick_step(window)
  for mass in (lowest_mass + window.start()).round_up(step)..lowest_mass + window.end() by step {
    column = window.column_of(mass - lowest_mass)
    frame.put(column, row, "┬", faint)

    label = "{mass}"
    end = column + label.size
    is_starred = stars.any(star => window.holds(star) and column <= window.column_of(star) < end)
    if end <= frame.columns and not is_starred { frame.put(column, row + 1, label, faint) }
  }
}

// Returns a round number of GeV that leaves room for a label between ticks.
fn tick_step(window: Window) -> Int {
  for step in [10, 20, 50, 100, 200, 500] {
    if step * window.bin_columns >= 7 * window.bin_width { return step }
  }

  1000
}

// Underlines every bin that the bracket touches.
fn draw_bracket(edit frame: Frame, row: Int, window: Window, bracket: Bracket, style: Style) {
  first = window.column_of(bracket.start - bracket.start % window.bin_width)
  last = window.column_of(bracket.end.round_up(window.bin_width)) - 1
  for column in max(first, gutter)..min(last + 1, gutter + window.columns()) {
    frame.put(column, row, bracket_glyph(column == first, column == last), style)
  }
}

table bracket_glyph(is_first: Bool, is_last: Bool) -> Str {
  true  | true  => "┻"
  true  | false => "┗"
  false | true  => "┛"
  false | false => "━"
}
