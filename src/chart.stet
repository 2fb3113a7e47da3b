// Draws the histogram, with its scales and the player's bracket.
import extra/tui { Frame, Style }
import ./lens { Lens }
import ./palette { accent, faint }
import ./spectrum { Batch, BinWidth, Bracket, channel_count, lowest_mass }

// The columns to the left of the plots, for their scales.
const gutter = 8

// A bar's height is measured in eighths of a row.
const blocks = [" ", "▁", "▂", "▃", "▄", "▅", "▆", "▇", "█"]

// The bins that are on the screen. Each takes several columns if the whole spectrum fits that way.
data Window { first_bin: Int, bin_count: Int, bin_width: BinWidth, bin_columns: Int }

// Puts the bracket in the middle, unless it's near an end of the spectrum.
fn Window.around(lens: Lens, columns: Int) -> Window {
  bin_count = min(columns, lens.bin_count())
  middle_bin = (lens.bracket().start + lens.bracket().end) / 2 / lens.bin_width
  Window {
    first_bin: (middle_bin - bin_count / 2).clamp(0, lens.bin_count() - bin_count),
    bin_count,
    bin_width: lens.bin_width,
    bin_columns: columns / bin_count,
  }
}

fn Window.start(self) -> Int { @first_bin * @bin_width }

fn Window.end(self) -> Int { (@first_bin + @bin_count) * @bin_width }

fn Window.columns(self) -> Int { @bin_count * @bin_columns }

// Returns the frame's column for a channel, which may be outside the window.
fn Window.column_of(self, channel: Int) -> Int {
  gutter + ((channel - @start()) * @bin_columns).floor_div(@bin_width)
}

// What one column of the plots shows.
data Bar { seen: Int, is_bracketed: Bool }

fn bars_in(window: Window, batch: Batch, bracket: Bracket) -> List<Bar> {
  bins = batch.rebinned(window.bin_width)
  List.filled_by(window.columns(), column => {
    bin = window.first_bin + column / window.bin_columns
    Bar { seen: bins[bin], is_bracketed: bracket.holds(bin * window.bin_width) }
  })
}

// The rows of the frame that a plot fills.
data Band { top: Int, rows: Int }

fn Band.bottom(self) -> Int { @top + @rows - 1 }

pub fn draw(edit frame: Frame, batch: Batch, lens: Lens) {
  // Layout can offer a frame that's too small for any plot.
  if frame.columns <= gutter or frame.rows < 8 { return }

  window = Window.around(lens, frame.columns - gutter)
  bars = bars_in(window, batch, lens.bracket())
  draw_overview(edit frame, window)
  draw_counts(edit frame, Band { top: 1, rows: frame.rows - 3 }, bars)
  draw_axis(edit frame, frame.rows - 2, window)
  draw_bracket(edit frame, frame.rows - 2, window, lens.bracket(), accent)
}

// The top row stands for the whole spectrum, and shows which part of it is in the window.
fn draw_overview(edit frame: Frame, window: Window) {
  columns = window.columns()
  first = window.start() * columns / channel_count
  end = (window.end() * columns).ceil_div(channel_count)
  put_scale(edit frame, 0, "view", " ")
  frame.put(gutter, 0, "┄".repeat(columns), faint)
  frame.put(gutter + first, 0, "━".repeat(end - first), accent)
}

// The scale starts just under the lowest bar rather than at zero, where no bump would show.
fn draw_counts(edit frame: Frame, band: Band, bars: [Bar]) {
  counts = bars.map(bar => bar.seen)
  highest = counts.max() else panic("a window has a bin")
  lowest = counts.min() else panic("a window has a bin")
  floor = max(lowest - (highest - lowest) / 8 - 1, 0)
  for row in band.top..=band.bottom() { put_scale(edit frame, row, "", "│") }
  put_scale(edit frame, band.top, highest.with_commas(), "┤")
  put_scale(edit frame, band.top + band.rows / 2, "events", "│")
  put_scale(edit frame, band.bottom(), floor.with_commas(), "┤")

  for column, bar in bars {
    height = (bar.seen - floor) * band.rows * 8 / max(highest - floor, 1)
    style = Style { color: if bar.is_bracketed { palette.bright_blue } else { palette.blue } }
    for row in 0..band.rows {
      frame.put(gutter + column, band.bottom() - row, block(height - 8 * row), style)
    }
  }
}

// Returns the cell for a bar that reaches this many eighths above the cell's bottom.
fn block(eighths: Int) -> Str { blocks[eighths.clamp(0, 8)] }

fn put_scale(edit frame: Frame, row: Int, label: Str, edge: Str) {
  frame.put(gutter - 1 - label.char_count(), row, label, faint)
  frame.put(gutter - 1, row, edge, faint)
}

// Draws a line with ticks on this row, and their masses on the next.
fn draw_axis(edit frame: Frame, row: Int, window: Window) {
  put_scale(edit frame, row, "", "└")
  put_scale(edit frame, row + 1, "GeV", " ")
  frame.put(gutter, row, "─".repeat(window.columns()), faint)

  step = tick_step(window)
  for mass in (lowest_mass + window.start()).round_up(step)..lowest_mass + window.end() by step {
    column = window.column_of(mass - lowest_mass)
    frame.put(column, row, "┬", faint)
    if column + "{mass}".size <= frame.columns { frame.put(column, row + 1, "{mass}", faint) }
  }
}

// Returns a round number of GeV that leaves room for a label between ticks.
fn tick_step(window: Window) -> Int {
  for step in [10, 20, 50, 100, 200, 500] {
    if step * window.bin_columns >= 7 * window.bin_width { return step }
  }

  1000
}

// Underlines every bin that the bracket touches.
fn draw_bracket(edit frame: Frame, row: Int, window: Window, bracket: Bracket, style: Style) {
  first = window.column_of(bracket.start - bracket.start % window.bin_width)
  last = window.column_of(bracket.end.round_up(window.bin_width)) - 1
  for column in max(first, gutter)..min(last + 1, gutter + window.columns()) {
    frame.put(column, row, bracket_glyph(column == first, column == last), style)
  }
}

table bracket_glyph(is_first: Bool, is_last: Bool) -> Str {
  true  | true  => "┻"
  true  | false => "┗"
  false | true  => "┛"
  false | false => "━"
}
