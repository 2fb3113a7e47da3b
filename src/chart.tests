import ./spectrum { Count, flat_batch }

// Draws 100 collisions in each channel, except for `count` in the middle of the bracket.
fn spike_chart(count: Count, rows: Int) -> Frame {
  var lens = Lens.new(), frame = Frame.new((17, rows)), batch = flat_batch(100)
  for _ in 0..6 { lens.halve_bins() }
  batch.counts[lens.bracket().start + 1] = count
  draw(edit frame, batch, lens, [], [])
  frame
}

fn spike(count: Count) -> List<Text> {
  spike_chart(count, 18).text().lines().map(line => "{line.trim_end()}")
}

test "a spike of 2.9 sigma rises above the rest, and the background around it stays flat" {
  expect spike(130) == [
    "   view ┄━┄┄┄┄┄┄┄",
    "    130┤    █",
    "       │    █",
    "       │    █",
    " events│    █",
    "       │    █",
    "       │    █",
    "     96┤▇▇▇▇▇▇▇▇▇",
    "    +4σ┤   ···",
    " excess│   ·▅·",
    "       │   ·█·",
    "       │   ·█·",
    "      0┤   ·█·",
    "       │",
    "       │",
    "       │",
    "       └┬──┗━┛───",
    "    GeV 740",
  ]
}

test "a huge spike runs off the scale, but doesn't lift the background" {
  lines = spike(50_000)
  expect lines[8] == "    +4σ┤   ·▲·"
  expect lines[13] == "       │"
}

test "a dip leaves a dash where the background is, and hangs below zero" {
  lines = spike(90)
  expect lines[1] == "    100┤████╌████"
  expect lines[13..15] == ["       │", "       │    ▆"]
}

test "the background that's drawn leaves out a claim, wherever the bracket is" {
  flat = flat_batch(100)
  var spiked = copy flat
  spiked.counts[3000] = 50_000
  window = Window.around(Lens.new(), 72)
  bars = bars_in(window, spiked, Lens.new().bracket(), [Bracket { start: 3000, end: 3001 }])
  expect bars.all(bar => rounded(bar.expected) == 6400)
}

// Returns the columns of the plots in which this row has one of these characters.
fn columns_with(frame: Frame, row: Int, chars: Str, style: Style? = none) -> List<Int> {
  var columns = List<Int>(), column = -gutter
  for run in frame.runs()[row] {
    for char in run.text.chars {
      if column >= 0 and chars.contains("{char}") and (style is none or style == run.style) {
        columns.push(column)
      }

      column += 1
    }
  }

  columns
}

test "at any bin width and size, a spike is drawn above its own mass, with its claim and its star" (
  lens: Lens,
  extra_columns: u8,
  place: u16,
) {
  expect_spike_in_place(lens, 72 + Int(extra_columns), place)
}

// Generated sizes seldom leave room for the whole spectrum twice over.
test "a spike is in its place when each bin takes several columns" {
  var lens = Lens.new()
  (halvings, columns) = each((0, 128), (0, 200), (1, 256), (2, 800))
  for _ in 0..halvings { lens.halve_bins() }
  expect_spike_in_place(lens, columns, each(0, 544, 1234, 4095))
}

fn expect_spike_in_place(lens: Lens, columns: Int, place: Int) {
  // The plain layout: bins share the columns equally, and the bracket is in the middle if it can
  // be.
  (width, bracket) = (lens.bin_width, lens.bracket())
  shown = min(columns, 4096 / width)
  first = (bracket.middle() / width - shown / 2).clamp(0, 4096 / width - shown)
  bins = List.filled_by(shown * (columns / shown), column => first + column / (columns / shown))
  every_column = List.filled_by(bins.size, column => column)

  // Claim A has a spike too, and is in the half of the spectrum that B isn't.
  channel = first * width + place % (shown * width)
  other = (channel + 2048) % 4096
  claims = [other, channel].map(start => Bracket { start, end: start + 1 })
  peak = Bracket { start: max(channel - 3, 0), end: min(channel + 4, 4096) }
  var batch = flat_batch(100)
  batch.counts[channel] = 50_000
  batch.counts[other] = 40_000

  var frame = Frame.new((gutter + columns, 18))
  draw(edit frame, batch, lens, claims, [peak])
  lines = frame.text().lines()
  expect lines[1].trim().starts_with("{(50_000 + 100 * (width - 1)).with_commas()}┤")

  spiked = every_column.filter(column => [channel / width, other / width].has(bins[column]))
  bracketed = every_column.filter(column => bracket.start <= bins[column] * width < bracket.end)
  expect columns_with(frame, 8, "▲") == spiked
  expect columns_with(frame, 12, "·") == bracketed.filter(column => not spiked.has(column))

  // Every other bin is level with the background, which neither spike has lifted.
  expect columns_with(frame, 12, "▁▂▃▄▅▆▇█") == spiked and lines[13].trim() == "│"

  expect columns_with(frame, 16, "B").map(column => bins[column]) == [channel / width]
  letters = columns_with(frame, 16, "AB")
  expect columns_with(frame, 16, "┻┗┛━", accent)
    == bracketed.filter(column => not letters.has(column))
  expect columns_with(frame, 16, "┻┗┛━", palette.staked)
    == spiked.filter(column => not letters.has(column) and not bracketed.has(column))
  expect columns_with(frame, 17, "★").map(column => bins[column])
    == bins.filter(bin => bin == peak.middle() / width).first_items(1)

  // With no star over them, each mass on the axis starts under the bin that holds it.
  var plain = Frame.new((gutter + columns, 18))
  draw(edit plain, batch, lens, [], [])
  digits = columns_with(plain, 17, "0123456789")
  labeled = digits.filter(column => not digits.has(column - 1)).map(column => bins[column])
  masses = plain.text().lines()[17].words().filter_map(word => word.to_int())
  expect masses.size >= 2 and labeled == masses.map(mass => (mass - 200) / width)
}

// Returns each cell in one column of the plots, from the top of the frame down.
fn cells_in(frame: Frame, column: Int) -> List<(Text, Style)> {
  frame.runs().map(runs => {
    cells = runs.flat_map(run => run.text.char_list().map(char => ("{char}", run.style)))
    cells.get(gutter + column) else (" ", Style {})
  })
}

// Returns how many eighths of a cell are colored in.
fn ink_in(glyph: Str, style: Style) -> Int {
  eighths = " ▁▂▃▄▅▆▇█".char_list().find_where(char => "{char}" == glyph) else return 0
  if style.reverse { 8 - eighths } else { eighths }
}

// Reads a spike's bar as a player would: against the scale at the side.
fn expect_honest_bar(count: Count, rows: Int) {
  frame = spike_chart(count, rows)
  lines = frame.text().lines()
  top = lines.find_where(line => line.starts_with("    +4σ┤")) else panic("there's no scale")
  zero = lines.find_last_where(line => line.starts_with("      0┤")) else panic("there's no zero")
  cells = cells_in(frame, 4)
  (above, below) = (cells[top..zero + 1].reversed(), copy cells[zero + 1..rows - 2])

  sigma = background.significance(count, 100.0)
  length = rounded(sigma.abs() / 4.0 * F64(8 * above.size))
  (bar, other_side, arrow) = if sigma < 0.0 { (below, above, "▼") } else { (above, below, "▲") }
  expect other_side.all(((glyph, style)) => ink_in(glyph, style) == 0 and not "▲▼".contains(glyph))

  ink = bar.sum(((glyph, style)) => ink_in(glyph, style))
  if length <= 8 * bar.size {
    expect ink == length
  } else {
    (tip, style) = bar[bar.size - 1]
    expect tip == arrow and not style.reverse and ink == 8 * (bar.size - 1)
  }
}

test "at any height, a bar has its true length, or else fills its side and ends in an arrow" (
  count: u8,
  extra_rows: u8,
) {
  expect_honest_bar(count, 11 + Int(extra_rows))
}

// The plot's bottom is 1.3 to 2.7 sigma below zero, depending on how its rows divide.
test "a bar gets its arrow just as it passes either end of the plot" {
  expect_honest_bar(each(each(72..=89), each(140..=146)), each(11, 13, 15, 17, 18, 19, 20, 21, 60))
}

// A run of digits, and the cell where it starts.
data Number { row: Int, column: Int, digits: Text }

fn numbers_in(frame: Frame) -> List<Number> {
  var numbers = List<Number>()
  for row, line in frame.text().lines() {
    var digits = ""
    for column, char in "{line} ".char_list() {
      if char.is_digit() {
        digits.push_char(char)
      } else if not digits.is_empty() {
        numbers.push(Number { row, column: column - digits.size, digits })
        digits = ""
      }
    }
  }

  numbers
}

fn Number.is_under_mark(self, frame: Frame) -> Bool {
  columns_with(frame, @row, "★ABCDE").any(column => 0 <= gutter + column - @column < @digits.size)
}

type Places = List<u16> where it.size <= 5

test "claims and stars leave each number whole, and hide only those that they land on" (
  lens: Lens,
  extra_columns: u8,
  claimed: Places,
  starred: Places,
) {
  batch = flat_batch(100)
  var plain = Frame.new((80 + Int(extra_columns), 18)), marked = copy plain
  window = Window.around(lens, plain.columns - gutter)
  draw(edit plain, batch, lens, [], [])
  draw(edit marked, batch, lens, in_view(window, claimed), in_view(window, starred))
  expect numbers_in(marked) == numbers_in(plain).filter(number => not number.is_under_mark(marked))
}

// Returns a bracket of one channel for each place.
fn in_view(window: Window, places: [u16]) -> List<Bracket> {
  places.map(place => {
    start = window.start() + place % (window.end() - window.start())
    Bracket { start, end: start + 1 }
  })
}
