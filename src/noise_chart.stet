// Draws a histogram of the best bumps that noise made, with the player's claims under it.
import extra/tui { Frame, Style }
import ./background { Tenths }
import ./chart { block }
import ./figures { letter, sigmas }
import ./palette { faint }

// There's a bar for each tenth of a sigma, and those at the ends take whatever is beyond them.
const lowest: Tenths = 25
const highest: Tenths = 60
const bar_count = highest - lowest + 1

const margin = 3
const most_plot_rows = 12

fn bar_of(sigma: Tenths) -> Int { sigma.clamp(lowest, highest) - lowest }

// The bars that are at least as good as the best of the `claimed` bumps are lit.
pub fn draw(edit frame: Frame, best_bumps: [Tenths], claimed: [Tenths]) {
  bar_columns = (frame.columns - 2 * margin) / bar_count
  axis_row = min(frame.rows - 2, most_plot_rows)

  // Layout can offer a frame that's too small for any plot.
  if bar_columns < 1 or axis_row < 1 { return }

  var counts = List.filled(bar_count, 0)
  for sigma in best_bumps { counts[bar_of(sigma)] += 1 }
  tallest = counts.max() else panic("there are bars")

  frame.put(margin, axis_row, "─".repeat(bar_count * bar_columns), faint)
  for bar, count in counts {
    column = margin + bar * bar_columns
    sigma = lowest + bar
    if sigma % 5 == 0 {
      frame.put(column, axis_row, "┬", faint)
      frame.put(column - 1, axis_row + 1, tick_label(sigma), faint)
    }

    if count == 0 { continue }
    height = (count * axis_row * 8).ceil_div(tallest)
    is_lit = claimed.max() is some(best) and sigma >= best
    style = Style { color: if is_lit { palette.orange } else { palette.gray } }
    for row in 0..axis_row {
      frame.put(column, axis_row - 1 - row, block(height - 8 * row).repeat(bar_columns), style)
    }
  }

  // Claims that would cover each other are written side by side.
  var free_column = 0
  for index in List.filled_by(claimed.size, index => index).sorted_by(index => claimed[index]) {
    column = max(margin + bar_of(claimed[index]) * bar_columns, free_column)
    frame.put(column, axis_row, letter(index), palette.staked)
    free_column = column + 1
  }
}

fn tick_label(sigma: Tenths) -> Text {
  if sigma == lowest { return "≤{sigmas(sigma)}" }
  if sigma == highest { "≥{sigmas(sigma)}" } else { sigmas(sigma) }
}

test "each claim has its place under the bars, even in a tie or off the scale" {
  var frame = Frame.new((80, 4))
  draw(edit frame, [40, 40, 40, 40, 42, 99], [42, -10, 42])
  expect frame.text().lines() == [
    "                                 ██",
    "                                 ██  ▄▄                                  ▄▄",
    "   B─────────┬─────────┬─────────┬───AC────┬─────────┬─────────┬─────────┬─",
    "  ≤2.5σ     3.0σ      3.5σ      4.0σ      4.5σ      5.0σ      5.5σ      ≥6.0σ",
  ]
}

test "the bars that tie with the best claim or beat it are lit" {
  var frame = Frame.new((80, 3))
  draw(edit frame, [39, 40, 40, 41, 41, 41, 41, 50, 50, 50, 50], [30, 40])
  bars = frame.runs()[0].filter(run => not run.text.is_blank())
  expect bars.map(run => (run.text, run.style.color))
    == [("▂▂", palette.gray), ("▄▄██", palette.orange), ("██", palette.orange)]
}
