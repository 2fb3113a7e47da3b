// Draws 100 collisions in each channel, except for `count` in the middle of the bracket.
fn spike(count: spectrum.Count) -> List<Text> {
  var lens = Lens.new(), frame = Frame.new((17, 18))
  for _ in 0..6 { lens.halve_bins() }
  var batch = Batch { counts: List.filled(channel_count, spectrum.Count(100)) }
  batch.counts[lens.bracket().start + 1] = count
  draw(edit frame, batch, lens, [], [])
  frame.text().lines().map(line => "{line.trim_end()}")
}

test "a spike of 2.9 sigma rises above the rest, and the background around it stays flat" {
  expect spike(130) == [
    "   view ┄━┄┄┄┄┄┄┄",
    "    130┤    █",
    "       │    █",
    "       │    █",
    " events│    █",
    "       │    █",
    "       │    █",
    "     96┤▇▇▇▇▇▇▇▇▇",
    "    +4σ┤   ···",
    " excess│   ·▅·",
    "       │   ·█·",
    "       │   ·█·",
    "      0┤   ·█·",
    "       │",
    "       │",
    "       │",
    "       └┬──┗━┛───",
    "    GeV 740",
  ]
}

test "a huge spike runs off the scale, but doesn't lift the background" {
  lines = spike(50_000)
  expect lines[8] == "    +4σ┤   ·▲·"
  expect lines[13] == "       │"
}

test "a dip leaves a dash where the background is, and hangs below zero" {
  lines = spike(90)
  expect lines[1] == "    100┤████╌████"
  expect lines[13..15] == ["       │", "       │    ▆"]
}

test "the background that's drawn leaves out a claim, wherever the bracket is" {
  flat = Batch { counts: List.filled(channel_count, spectrum.Count(100)) }
  var spiked = copy flat
  spiked.counts[3000] = 50_000
  window = Window.around(Lens.new(), 72)
  bars = bars_in(window, spiked, Lens.new().bracket(), [Bracket { start: 3000, end: 3001 }])
  expect bars.all(bar => rounded(bar.expected) == 6400)
}
