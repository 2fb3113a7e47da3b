test "four fair coins land as they should" {
  var rng = random.new(1), tally = [0; 5]
  for _ in 0..16_000 { tally[binomial(4, 0.5, edit rng)] += 1 }
  for heads, expected in [1000, 4000, 6000, 4000, 1000] {
    expect (tally[heads] - expected).abs() < 4 * expected.isqrt()
  }
}

test "no tries give no successes" {
  var rng = random.new(1)
  expect binomial(0, 0.3, edit rng) == 0
}

test "each channel scatters around its share as independent collisions would" {
  var rng = random.new(each(1, 2, 3))
  weights = List.filled_by(channel_count, channel => F64(300 + channel))
  batch = deal(weights, edit rng)
  expect batch.counts.sum() == 1_000_000

  total = weights.sum()
  pulls = List.filled_by(channel_count, channel => {
    expected = 1e6 * weights[channel] / total
    (F64(batch.counts[channel]) - expected) / expected.sqrt()
  })

  // Over 4,096 channels, the mean square has a standard deviation of 0.022.
  expect (pulls.sum(pull => pull * pull) / 4096.0 - 1.0).abs() < 0.08
  expect pulls.all(pull => pull.abs() < 5.0)
}
