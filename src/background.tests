import random
import ./nature { Nature }
import ./spectrum { flat_batch }

fn bracket_at(start: Int, size: Int) -> Bracket { Bracket { start, end: start + size } }

// Returns a background with no particles, and a batch of it.
fn noise(seed: Int) -> (Nature, Batch) {
  var rng = random.new(seed)
  quiet = Nature { ..Nature.invent(edit rng), particles: [] }
  batch = quiet.collide(edit rng)
  (quiet, batch)
}

test "significance agrees with values worked out by hand" {
  expect significance(100, 100.0) == 0.0
  expect significance(130, 100.0).to_fixed(3) == "2.866"
  expect significance(70, 100.0).to_fixed(3) == "-3.173"
  expect significance(0, 8.0) == -4.0
}

test "a bump on a flat background is measured against that background" {
  var batch = flat_batch(100)
  batch.counts[2000] = 130
  measured = measure(batch, bracket_at(2000, 1), [])
  expect measured.seen == 130 and measured.expected.to_fixed(6) == "100.000000"
  expect measured.sigma == 28
}

// A separate program worked these out, by Gaussian elimination and with the masses scaled another
// way. The large bumps show a slip in the estimate's own error, which small ones round away.
test "measurements on a falling curve agree with a separate calculation" {
  (start, size, extra, expected, sigma) = each(
    (0, 128, 200, "121466.27", 663),
    (0, 128, -200, "121466.27", -565),
    (1500, 17, 30, "9775.45", 46),
    (2990, 10, 5, "3992.41", 13),
    (3968, 128, 150, "43801.93", 719),
    (4095, 1, -300, "337.95", -219),
  )
  counts = List.filled_by(channel_count, channel => {
    bump = if start <= channel < start + size { extra } else { 0 }
    Count(2_000_000 / (channel + 2000) + channel % 7 + bump)
  })

  measured = measure(Batch { counts }, bracket_at(start, size), [bracket_at(3000, 50)])
  expect measured.expected.to_fixed(2) == expected and measured.sigma == sigma
}

test "the estimate is within half a percent of the true background" {
  (quiet, batch) = noise(each(1, 2, 3))
  start = each(0, 1000, 2500)
  truth = quiet.background[start..start + 128].sum()
  expect (measure(batch, bracket_at(start, 128), []).expected / truth - 1.0).abs() < 0.005
}

test "nothing inside any bracket changes the estimate" (start: u16, size: u8, filling: Count) {
  (_, batch) = noise(1)
  bracket = bracket_at(start % 3969, 1 + size % 128)
  other = bracket_at(700, 45)
  var changed = copy batch
  for channel in bracket.start..bracket.end { changed.counts[channel] = filling }
  for channel in other.start..other.end { changed.counts[channel] = filling }
  expect measure(changed, bracket, [other]).expected == measure(batch, bracket, [other]).expected
}

test "the channels on each side of a bracket do count" {
  var batch = flat_batch(100)
  batch.counts[each(1999, 2010)] = 500
  expect measure(batch, bracket_at(2000, 10), []).expected > 1000.1
}

// The widest bracket at the low end is where the estimate's own error matters most.
test "in pure noise, a bracket chosen beforehand scatters by one sigma around zero" {
  set_time_limit(120s)
  brackets = [bracket_at(0, 128), bracket_at(1500, 20), bracket_at(3968, 128), bracket_at(4095, 1)]
  batches = List.filled_by(400, seed => noise(seed).1)
  for bracket in brackets {
    // Adding half a tenth undoes the rounding down.
    sigmas = batches.map(batch => (F64(measure(batch, bracket, []).sigma) + 0.5) / 10.0)
    expect (sigmas.sum() / 400.0).abs() < 0.15
    expect 0.9 < (sigmas.sum(sigma => sigma * sigma) / 400.0).sqrt() < 1.1
  }
}
