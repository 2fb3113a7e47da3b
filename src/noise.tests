import ./nature { Particle, nature_of }
import ./spectrum { flat_batch }

fn trials_of(truth: Nature, count: Int) -> Trials {
  var trials = Trials.new(truth, 1)
  for _ in 0..count { trials.run_one() }
  trials
}

test "the scan finds a bump's exact edges, at any width and at either end" {
  (start, end) = each((0, 1), (0, 128), (1234, 1251), (3968, 4096), (4095, 4096))
  var batch = flat_batch(200)
  for channel in start..end { batch.counts[channel] = 260 }
  expect best_bracket(batch) == Bracket { start, end }
}

// The plain version measures each bracket as the player's are. It skips only those that are less
// than two sigma above the true background, which the scan isn't told.
fn plain_best_sigma(batch: Batch, truth: [F64]) -> Tenths {
  var best = 0
  for start in 0..4096 {
    var seen = 0.0, expected = 0.0
    for end in start + 1..=min(start + 128, 4096) {
      seen += F64(batch.counts[end - 1])
      expected += truth[end - 1]
      if seen - expected < 2.0 * expected.sqrt() { continue }
      best = max(best, background.measure(batch, Bracket { start, end }, []).sigma)
    }
  }

  best
}

test "the scan's bump is as good as the best that measuring each bracket finds" {
  set_time_limit(120s)
  var rng = random.new(each(0..8))
  quiet = Nature { ..Nature.invent(edit rng), particles: [] }
  batch = quiet.collide(edit rng)
  found = background.measure(batch, best_bracket(batch), []).sigma
  expect found == plain_best_sigma(batch, quiet.background)
}

test "a hunt's particles don't get into its noise" {
  giant = Particle { center: 2000, spread: 5.0, collisions: 9000.0 }
  with_giant = trials_of(Nature { ..nature_of(1), particles: [giant] }, 5)
  expect with_giant.best_bumps == trials_of(Nature { ..nature_of(1), particles: [] }, 5).best_bumps
}

// A separate simulation, of the same brackets over 4,096 normal numbers, reached three sigma in all
// of 4,000 runs, four in 52% and five in 0.9%.
test "noise nearly always reaches three sigma somewhere, and hardly ever five" {
  set_time_limit(120s)
  trials = trials_of(nature_of(1), 200)
  expect trials.count_reaching(30) >= 190 and trials.count_reaching(50) <= 3
  expect 84 <= trials.count_reaching(40) <= 126
}

test "a tie counts as being as good" {
  trials = Trials { ..Trials.new(nature_of(1), 1), best_bumps: [34, 35, 36] }
  expect trials.count_reaching(35) == 2
}
