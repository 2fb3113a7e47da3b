import ./nature { Particle }
import ./spectrum { flat_batch }
import ./stakes { stake_on }

// Returns this hunt with all that's hidden replaced. That includes its number, from which the rest
// could be worked out.
pub fn with_secrets(hunt: Hunt, seed: Seed, truth: Nature) -> Hunt {
  var rng = random.new(seed)
  Hunt { ..hunt, seed, sealed: truth.collide(edit rng), nature: truth }
}

// Returns a hunt with these particles in place of its own.
pub fn with_particles(hunt: Hunt, particles: List<Particle>) -> Hunt {
  var rng = random.new(hunt.seed)
  truth = Nature { ..hunt.nature, particles }
  Hunt { ..hunt, open: truth.collide(edit rng), sealed: truth.collide(edit rng), nature: truth }
}

// Returns the sealed batch and the truth, without relying on `results`.
pub fn secrets_of(hunt: Hunt) -> (Batch, Nature) { (hunt.sealed, hunt.nature) }

// Moving any one collision changes this.
fn fingerprint(batch: Batch) -> Int {
  List.filled_by(4096, channel => channel * channel * batch.counts[channel]).sum()
}

// Returns a batch of 244 collisions in each channel, with the other 576 at these masses.
fn batch_with(bumps: [(Int, Int)]) -> Batch {
  var batch = flat_batch(244)
  for (mass, extra) in bumps { batch.counts[mass - 200] += extra }
  batch
}

// Returns the bumps of 3 sigma or more that a patient player would find, best first.
fn tempting_bumps(hunt: Hunt) -> List<Bracket> {
  curve = background.Background.fit(hunt.open, [])
  var candidates = List<(F64, Bracket)>()
  for size in [4, 8, 12, 16, 24, 32] {
    for start in 0..=4096 - size by 2 {
      bracket = Bracket { start, end: start + size }
      expected = curve.expected(bracket.start, bracket.end)
      sigma = background.significance(hunt.open.count_in(bracket), expected)
      if sigma >= 3.0 { candidates.push((sigma, bracket)) }
    }
  }

  var bumps = List<Bracket>()
  for (_, bracket) in candidates.sorted_by(((sigma, _)) => -sigma) {
    if not bumps.any(bump => bump.overlaps(bracket)) { bumps.push(bracket) }
  }

  bumps
}

test "a hunt's number fixes both of its batches" (seed: Seed) {
  first = Hunt.new(seed)
  second = Hunt.new(seed)
  expect first.open == second.open and first.sealed == second.sealed
}

test "a hunt has the same data in every version of the game" {
  for (seed, open, sealed, masses) in [
    (0, 1932945362955, 1928451998686, ""),
    (4, 2246544276504, 2248789903043, "3943"),
    (7, 1725210180542, 1719385610370, "588 4006"),
    (183, 1983360941537, 1989770354705, "1126 2984 3889"),
    (4_294_967_295, 1972302588371, 1961812524964, "442 4199"),
  ] {
    hunt = Hunt.new(Seed(seed))
    expect fingerprint(hunt.open) == open and fingerprint(hunt.sealed) == sealed
    expect hunt.nature.particles.map(particle => "{200 + particle.center}").join(" ") == masses
  }
}

test "the sealed batch's noise has nothing to do with the open batch's" {
  hunt = Hunt.new(each(1, 2, 3))
  products = List.filled_by(4096, channel => {
    expected = hunt.nature.background[channel]
    (F64(hunt.open.counts[channel]) - expected) * (F64(hunt.sealed.counts[channel]) - expected)
      / expected
  })

  // This correlation has a standard deviation of 0.016, and would be 1 for two copies of a batch.
  expect (products.sum() / 4096.0).abs() < 0.07
}

test "claims can be 32 GeV apart but no nearer, and can spend all ten points but no more" {
  var hunt = Hunt.new(1)
  hunt.stake(stake_on(300, 320, :press_conference))
  expect hunt.stake(stake_on(319, 330, :seminar)) fails :overlaps(0)
  expect hunt.stake(stake_on(320, 330, :seminar)) fails :too_near(0)
  expect hunt.stake(stake_on(351, 362, :seminar)) fails :too_near(0)
  expect hunt.stake(stake_on(352, 362, :press_conference)) fails :too_costly
  hunt.stake(stake_on(352, 362, :paper))
  expect hunt.unspent() == 0
  hunt.withdraw(0)
  expect hunt.unspent() == 6 and hunt.stakes == [stake_on(352, 362, :paper)]
}

test "a claim that's too near two others is refused for the earlier, even if that's further off" {
  var hunt = Hunt.new(1)
  for low in [1200, 350, 300] { hunt.stake(stake_on(low, low + 10, :seminar)) }
  expect hunt.stake(stake_on(310, 320, :seminar)) fails :too_near(1)
}

test "all of any credibility can be staked, but no more" {
  var hunt = Hunt.new(1, 2)
  expect hunt.stake(stake_on(300, 320, :paper)) fails :too_costly
  hunt.stake(stake_on(300, 320, :seminar))
  expect hunt.unspent() == 0
}

test "a sixth claim is refused, and for being the sixth only if nothing else is wrong with it" {
  var hunt = Hunt.new(1, 13)
  for low in 300..=700 by 100 { hunt.stake(stake_on(low, low + 10, :seminar)) }
  expect hunt.stake(stake_on(405, 415, :seminar)) fails :overlaps(1)
  expect hunt.stake(stake_on(415, 425, :seminar)) fails :too_near(1)
  expect hunt.stake(stake_on(800, 810, :paper)) fails :too_costly
  expect hunt.stake(stake_on(800, 810, :seminar)) fails :too_many
  hunt.withdraw(0)
  hunt.stake(stake_on(800, 810, :paper))
}

// A peak is widest when its spread is 10, so two claims on its very ends are the hardest to refuse.
test "no particle's peak can be shared between two claims" (seed: Seed, places: (u8, u8)) {
  fresh = Hunt.new(seed)
  widest = Particle { center: 2000, spread: 10.0, collisions: 500.0 }
  for particle in fresh.nature.particles + [widest] {
    peak = particle.peak()
    low = 200 + peak.start
    drawn = (low + places.0 % peak.size(), low + places.1 % peak.size())
    for (first, second) in [drawn, (low, low + peak.size() - 1)] {
      var hunt = copy fresh
      hunt.stake(stake_on(first, first + 1, :seminar))
      hunt.stake(stake_on(second, second + 1, :seminar)) catch _ {}
      expect hunt.stakes.size == 1
    }
  }
}

test "there are no results before unsealing, and no changes after it" {
  var hunt = Hunt.new(1)
  hunt.stake(stake_on(300, 320, :seminar))
  expect hunt.results() is none
  hunt.unseal()
  expect hunt.results() is some(results) and results.sealed == Hunt.new(1).sealed
  expect hunt.stake(stake_on(400, 420, :seminar)) fails :locked
  expect hunt.withdraw(0) fails :locked
}

test "only the sealed collisions inside a bracket decide its verdict" {
  var hunt = Hunt {
    ..Hunt.new(1),
    open: batch_with([(1205, 576)]),
    sealed: batch_with([(1199, 128), (1210, 128), (2200, 200), (3209, 120)]),
  }

  hunt.stake(stake_on(1200, 1210, :paper))
  hunt.stake(stake_on(2200, 2210, :paper))
  hunt.stake(stake_on(3200, 3210, :seminar))
  hunt.unseal()
  results = hunt.results() else panic("it's unsealed")
  expect results.outcomes.map(outcome => outcome.measured.seen) == [2440, 2640, 2560]
  expect results.outcomes.map(outcome => outcome.verdict) == [:refuted, :confirmed, :inconclusive]
  expect results.credibility() == 10 - 4 + 6
}

test "most tempting bumps are chance, and the sealed batch tells them from particles" {
  set_time_limit(120s)
  var real = List<Tenths>(), chance = List<Tenths>()
  for seed in 0..200 {
    hunt = Hunt.new(Seed(seed))
    for bump in tempting_bumps(hunt) {
      sigma = background.measure(hunt.sealed, bump, []).sigma
      is_real = hunt.nature.particles.any(particle => particle.peak().overlaps(bump))
      if is_real { real.push(sigma) } else { chance.push(sigma) }
    }
  }

  expect real.size > 200 and chance.size > 2 * real.size
  expect real.count(sigma => sigma >= 30) > real.size * 3 / 4
  expect chance.count(sigma => sigma >= 30) < chance.size / 100
}
