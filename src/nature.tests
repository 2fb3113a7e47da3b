pub fn nature_of(seed: Int) -> Nature {
  var rng = random.new(seed)
  Nature.invent(edit rng)
}

test "some hunts have no particle, and none has more than three" {
  counts = Set.of(List.filled_by(60, seed => nature_of(seed).particles.size))
  expect counts == Set.of([0, 1, 2, 3])
}

// Of 800 hunts, the number with each count has a standard deviation of 9 to 14.
test "one hunt in eight has no particle, and as many have three" {
  sizes = List.filled_by(800, seed => nature_of(seed).particles.size)
  for size, expected in [100, 300, 300, 100] {
    expect (sizes.count(each => each == size) - expected).abs() < 40
  }
}

// Rounding a peak to whole channels moves its significance by up to a percent.
test "a particle's peak averages 3.8 to 5.4 sigma" {
  var sigmas = List<F64>()
  for seed in 0..200 {
    truth = nature_of(seed)
    for particle in truth.particles {
      peak = particle.peak()
      excess = List.filled_by(peak.size(), at => particle.collisions_in(peak.start + at)).sum()
      sigmas.push(excess / truth.background[peak.start..peak.end].sum().sqrt())
    }
  }

  expect sigmas.all(sigma => 3.75 < sigma < 5.45)
  expect sigmas.any(sigma => sigma < 3.9) and sigmas.any(sigma => sigma > 5.3)
}

test "particles are in order of mass, and well apart" (seed: u32) {
  particles = nature_of(seed).particles
  for i in 1..particles.size { expect particles[i].center - particles[i - 1].center >= 160 }
}

test "a particle adds its collisions around its own mass" {
  var rng = random.new(1)
  particle = Particle { center: 3000, spread: 4.0, collisions: 5000.0 }
  nature = Nature { ..nature_of(1), particles: [particle] }
  batch = nature.collide(edit rng)
  excess = F64(batch.counts[2984..3017].sum()) - nature.background[2984..3017].sum()
  expect 4700.0 < excess < 5300.0
  expect batch.counts.sum() == 1_000_000
}
