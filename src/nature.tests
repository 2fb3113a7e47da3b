fn nature_of(seed: Int) -> Nature {
  var rng = random.new(seed)
  Nature.invent(edit rng)
}

test "some hunts have no particle, and none has more than three" {
  counts = Set.of(List.filled_by(60, seed => nature_of(seed).particles.size))
  expect counts == Set.of([0, 1, 2, 3])
}

test "particles are in order of mass, and well apart" (seed: u32) {
  particles = nature_of(seed).particles
  for i in 1..particles.size { expect particles[i].center - particles[i - 1].center >= 160 }
}

test "a particle adds its collisions around its own mass" {
  var rng = random.new(1)
  particle = Particle { center: 3000, spread: 4.0, collisions: 5000.0 }
  nature = Nature { ..nature_of(1), particles: [particle] }
  batch = nature.collide(edit rng)
  excess = F64(batch.counts[2984..3017].sum()) - nature.background[2984..3017].sum()
  expect 4700.0 < excess < 5300.0
  expect batch.counts.sum() == 1_000_000
}
