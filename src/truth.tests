import ./stakes { Stake }

fn particle_at(center: Int, spread: F64) -> Particle {
  Particle { center, spread, collisions: 500.0 }
}

// A twentieth of a bell curve lies more than 1.645 standard deviations above its center, and this
// bracket starts 16.5 channels above it.
test "an edge is a twentieth of a particle" {
  bracket = Bracket { start: 1017, end: 1117 }
  expect truth_of(bracket, [particle_at(1000, 10.05)]) == :edge    // 5.02%
  expect truth_of(bracket, [particle_at(1000, 10.02)]) == :chance  // 4.97%
}

test "a bracket that holds a particle's mass needn't hold a twentieth of it" {
  expect truth_of(Bracket { start: 1000, end: 1001 }, [particle_at(1000, 10.0)]) == :particle
}

// Each of these brackets holds about 4% of a particle.
test "shares of two particles, or in two claims, don't add up to an edge" {
  particle = particle_at(1000, 10.0)
  (below, above) = (Bracket { start: 900, end: 983 }, Bracket { start: 1018, end: 1100 })
  expect truth_of(above, [particle, particle_at(1117, 10.0)]) == :chance

  var hunt = Hunt.new(1)
  for bracket in [below, above] { hunt.stake(Stake { bracket, venue: :seminar }) }
  expect fate_of(particle, hunt) == :missed
}

test "a mass counts before an edge, whichever comes first" {
  wide = particle_at(1000, 40.0)
  (beside, over) = (Bracket { start: 900, end: 960 }, Bracket { start: 995, end: 1005 })
  expect truth_of(beside, [wide]) == :edge
  expect truth_of(beside, [wide, particle_at(930, 3.0)]) == :particle

  var hunt = Hunt.new(1)
  for bracket in [beside, over] { hunt.stake(Stake { bracket, venue: :seminar }) }
  expect fate_of(wide, hunt) == :claimed(1)
}
