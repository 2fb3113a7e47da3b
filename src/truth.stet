// What the player's claims really held, for the debriefing. It has no part in a score.
import ./hunt { Hunt }
import ./nature { Particle }
import ./spectrum { Bracket }

// What was in one bracket.
pub type Truth = particle | edge | chance

// What became of one particle. `index` is the position of the stake that holds its mass.
pub type Fate = claimed(index: Size) | edge_caught | missed

// A bracket that misses a particle's mass has caught its edge if it holds this much of it.
const edge_share = 1.0 / 20.0

fn holds_edge(bracket: Bracket, particle: Particle) -> Bool {
  particle.share_in(bracket) >= edge_share
}

pub fn truth_of(bracket: Bracket, particles: [Particle]) -> Truth {
  claim (result == :particle)
    == any particle in particles { bracket.start <= particle.center < bracket.end }

  if particles.any(particle => bracket.holds(particle.center)) { return :particle }
  if particles.any(particle => holds_edge(bracket, particle)) { :edge } else { :chance }
}

pub fn fate_of(particle: Particle, hunt: Hunt) -> Fate {
  // A particle names a claim exactly when that claim holds its mass.
  claim if result is :claimed(index) { index < hunt.stakes.size }
  claim every index, stake in hunt.stakes {
    (result == :claimed(index)) == (stake.bracket.start <= particle.center < stake.bracket.end)
  }

  holder = hunt.stakes.find_where(stake => stake.bracket.holds(particle.center))
  if holder is some(index) { return :claimed(index) }
  if hunt.stakes.any(stake => holds_edge(stake.bracket, particle)) { :edge_caught } else { :missed }
}
