// The truth that the player is looking for: a smooth background, and any particles on top of it.
import math { tau }
import random { Rng }
import ./dice
import ./spectrum { Batch, Bracket, Channel, batch_size, channel_count }

// A particle's collisions form a bell curve with this center and standard deviation. `collisions`
// is the number that it adds to an average batch.
pub data Particle { center: Channel, spread: F64, collisions: F64 }

// `background` is the number of ordinary collisions to expect in each channel.
pub data Nature { background: List<F64>, particles: List<Particle> }
  where background.size == channel_count

// A real peak has about this significance in one batch. The best bump that noise makes is usually
// near 4 sigma, so the player can't be sure of either.
const weakest_sigma = 3.8
const strongest_sigma = 5.4

// One of these is drawn, so one hunt in eight has nothing to find.
const particle_counts = [0, 1, 1, 1, 2, 2, 2, 3]

// Each particle has a region to itself, so that no two peaks merge.
const region_count = 8
const region_size = channel_count / region_count
const region_margin = 80

// A bell curve stands out best in a range of 1.4 standard deviations on each side of its center,
// which holds this share of it.
const peak_reach = 1.4
const peak_share = 0.838

pub fn Nature.invent(edit rng: Rng) -> Nature {
  background = falling_background(edit rng)
  count = particle_counts[rng.below(particle_counts.size)]
  regions = rng.sample(List.filled_by(region_count, region => region), count).sorted()
  particles = regions.map(region => invent_particle(region, background, edit rng))
  Nature { background, particles }
}

// The logarithm of the background is a parabola, which falls about thirtyfold from end to end.
fn falling_background(edit rng: Rng) -> List<F64> {
  slope = between(3.6, 4.6, edit rng)
  curvature = between(0.4, 1.0, edit rng)
  shape = List.filled_by(channel_count, channel => {
    x = F64(channel) / F64(channel_count)
    (x * (curvature * x - slope)).exp()
  })

  scale = F64(batch_size) / shape.sum()
  shape.map(height => height * scale)
}

fn invent_particle(region: Int, background: [F64], edit rng: Rng) -> Particle {
  center = region * region_size + rng.between(region_margin, region_size - region_margin)
  spread = between(2.5, 10.0, edit rng)
  noise = (background[center] * 2.0 * peak_reach * spread).sqrt()
  sigma = between(weakest_sigma, strongest_sigma, edit rng)
  Particle { center, spread, collisions: sigma * noise / peak_share }
}

fn between(low: F64, high: F64, edit rng: Rng) -> F64 { low + (high - low) * rng.float() }

// Returns the range in which this particle stands out best.
pub fn Particle.peak(self) -> Bracket {
  reach = (peak_reach * @spread).round().to_int() else panic("a spread is finite")
  Bracket { start: @center - reach, end: @center + reach + 1 }
}

fn Particle.collisions_in(self, channel: Int) -> F64 {
  distance = F64(channel - @center) / @spread
  @collisions * (-0.5 * distance * distance).exp() / (@spread * tau.sqrt())
}

// Returns the fraction of this particle's collisions that fall in the bracket, in an average batch.
pub fn Particle.share_in(self, bracket: Bracket) -> F64 {
  List.filled_by(bracket.size(), at => @collisions_in(bracket.start + at)).sum() / @collisions
}

// Runs the collider for one batch.
pub fn Nature.collide(self, edit rng: Rng) -> Batch {
  claim result.counts.sum() == batch_size

  weights = List.filled_by(channel_count, channel => {
    @background[channel] + @particles.sum(particle => particle.collisions_in(channel))
  })

  dice.deal(weights, edit rng)
}
