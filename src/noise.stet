// Reruns the search on batches with no particles, to see how good a bump chance alone can make.
import random { Rng }
import ./background { Background, Tenths }
import ./nature { Nature }
import ./spectrum { Batch, Bracket, channel_count, widest_bracket }

pub const trial_count = 1000

// `best_bumps` has the significance of the best bump in each batch of noise so far.
pub type Trials { pub readonly quiet: Nature, rng: Rng, pub readonly best_bumps: List<Tenths> = [] }
  // The noise has no particles in it.
  claim @quiet.particles.is_empty()
  claim every method { identical(@quiet, old @quiet) }

pub fn Trials.new(nature: Nature, seed: u32) -> Trials {
  claim identical(result.quiet.background, nature.background) and result.best_bumps.is_empty()

  // The hunt's own batches come from stream 0.
  Trials { quiet: Nature { ..nature, particles: [] }, rng: random.stream(seed, 1) }
}

pub fn Trials.is_finished(self) -> Bool { @best_bumps.size >= trial_count }

pub fn Trials.run_one(edit self) {
  // Each trial adds one bump, from a batch of noise, and measures it as the player's are measured.
  claim any Nature.collide(source, _) returned drawn {
    identical(source, @quiet) and any background.measure(measured, _, _) returned bump {
      measured == drawn and @best_bumps == old @best_bumps + [bump.sigma]
    }
  }

  batch = @quiet.collide(edit @rng)
  @best_bumps.push(background.measure(batch, best_bracket(batch), []).sigma)
}

// Returns the number of batches whose best bump was at least this good.
pub fn Trials.count_reaching(self, sigma: Tenths) -> Int {
  @best_bumps.count(best => best >= sigma)
}

// Tries every bracket that the player could draw, and returns the most significant.
//
// Fitting the background again for each of the half million would take too long, so they're ranked
// by an approximation to `background.measure`, from one fit of the whole batch.
pub fn best_bracket(batch: Batch) -> Bracket {
  curve = Background.fit(batch, [])
  expected = List.filled_by(channel_count, channel => curve.expected(channel, channel + 1))
  errors = List.filled_by(channel_count, channel => curve.relative_variance(channel))
  var best = Bracket { start: 0, end: 1 }, best_score = 0.0
  for start in 0..channel_count {
    var excess = 0.0, under = 0.0
    for last in start..min(start + widest_bracket, channel_count) {
      under += expected[last]
      excess += F64(batch.counts[last]) - expected[last]

      // This fit bends toward the bump, which shrinks the variance of what's left by the estimate's
      // own. The last term stands in for the skew of a small Poisson count.
      variance = under * (1.0 - under * errors[(start + last) / 2]) + excess / 3.0
      if excess * excess > best_score * variance and excess > 0.0 {
        best = Bracket { start, end: last + 1 }
        best_score = excess * excess / variance
      }
    }
  }

  best
}
