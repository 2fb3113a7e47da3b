// Deals a batch's collisions out among the channels.
import random { Rng }
import ./spectrum { Batch, Count, batch_size, channel_count }

// Returns a batch in which each collision chose its channel independently, with these positive
// weights. It draws one number for each channel rather than one for each collision, which has the
// same distribution and is quick enough to make a thousand batches while the player waits.
pub fn deal(weights: [F64], edit rng: Rng) -> Batch {
  require weights.size == channel_count

  claim result.counts.sum() == batch_size

  var counts = List<Count>(), left: Count = batch_size, weight_left = weights.sum()
  for weight in weights[..channel_count - 1] {
    invariant counts.sum() + left == batch_size

    count = binomial(left, weight / weight_left, edit rng)
    counts.push(count)
    left -= count
    weight_left -= weight
  }

  counts.push(left)
  Batch { counts }
}

// Returns the number of successes in `trials` tries, for a chance strictly between 0 and 1. It
// walks outward from the likeliest number until the probabilities add up to a uniform draw.
fn binomial(trials: Count, chance: F64, edit rng: Rng) -> Count {
  claim result <= trials

  likeliest = (F64(trials + 1) * chance).to_int(0, trials) else panic("a chance is below 1")
  odds = chance / (1.0 - chance)
  peak = binomial_probability(trials, likeliest, chance)
  var low = likeliest, high = likeliest, at_low = peak, at_high = peak
  var left = rng.float() - peak
  while left >= 0.0 and (low > 0 or high < trials) {
    if high < trials {
      at_high *= odds * F64(trials - high) / F64(high + 1)
      high += 1
      left -= at_high
      if left < 0.0 { return high }
    }

    if low > 0 {
      at_low *= F64(low) / (odds * F64(trials - low + 1))
      low -= 1
      left -= at_low
      if left < 0.0 { return low }
    }
  }

  // Rounding can leave the probabilities about a billionth short of 1. That share goes here too.
  likeliest
}

fn binomial_probability(trials: Int, successes: Int, chance: F64) -> F64 {
  failures = trials - successes
  ways = ln_factorial(trials) - ln_factorial(successes) - ln_factorial(failures)
  (ways + F64(successes) * chance.ln() + F64(failures) * (-chance).log1p()).exp()
}

fn ln_factorial(n: Int) -> F64 { F64(n + 1).ln_gamma() }
