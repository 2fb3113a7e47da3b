// Estimates the smooth background from the data outside the brackets, and measures a bump against
// it. It knows the form of the curve, but none of nature's numbers.
import ./spectrum { Batch, Bracket, Count, channel_count }

// The logarithm of the background is a parabola. These hold a number for each of its three terms.
type Vector = [F64; 3]
type Matrix = [Vector; 3]

pub type Background { coefficients: Vector, covariance: Matrix }

// The fit takes this many channels as one point. Then a point has so many collisions that their
// logarithm is close to normal, and the curve is still almost straight across it.
const block_size = 32

pub fn Background.fit(batch: Batch, left_out: [Bracket]) -> Background {
  fit_curve(blanked(batch, left_out))
}

// Returns the batch's counts, with none in place of each one that's in a bracket.
fn blanked(batch: Batch, brackets: [Bracket]) -> List<Count?> {
  claim result.size == channel_count
  claim every channel, count in result {
    count == if is_bracketed(channel, brackets) { none } else { some(batch.counts[channel]) }
  }

  List.filled_by(channel_count, channel => {
    if brackets.any(bracket => bracket.holds(channel)) { none } else { batch.counts[channel] }
  })
}

// Fits by least squares. The logarithm of a count has a variance of 1 / count, so the count is its
// weight.
fn fit_curve(counts: [Count?]) -> Background {
  var moments: Matrix = [[0.0; 3]; 3], targets: Vector = [0.0; 3]
  for first in 0..counts.size by block_size {
    var collisions = 0, channels = 0, channel_sum = 0
    for channel in first..first + block_size {
      count = counts[channel] else continue
      collisions += count
      channels += 1
      channel_sum += channel
    }

    if collisions == 0 { continue }
    weight = F64(collisions)
    height = (weight / F64(channels)).ln()
    terms = terms_at(F64(channel_sum) / F64(channels))
    for i in 0..3 {
      targets[i] += weight * terms[i] * height
      for j in 0..3 { moments[i][j] += weight * terms[i] * terms[j] }
    }
  }

  covariance = inverse(moments)
  Background { coefficients: times(covariance, targets), covariance }
}

fn terms_at(channel: F64) -> Vector {
  x = channel / F64(channel_count)
  [1.0, x, x * x]
}

// Returns the number of collisions to expect in the channels from `start` up to `end`.
pub fn Background.expected(self, start: Int, end: Int) -> F64 {
  var total = 0.0
  for channel in start..end { total += dot(@coefficients, terms_at(F64(channel))).exp() }
  total
}

// Returns the square of the estimate's relative error at this channel.
pub fn Background.relative_variance(self, channel: Int) -> F64 {
  terms = terms_at(F64(channel))
  dot(terms, times(@covariance, terms))
}

// A significance in tenths of a standard deviation, rounded down. The rules use the same number
// that the screen shows, so a bump that's shown as 3.0 sigma never counts as less.
pub type Tenths = Int

pub data Measurement { seen: Int, expected: F64, sigma: Tenths }

// Compares a bracket with a background that leaves out both it and the other brackets.
pub fn measure(batch: Batch, bracket: Bracket, others: [Bracket]) -> Measurement {
  claim result.seen == batch.counts[bracket.start..bracket.end].sum()

  background = Background.fit(batch, others + [bracket])
  seen = batch.count_in(bracket)
  expected = background.expected(bracket.start, bracket.end)

  // The estimate has an error of its own, which adds to the scatter of the count.
  scatter = (1.0 + expected * background.relative_variance(bracket.middle())).sqrt()
  tenths = (10.0 * significance(seen, expected) / scatter).floor()
  Measurement { seen, expected, sigma: tenths.to_int() else panic("a batch has a background") }
}

spec fn is_bracketed(channel: Int, brackets: [Bracket]) -> Bool {
  any bracket in brackets { bracket.start <= channel < bracket.end }
}

// Whatever is put inside the brackets, the fitted curve is the same.
pub proof fn fit_ignores_brackets(a: Batch, b: Batch, brackets: [Bracket]) {
  require every channel in 0..channel_count {
    is_bracketed(channel, brackets) or a.counts[channel] == b.counts[channel]
  }

  claim identical(Background.fit(a, brackets), Background.fit(b, brackets))
}

// So is the estimate that a bump is measured against, even if `others` doesn't list its bracket.
pub proof fn estimate_ignores_brackets(a: Batch, b: Batch, bracket: Bracket, others: [Bracket]) {
  require every channel in 0..channel_count {
    bracket.start <= channel < bracket.end
      or is_bracketed(channel, others)
      or a.counts[channel] == b.counts[channel]
  }

  claim if measure(a, bracket, others) returns first {
    if measure(b, bracket, others) returns second { identical(first.expected, second.expected) }
  }

  if others.size < Size.max_items() { fit_ignores_brackets(a, b, others + [bracket]) }
}

// The significance depends on the brackets only through the count in the one that's measured. That
// covers the estimate's error too.
pub proof fn sigma_ignores_other_brackets(a: Batch, b: Batch, bracket: Bracket, others: [Bracket]) {
  require every channel in 0..channel_count {
    bracket.start <= channel < bracket.end
      or is_bracketed(channel, others)
      or a.counts[channel] == b.counts[channel]
  }

  require a.counts[bracket.start..bracket.end].sum() == b.counts[bracket.start..bracket.end].sum()

  claim if measure(a, bracket, others) returns first {
    if measure(b, bracket, others) returns second { first.sigma == second.sigma }
  }

  if others.size < Size.max_items() { fit_ignores_brackets(a, b, others + [bracket]) }
}

// Returns how many standard deviations a count is above what was expected. This is the Poisson
// likelihood ratio, since excess / sqrt(expected) would flatter a bump of few collisions.
pub fn significance(seen: Int, expected: F64) -> F64 {
  excess = F64(seen) - expected
  surprise = if seen == 0 { 0.0 } else { F64(seen) * (excess / expected).log1p() }

  // Rounding can make the difference slightly negative when there's almost no excess.
  (2.0 * (surprise - excess).abs()).sqrt().copysign(excess)
}

fn dot(a: Vector, b: Vector) -> F64 { a[0] * b[0] + a[1] * b[1] + a[2] * b[2] }

fn cross(a: Vector, b: Vector) -> Vector {
  [a[1] * b[2] - a[2] * b[1], a[2] * b[0] - a[0] * b[2], a[0] * b[1] - a[1] * b[0]]
}

fn times(matrix: Matrix, vector: Vector) -> Vector {
  [dot(matrix[0], vector), dot(matrix[1], vector), dot(matrix[2], vector)]
}

// The matrix has to be symmetric.
fn inverse(matrix: Matrix) -> Matrix {
  var rows = [cross(matrix[1], matrix[2]), cross(matrix[2], matrix[0]), cross(matrix[0], matrix[1])]
  determinant = dot(matrix[0], rows[0])
  for edit row in rows {
    for edit entry in row { entry /= determinant }
  }

  rows
}
