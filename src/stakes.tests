import ./spectrum { bracket_on }

// Returns a claim on these masses, in GeV.
pub fn stake_on(low: Int, high: Int, venue: Venue) -> Stake {
  Stake { bracket: bracket_on(low, high), venue }
}

test verdict_for {
  -40 => :refuted
  19  => :refuted
  20  => :inconclusive
  29  => :inconclusive
  30  => :confirmed
}

test "the stakes and the prizes are those in README.md" {
  expect Venue.all.map(venue => Verdict.all.map(verdict => venue.gain(verdict)))
    == [[4, 0, -2], [6, 0, -4], [7, 0, -6]]
}

test "each venue is the best bet at some odds" {
  for (percent, best) in [(40, Venue.seminar), (60, :paper), (80, :press_conference)] {
    expect Venue.all.max_by(venue => {
      percent * venue.gain(:confirmed) + (100 - percent) * venue.gain(:refuted)
    }) == best
  }
}
