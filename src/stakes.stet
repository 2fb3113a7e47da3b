// What a claim costs, and what it earns. `claim` is a keyword, so the code calls one a stake.
import ./background { Tenths }
import ./spectrum { Bracket }

pub type Credibility = Int where it >= 0

pub const starting_credibility = 10

// A hunt takes this many claims, however much credibility there is to stake.
pub const most_stakes = 5

// The GeV that must lie between two claims. No particle's peak is this wide.
pub const least_gap = 32

// A louder announcement risks more for each point that it can win. So the seminar is the best bet
// on a bump that's less likely than not to be confirmed, and the press conference on one that has
// better than two chances in three.
pub table Venue    | title: Str         | cost: Int | prize: Int {
  seminar          | "seminar"          | 2         | 4
  paper            | "paper"            | 4         | 6
  press_conference | "press conference" | 6         | 7
}

pub data Stake { bracket: Bracket, venue: Venue }

pub type Verdict = confirmed | inconclusive | refuted

// Noise reaches these in a range that was chosen beforehand about once in 700 and once in 40 tries.
pub const confirming_sigma: Tenths = 30
pub const inconclusive_sigma: Tenths = 20

pub fn verdict_for(sigma: Tenths) -> Verdict {
  claim (result == :confirmed) == (sigma >= 30) and (result == :refuted) == (sigma < 20)

  if sigma >= confirming_sigma { return :confirmed }
  if sigma >= inconclusive_sigma { :inconclusive } else { :refuted }
}

// Returns the change in the player's credibility.
pub fn Venue.gain(self, verdict: Verdict) -> Int {
  match verdict {
    :confirmed => @prize
    :inconclusive => 0
    :refuted => -@cost
  }
}
