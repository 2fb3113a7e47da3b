// A career's rules: five hunts in a row, each of which starts with what the last one left. This
// module knows nothing about the screen or the disk.
import ./hunt { Hunt, Outcome, Seed }
import ./nature { Particle }
import ./stakes { Credibility, Stake }

pub const hunt_count = 5

// A hunt that leaves less than this ends the career.
pub const least_credibility = 2

// A finished hunt's line in the record. `found` is out of `particles`.
pub data Entry {
  seed: Seed,
  stakes: List<Stake>,
  confirmed: Int,
  found: Int,
  particles: Int,
  before: Credibility,
  after: Credibility,
}

fn entry_for(hunt: Hunt) -> Entry {
  results = hunt.results() else panic("the hunt has been unsealed")
  Entry {
    seed: hunt.seed,
    stakes: copy hunt.stakes,
    confirmed: results.outcomes.count(outcome => outcome.verdict == :confirmed),
    found: results.nature.particles.count(particle => is_found(particle, results.outcomes)),
    particles: results.nature.particles.size,
    before: hunt.credibility,
    after: results.credibility(),
  }
}

fn is_found(particle: Particle, outcomes: [Outcome]) -> Bool {
  outcomes.any(outcome => {
    outcome.verdict == :confirmed and outcome.stake.bracket.holds(particle.center)
  })
}

// The hunts before the current one, which the methods are given as `current`. That one only joins
// them when the next begins.
pub type Career { pub readonly first_hunt: Seed, pub readonly earlier: List<Entry> = [] }
  claim @earlier.size < 5

pub fn Career.new(first_hunt: Seed) -> Career { Career { first_hunt } }

// The first hunt starts with 10, and each other has the next number and what the last one left.
pub spec fn Career.is_at(self, current: Hunt) -> Bool {
  last = @earlier.last() else return current.seed == @first_hunt and current.credibility == 10
  current.seed == last.seed +% 1 and current.credibility == last.after
}

// Returns the current hunt's place in the career, from 1.
pub fn Career.place(self) -> Int { @earlier.size + 1 }

// Returns an entry for each hunt that has been unsealed.
pub fn Career.record(self, current: Hunt) -> List<Entry> {
  // The earlier hunts' entries don't depend on the current one, which is left out while it's
  // sealed.
  claim result.size == @earlier.size + if current.is_unsealed { 1 } else { 0 }
  claim every i, entry in @earlier { result[i] == entry }

  if current.is_unsealed { @earlier + [entry_for(current)] } else { @earlier }
}

pub fn Career.can_go_on(self, current: Hunt) -> Bool {
  claim result
    == (@earlier.size < 4 and current.results() is some(final) and final.credibility() >= 2)

  results = current.results() else return false
  @place() < hunt_count and results.credibility() >= least_credibility
}

// Puts the current hunt in the record, and returns the next.
pub fn Career.go_on(edit self, current: Hunt) -> Hunt {
  proved require @can_go_on(current)

  claim @is_at(result) and result.stakes.is_empty() and not result.is_unsealed
  claim current.results() is some(final) and result.credibility == final.credibility()

  // The hunt counts once, with the claims that were locked.
  claim @first_hunt == old @first_hunt
  claim @earlier.last() is some(last)
    and @earlier == old @earlier + [last]
    and (last.seed, last.before) == (current.seed, current.credibility)
    and last.stakes == current.stakes

  // Its entry stays just as the record showed it.
  claim @earlier == (old self).record(current)

  entry = entry_for(current)
  @earlier.push(entry)
  Hunt.new(current.seed +% 1, entry.after)
}

// Each ending takes from its `least` credibility up to just under the next one's.
pub table Ending | least: Credibility | text: Str {
  finance        | 0                  | "You leave physics for finance."
  not_renewed    | 2                  | "Your contract is not renewed."
  tenure         | 11                 | "You get tenure."
  chair          | 30                 | "You are offered a chair."
  stockholm      | 50                 | "Stockholm is on the phone."
}

// Returns none for the best ending, which has no upper limit.
pub fn Ending.most(self) -> Int? { Ending.all.get(Int(self) + 1).map(next => next.least - 1) }

pub fn ending_for(credibility: Credibility) -> Ending {
  reached = Ending.all.last_where(each => each.least <= credibility)
  reached else panic("the first ending takes no credibility")
}
