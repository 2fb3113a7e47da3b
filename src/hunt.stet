// One hunt's data and rules. The sealed batch and the truth are private to this module, which knows
// nothing about the screen.
import random
import ./background { Measurement, Tenths }
import ./nature { Nature }
import ./spectrum { Batch, Bracket, batch_size }
import ./stakes {
  Credibility, Stake, Verdict, least_gap, most_stakes, starting_credibility, verdict_for,
}

// A hunt's number, from which all of its data follows.
pub type Seed = u32

// `credibility` is what the player came to this hunt with.
pub type Hunt {
  pub readonly seed: Seed,
  pub readonly credibility: Credibility,
  pub readonly open: Batch,
  sealed: Batch,
  nature: Nature,
  pub readonly stakes: List<Stake> = [],
  pub readonly is_unsealed: Bool = false,
}
  claim @open.counts.sum() == batch_size and @sealed.counts.sum() == batch_size

  // The player never stakes more credibility than she has, or on more than five claims.
  claim @stakes.sum(stake => stake.venue.cost) <= @credibility
  claim @stakes.size <= 5

  // Any two claims are at least 32 GeV apart, so that a bump can't be sliced in two.
  claim every i in 0..@stakes.size {
    every j in 0..i { are_apart(@stakes[i].bracket, @stakes[j].bracket) }
  }

  // Both batches, the truth and the credibility to stake are fixed before play.
  claim every method { have_same_data(self, old self) }

  // Unsealing locks the claims for good.
  claim every method {
    if old @is_unsealed { @is_unsealed and @stakes == old @stakes }
  }

pub spec fn have_same_data(a: Hunt, b: Hunt) -> Bool {
  a.seed == b.seed
    and a.credibility == b.credibility
    and a.open == b.open
    and a.sealed == b.sealed
    and identical(a.nature, b.nature)
}

// This is `was` at a later time: it has the same data, and any claims that were locked.
pub spec fn Hunt.continues(self, was: Hunt) -> Bool {
  have_same_data(self, was)
    and if was.is_unsealed { @is_unsealed and @stakes == was.stakes } else { true }
}

pub spec fn Hunt.sealed_batch(self) -> Batch { @sealed }

spec fn are_apart(a: Bracket, b: Bracket) -> Bool { b.start - a.end >= 32 or a.start - b.end >= 32 }

pub fn Hunt.new(seed: Seed, credibility: Credibility = starting_credibility) -> Hunt {
  claim result.seed == seed and result.credibility == credibility
  claim result.stakes.is_empty() and not result.is_unsealed

  // The particles that will be revealed are the ones that made both batches.
  claim any Nature.collide(source, _) returned batch {
    identical(source, result.nature) and batch == result.open
  }

  claim any Nature.collide(source, _) returned batch {
    identical(source, result.nature) and batch == result.sealed
  }

  var rng = random.new(seed)
  nature = Nature.invent(edit rng)
  open = nature.collide(edit rng)
  sealed = nature.collide(edit rng)
  Hunt { seed, credibility, open, sealed, nature }
}

pub fn Hunt.brackets(self) -> List<Bracket> {
  claim result.size == @stakes.size and every i, stake in @stakes { result[i] == stake.bracket }

  @stakes.map(stake => stake.bracket)
}

pub fn Hunt.unspent(self) -> Int {
  claim result == @credibility - @stakes.sum(stake => stake.venue.cost)

  @credibility - @stakes.sum(stake => stake.venue.cost)
}

// Returns how good a bump looks before unsealing. This has no part in its score.
pub fn Hunt.open_sigma(self, bracket: Bracket) -> Tenths {
  background.measure(@open, bracket, @brackets()).sigma
}

// Returns the position of the first stake that shares a channel with this bracket.
pub fn Hunt.find_overlap(self, bracket: Bracket) -> Size? {
  @stakes.find_where(stake => stake.bracket.overlaps(bracket))
}

pub type Refusal = locked | overlaps(index: Size) | too_near(index: Size) | too_costly | too_many

pub fn Hunt.stake(edit self, stake: Stake) {
  // A claim is accepted whenever it's in time, affordable, clear of the others and not a sixth.
  claim succeeds
    == (not old @is_unsealed
      and (old @stakes).sum(other => other.venue.cost) + stake.venue.cost <= @credibility
      and (old @stakes).size < 5
      and every other in old @stakes { are_apart(other.bracket, stake.bracket) })
  claim @stakes == if succeeds { old @stakes + [stake] } else { old @stakes }
  claim @is_unsealed == old @is_unsealed

  if @is_unsealed { fail Refusal.locked }
  if @find_overlap(stake.bracket) is some(index) { fail Refusal.overlaps(index) }
  neighbor = @stakes.find_where(other => other.bracket.gap_to(stake.bracket) < least_gap)
  if neighbor is some(index) { fail Refusal.too_near(index) }
  if stake.venue.cost > @unspent() { fail Refusal.too_costly }
  if @stakes.size >= most_stakes { fail Refusal.too_many }
  @stakes.push(stake)
}

pub fn Hunt.withdraw(edit self, index: Size) {
  require index < @stakes.size

  claim succeeds == not old @is_unsealed
  claim if succeeds { @stakes == (old @stakes).without(index) }
  claim @is_unsealed == old @is_unsealed

  if @is_unsealed { fail Refusal.locked }
  _ = @stakes.remove(index)
}

pub fn Hunt.unseal(edit self) {
  claim @is_unsealed and @stakes == old @stakes

  @is_unsealed = true
}

// How one stake fared in the sealed batch.
pub data Outcome { stake: Stake, measured: Measurement, verdict: Verdict }

pub fn Outcome.gain(self) -> Int { @stake.venue.gain(@verdict) }

// All that unsealing brings to light. There's an outcome for each stake, in the same order.
// `before` is the credibility that the outcomes add to.
pub data Results { before: Credibility, sealed: Batch, nature: Nature, outcomes: List<Outcome> }

// What an outcome is worth, in the words of the rules that the player is shown.
spec fn payout(outcome: Outcome) -> Int {
  match outcome.verdict {
    :confirmed => outcome.stake.venue.prize
    :inconclusive => 0
    :refuted => -outcome.stake.venue.cost
  }
}

pub fn Results.credibility(self) -> Int {
  claim result == @before + @outcomes.sum(outcome => payout(outcome))

  @before + @outcomes.sum(outcome => outcome.gain())
}

// This is the only way to the sealed batch and the truth.
pub fn Hunt.results(self) -> Results? {
  claim (result is not none) == @is_unsealed
  claim if result is some(results) {
    results.before == @credibility
      and results.sealed == @sealed
      and identical(results.nature, @nature)
      and results.outcomes.size == @stakes.size
  }

  // Each claim is scored on the sealed collisions in the bracket that was locked.
  claim if result is some(results) {
    every i, outcome in results.outcomes {
      outcome.stake == @stakes[i]
        and outcome.measured.seen
          == @sealed.counts[@stakes[i].bracket.start..@stakes[i].bracket.end].sum()
        and identical(
          outcome.measured,
          background.measure(@sealed, @stakes[i].bracket, @brackets()),
        )
        and outcome.verdict == verdict_for(outcome.measured.sigma)
    }
  }

  // The player can't lose more than she staked, so she never ends in debt.
  claim if result is some(results) { results.credibility() >= @unspent() >= 0 }

  if not @is_unsealed { return none }
  brackets = @brackets()
  outcomes = @stakes.map(stake => score(stake, @sealed, brackets))
  Results { before: @credibility, sealed: @sealed, nature: @nature, outcomes }
}

fn score(stake: Stake, sealed: Batch, brackets: [Bracket]) -> Outcome {
  measured = background.measure(sealed, stake.bracket, brackets)
  Outcome { stake, measured, verdict: verdict_for(measured.sigma) }
}

// The open batch and the truth have no part in the score: two hunts with the same sealed batch and
// the same claims have the same outcomes.
pub proof fn only_sealed_batch_is_scored(a: Hunt, b: Hunt) {
  require a.sealed == b.sealed and a.stakes == b.stakes

  claim if a.results() is some(first) and b.results() is some(second) {
    identical(first.outcomes, second.outcomes)
  }
}

// Nor has credibility, since a hunt's batches follow from its number alone. So the same claims get
// the same verdicts in a career as in a single hunt.
pub proof fn credibility_changes_no_data(seed: Seed, credibility: Credibility) {
  claim if Hunt.new(seed) returns single {
    if Hunt.new(seed, credibility) returns in_career {
      in_career.open == single.open and in_career.sealed == single.sealed
    }
  }
}

// Until it's unsealed, a hunt's answers come from its open batch and its claims alone.
pub proof fn secrets_stay_hidden(a: Hunt, b: Hunt, bracket: Bracket) {
  require a.open == b.open and a.stakes == b.stakes and not a.is_unsealed and not b.is_unsealed

  claim a.open_sigma(bracket) == b.open_sigma(bracket)
  claim a.find_overlap(bracket) == b.find_overlap(bracket)
}

// What's inside one claim can't make a bump elsewhere look better or worse.
pub proof fn open_sigma_ignores_claims(a: Hunt, b: Hunt, bracket: Bracket) {
  require a.stakes == b.stakes and a.open.count_in(bracket) == b.open.count_in(bracket)
  require every channel in 0..spectrum.channel_count {
    a.open.counts[channel] == b.open.counts[channel]
      or any stake in a.stakes { stake.bracket.start <= channel < stake.bracket.end }
  }

  claim a.open_sigma(bracket) == b.open_sigma(bracket)

  background.sigma_ignores_other_brackets(a.open, b.open, bracket, a.brackets())
}
