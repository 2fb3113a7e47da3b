// One hunt's data and rules. The sealed batch and the truth are private to this module, which knows
// nothing about the screen.
import random
import ./background { Measurement, Tenths }
import ./nature { Nature }
import ./spectrum { Batch, Bracket, batch_size }
import ./stakes { Stake, Verdict, starting_credibility, verdict_for }

// A hunt's number, from which all of its data follows.
pub type Seed = u32

pub type Hunt {
  pub readonly seed: Seed,
  pub readonly open: Batch,
  sealed: Batch,
  nature: Nature,
  pub readonly stakes: List<Stake> = [],
  pub readonly is_unsealed: Bool = false,
}
  claim @open.counts.sum() == batch_size and @sealed.counts.sum() == batch_size

  // The player never stakes more credibility than she has.
  claim @stakes.sum(stake => stake.venue.cost) <= starting_credibility

  // Both batches and the truth are fixed before play.
  claim every method {
    @open == old @open and @sealed == old @sealed and identical(@nature, old @nature)
  }

  // Unsealing locks the claims for good.
  claim every method {
    if old @is_unsealed { @is_unsealed and @stakes == old @stakes }
  }

pub fn Hunt.new(seed: Seed) -> Hunt {
  var rng = random.new(seed)
  nature = Nature.invent(edit rng)
  open = nature.collide(edit rng)
  sealed = nature.collide(edit rng)
  Hunt { seed, open, sealed, nature }
}

pub fn Hunt.brackets(self) -> List<Bracket> { @stakes.map(stake => stake.bracket) }

pub fn Hunt.unspent(self) -> Int {
  starting_credibility - @stakes.sum(stake => stake.venue.cost)
}

// Returns how good a bump looks before unsealing. This has no part in its score.
pub fn Hunt.open_sigma(self, bracket: Bracket) -> Tenths {
  background.measure(@open, bracket, @brackets()).sigma
}

// Returns the position of the first stake that shares a channel with this bracket.
pub fn Hunt.find_overlap(self, bracket: Bracket) -> Size? {
  @stakes.find_where(stake => stake.bracket.overlaps(bracket))
}

pub type Refusal = locked | overlaps(index: Size) | too_costly

pub fn Hunt.stake(edit self, stake: Stake) {
  if @is_unsealed { fail Refusal.locked }
  if @find_overlap(stake.bracket) is some(index) { fail Refusal.overlaps(index) }
  if stake.venue.cost > @unspent() { fail Refusal.too_costly }
  @stakes.push(stake)
}

pub fn Hunt.withdraw(edit self, index: Size) {
  require index < @stakes.size

  if @is_unsealed { fail Refusal.locked }
  _ = @stakes.remove(index)
}

pub fn Hunt.unseal(edit self) { @is_unsealed = true }

// How one stake fared in the sealed batch.
pub data Outcome { stake: Stake, measured: Measurement, verdict: Verdict }

pub fn Outcome.gain(self) -> Int { @stake.venue.gain(@verdict) }

// All that unsealing brings to light. There's an outcome for each stake, in the same order.
pub data Results { sealed: Batch, nature: Nature, outcomes: List<Outcome> }

pub fn Results.credibility(self) -> Int {
  starting_credibility + @outcomes.sum(outcome => outcome.gain())
}

// This is the only way to the sealed batch and the truth.
pub fn Hunt.results(self) -> Results? {
  if not @is_unsealed { return none }
  brackets = @brackets()
  outcomes = @stakes.map(stake => score(stake, @sealed, brackets))
  Results { sealed: @sealed, nature: @nature, outcomes }
}

fn score(stake: Stake, sealed: Batch, brackets: [Bracket]) -> Outcome {
  measured = background.measure(sealed, stake.bracket, brackets)
  Outcome { stake, measured, verdict: verdict_for(measured.sigma) }
}
