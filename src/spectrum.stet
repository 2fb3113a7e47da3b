// Collisions, counted by mass. The detector resolves mass to 1 GeV, and each of those steps is a
// channel.

pub const batch_size = 1_000_000
pub const channel_count = 4096

// The mass of channel 0, in GeV.
pub const lowest_mass = 200

pub type Channel = Int where 0 <= it < channel_count
pub type Count = Int where 0 <= it <= batch_size

// The number of collisions in each channel.
pub data Batch { counts: List<Count> } where counts.size == channel_count

// A bin is a whole number of channels, and the bins cover the spectrum with none left over.
pub type BinWidth = Int where it is 1 | 2 | 4 | 8 | 16 | 32 | 64

pub const widest_bin = 64

// Returns the number of collisions in each bin.
pub fn Batch.rebinned(self, width: BinWidth) -> List<Int> {
  // Rebinning never changes the number of collisions, or moves one out of its own bin.
  claim result.sum() == @counts.sum()
  claim result.size * width == channel_count
  claim every bin, count in result { count == @counts[bin * width..(bin + 1) * width].sum() }

  var bins = List<Int>()
  for bin in 0..channel_count / width { bins.push(@counts[bin * width..(bin + 1) * width].sum()) }
  bins
}

// This is several times as wide as any particle, and leaves plenty of background to measure.
pub const widest_bracket = 128

// The channels from `start` up to `end`, which isn't included.
pub data Bracket { start: Channel, end: Int }
  where start < end <= channel_count and end - start <= widest_bracket

pub fn Bracket.size(self) -> Int { @end - @start }

pub fn Bracket.middle(self) -> Channel { (@start + @end) / 2 }

pub fn Bracket.holds(self, channel: Int) -> Bool { @start <= channel < @end }

pub fn Bracket.overlaps(self, other: Bracket) -> Bool { @start < other.end and other.start < @end }

// Returns the number of channels between two brackets, which is negative if they overlap.
pub fn Bracket.gap_to(self, other: Bracket) -> Int { max(other.start - @end, @start - other.end) }

pub fn Bracket.masses(self) -> Text { "{lowest_mass + @start}–{lowest_mass + @end}" }

pub fn Batch.count_in(self, bracket: Bracket) -> Int { @counts[bracket.start..bracket.end].sum() }
