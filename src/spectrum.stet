// Collisions, counted by mass. The detector resolves mass to 1 GeV, and each of those steps is a
// channel.

pub const batch_size = 1_000_000
pub const channel_count = 4096

// The mass of channel 0, in GeV.
pub const lowest_mass = 200

pub type Channel = Int where 0 <= it < channel_count
pub type Count = Int where 0 <= it <= batch_size

// The number of collisions in each channel.
pub data Batch { counts: List<Count> } where counts.size == channel_count
