// One hunt's data and rules. This module knows nothing about the screen.
import random
import ./nature { Nature }
import ./spectrum { Batch, batch_size }

// A hunt's number, from which all of its data follows.
pub type Seed = u32

pub type Hunt { pub readonly seed: Seed, pub readonly open: Batch, sealed: Batch, nature: Nature }
  claim @open.counts.sum() == batch_size and @sealed.counts.sum() == batch_size

pub fn Hunt.new(seed: Seed) -> Hunt {
  var rng = random.new(seed)
  nature = Nature.invent(edit rng)
  open = nature.collide(edit rng)
  sealed = nature.collide(edit rng)
  Hunt { seed, open, sealed, nature }
}
