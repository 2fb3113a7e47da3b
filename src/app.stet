// The state of the interface, and what the player can do to it.
import ./hunt { Hunt, Seed }
import ./lens { Lens }

pub data App { hunt: Hunt, lens: Lens }

pub fn App.new(seed: Seed) -> App { App { hunt: Hunt.new(seed), lens: Lens.new() } }
