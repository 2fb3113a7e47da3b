// The state of the interface, and what the player can do to it.
import ./hunt { Hunt, Seed }

pub data App { hunt: Hunt }

pub fn App.new(seed: Seed) -> App { App { hunt: Hunt.new(seed) } }
