// What's saved of a career: just the player's own choices. The rest is worked out by playing them
// again, so a file can't hold a secret, a wrong score or a claim that the rules would refuse.
import ./career { Career }
import ./hunt { Hunt, Seed }
import ./stakes { Stake }

// `earlier` has the stakes of each hunt before the current one, which the other two fields are for.
pub data Progress {
  first_hunt: Seed,
  earlier: List<List<Stake>>,
  stakes: List<Stake>,
  is_unsealed: Bool,
}

pub fn Progress.of(career: Career, current: Hunt) -> Progress {
  Progress {
    first_hunt: career.first_hunt,
    earlier: career.earlier.map(entry => entry.stakes),
    stakes: current.stakes,
    is_unsealed: current.is_unsealed,
  }
}

// Returns the career and its current hunt, or none if no game could have got this far.
pub fn Progress.replay(self) -> (Career, Hunt)? {
  var career = Career.new(@first_hunt), current = Hunt.new(@first_hunt)
  for stakes in @earlier {
    stake_all(edit current, stakes) catch _ { return none }
    current.unseal()
    if not career.can_go_on(current) { return none }
    current = career.go_on(current)
  }

  stake_all(edit current, @stakes) catch _ { return none }
  if @is_unsealed { current.unseal() }
  (career, current)
}

fn stake_all(edit hunt: Hunt, stakes: [Stake]) {
  for stake in stakes { hunt.stake(stake) }
}
