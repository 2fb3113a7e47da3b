// What's saved of a career: just the player's own choices. The rest is worked out by playing them
// again, so a file can't hold a secret, a wrong score or a claim that the rules would refuse.
import ./career { Career }
import ./hunt { Hunt, Seed, have_same_data }
import ./stakes { Stake }

// `earlier` has the stakes of each hunt before the current one, which the other two fields are for.
pub data Progress {
  first_hunt: Seed,
  earlier: List<List<Stake>>,
  stakes: List<Stake>,
  is_unsealed: Bool,
}

pub spec fn Progress.describes(self, career: Career, current: Hunt) -> Bool {
  @first_hunt == career.first_hunt
    and @stakes == current.stakes
    and @is_unsealed == current.is_unsealed
    and @earlier.size == career.earlier.size
    and every i, entry in career.earlier { entry.stakes == @earlier[i] }
}

// Each hunt that `was` had unsealed is still unsealed, in the same place and with the same stakes.
pub spec fn Progress.keeps_locked(self, was: Progress) -> Bool {
  @first_hunt == was.first_hunt and every place in 0..=was.earlier.size {
    was.locked_at(place) is none or @locked_at(place) == was.locked_at(place)
  }
}

spec fn Progress.locked_at(self, place: Int) -> List<Stake>? {
  if place == @earlier.size and @is_unsealed { @stakes } else { @earlier.get(place) }
}

pub fn Progress.of(career: Career, current: Hunt) -> Progress {
  claim result.describes(career, current)

  Progress {
    first_hunt: career.first_hunt,
    earlier: career.earlier.map(entry => entry.stakes),
    stakes: current.stakes,
    is_unsealed: current.is_unsealed,
  }
}

// Returns the career and its current hunt, or none if no game could have got this far.
pub fn Progress.replay(self) -> (Career, Hunt)? {
  claim if result is some((resumed, hunt)) { @describes(resumed, hunt) and resumed.is_at(hunt) }

  var career = Career.new(@first_hunt), current = Hunt.new(@first_hunt)
  for done, stakes in @earlier {
    invariant career.earlier.size == done
    invariant current.stakes.is_empty() and not current.is_unsealed

    stake_all(edit current, stakes) catch _ { return none }
    current.unseal()
    if not career.can_go_on(current) { return none }
    current = career.go_on(current)
  }

  stake_all(edit current, @stakes) catch _ { return none }
  if @is_unsealed { current.unseal() }
  (career, current)
}

fn stake_all(edit hunt: Hunt, stakes: [Stake]) {
  claim have_same_data(hunt, old hunt) and hunt.is_unsealed == (old hunt).is_unsealed
  claim if succeeds { hunt.stakes == (old hunt).stakes + stakes }

  for stake in stakes { hunt.stake(stake) }
}
