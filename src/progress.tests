import ./stakes { Venue, stake_on }

fn progress(earlier: List<List<Stake>>, stakes: List<Stake>) -> Progress {
  Progress { first_hunt: 4, earlier, stakes, is_unsealed: each(false, true) }
}

fn spaced_stakes(count: Size, venue: Venue) -> List<Stake> {
  List.filled_by(count, index => stake_on(1000 + 100 * index, 1016 + 100 * index, venue))
}

// This takes hunt 4 from 10 credibility to 17.
fn discovery() -> List<Stake> { [stake_on(3932, 3956, :press_conference)] }

test "a replay gives back the same claims in the same order, and the credibility that they won" {
  saved = progress([discovery(), []], spaced_stakes(4, :paper).reversed())
  (career, current) = saved.replay() else panic("it's legal")
  expect Progress.of(career, current) == saved
  expect current.seed == 6 and current.credibility == 17
}

test "what the rules would have refused can't be replayed, in this hunt or an earlier one" {
  illegal = each(
    spaced_stakes(3, :press_conference),
    spaced_stakes(6, :seminar),
    [stake_on(1000, 1016, :seminar), stake_on(1000, 1016, :seminar)],
    [stake_on(1000, 1016, :seminar), stake_on(1047, 1060, :seminar)],
  )
  expect progress([discovery()], illegal).replay() is none
  expect progress([discovery(), illegal], []).replay() is none
}

test "nor can a sixth hunt, or one after a ruin" {
  ruin = [stake_on(1000, 1016, :press_conference), stake_on(2000, 2016, :paper)]
  expect progress([], ruin).replay() is not none
  expect progress([ruin], []).replay() is none
  expect progress([[], [], [], []], []).replay() is not none
  expect progress([[], [], [], [], []], []).replay() is none
}
