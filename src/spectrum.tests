// Returns the bracket that the screen shows as these masses, in GeV.
pub fn bracket_on(low: Int, high: Int) -> Bracket { Bracket { start: low - 200, end: high - 200 } }

pub fn flat_batch(count: Count) -> Batch { Batch { counts: List.filled(channel_count, count) } }

// Channel n holds n collisions.
fn ramp() -> Batch {
  Batch { counts: List.filled_by(channel_count, channel => Count(channel)) }
}

test "a bin holds the collisions of its own channels" {
  expect ramp().rebinned(1)[..3] == [0, 1, 2]
  expect ramp().rebinned(4)[..3] == [6, 22, 38]
  expect ramp().rebinned(2).last() == 4094 + 4095
}

test "every bin width has the same total" {
  expect ramp().rebinned(each(1, 2, 4, 8, 16, 32, 64)).sum() == 4095 * 4096 / 2
}

test "a bracket includes its start but not its end" {
  bracket = Bracket { start: 10, end: 13 }
  expect ramp().count_in(bracket) == 10 + 11 + 12
  expect bracket.holds(10) and not bracket.holds(13) and bracket.masses() == "210–213"
}
