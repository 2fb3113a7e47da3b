test "the bracket is always whole bins" (lens: Lens) {
  bracket = lens.bracket()
  expect bracket.start % lens.bin_width == 0 and bracket.end % lens.bin_width == 0
}

test "panning moves the bracket by whole bins, as far as the ends" (before: Lens, bins: i16) {
  var after = copy before
  after.pan(bins)
  size = before.bracket().size()
  wanted = before.bracket().start + Int(bins) * before.bin_width
  expect after.bracket().start == wanted.clamp(0, 4096 - size) and after.bracket().size() == size
}

test "changing the bin width and changing it back restores the bracket" (before: Lens) {
  var after = copy before
  after.double_bins()
  if before.bin_width < 64 { after.halve_bins() }
  expect after.bracket() == before.bracket()
}

test "the bracket grows on each side in turn, and stays between one bin and 128 GeV" {
  var lens = Lens { focus: 1000, bin_width: 8, wanted_bins: 1 }
  lens.narrow()
  expect lens.bracket() == Bracket { start: 1000, end: 1008 }
  lens.widen()
  expect lens.bracket() == Bracket { start: 1000, end: 1016 }
  lens.widen()
  expect lens.bracket() == Bracket { start: 992, end: 1016 }
  for _ in 0..30 { lens.widen() }
  expect lens.bracket().size() == 128
  lens.narrow()
  expect lens.bracket().size() == 120
}

test "the lens can be aimed at any bracket" (before: Lens, start: Channel, size: BinCount) {
  target = Bracket { start, end: min(start + size, 4096) }
  var after = copy before
  after.aim_at(target)
  expect after.bracket() == target
}
