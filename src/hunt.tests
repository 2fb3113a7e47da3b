test "a hunt's number fixes both of its batches" (seed: Seed) {
  first = Hunt.new(seed)
  second = Hunt.new(seed)
  expect first.open == second.open and first.sealed == second.sealed
}

test "the sealed batch's noise has nothing to do with the open batch's" {
  hunt = Hunt.new(each(1, 2, 3))
  products = List.filled_by(4096, channel => {
    expected = hunt.nature.background[channel]
    (F64(hunt.open.counts[channel]) - expected) * (F64(hunt.sealed.counts[channel]) - expected)
      / expected
  })

  // This correlation has a standard deviation of 0.016, and would be 1 for two copies of a batch.
  expect (products.sum() / 4096.0).abs() < 0.07
}
