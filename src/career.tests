import ./stakes { stake_on }

fn finished(take hunt: Hunt, stakes: [Stake]) -> Hunt {
  for stake in stakes { hunt.stake(stake) }
  hunt.unseal()
  hunt
}

fn ending_text(credibility: Credibility) -> Str { ending_for(credibility).text }

test "a hunt starts with what the last one left, and a career goes on only from 2 or more" {
  var career = Career.new(4)
  blunder = stake_on(1000, 1016, :press_conference)
  expect not career.can_go_on(Hunt.new(4))
  expect not career.can_go_on(finished(Hunt.new(4), [blunder, stake_on(2000, 2016, :paper)]))
  expect not career.can_go_on(finished(Hunt.new(4, 7), [blunder]))

  next = career.go_on(finished(Hunt.new(4), [blunder, stake_on(2000, 2016, :seminar)]))
  expect next.seed == 5 and next.credibility == 2 and career.place() == 2
  expect next.stakes.is_empty() and not next.is_unsealed
}

test "a career is five hunts, whose numbers wrap around" {
  var career = Career.new(4_294_967_295), current = finished(Hunt.new(4_294_967_295), [])
  while career.can_go_on(current) { current = finished(career.go_on(current), []) }
  expect career.record(current).map(entry => Int(entry.seed)) == [4_294_967_295, 0, 1, 2, 3]
}

test "a particle is found only by a claim that's confirmed and holds its mass" {
  (seed, low, high, confirmed, found, particles) = each(
    (4, 3932, 3956, 1, 1, 1),
    (4, 3943, 3956, 1, 1, 1),
    (4, 3932, 3943, 1, 0, 1),
    (4, 3943, 3944, 0, 0, 1),
    (183, 3898, 3906, 1, 0, 3),
    (10, 1000, 1016, 0, 0, 0),
  )
  entry = entry_for(finished(Hunt.new(Seed(seed)), [stake_on(low, high, :seminar)]))
  expect (entry.confirmed, entry.found, entry.particles) == (confirmed, found, particles)
}

test ending_text {
  0   => "You leave physics for finance."
  1   => "You leave physics for finance."
  2   => "Your contract is not renewed."
  10  => "Your contract is not renewed."
  11  => "You get tenure."
  29  => "You get tenure."
  30  => "You are offered a chair."
  49  => "You are offered a chair."
  50  => "Stockholm is on the phone."
  185 => "Stockholm is on the phone."
}
