import ./testing/samples { DrawnPot, names, out_of_reach, pot, pots_from, wilting, with_days_left }

fn sample_pots() -> List<PotState> {
  [
    with_days_left(0, pot("Mint", effort: 1)),
    with_days_left(-1, pot("Lemon", effort: 4)),
    with_days_left(-5, out_of_reach(pot("Basket", effort: 1))),
    with_days_left(1, pot("Aloe", effort: 1)),
    with_days_left(-3, pot("Tomato", effort: 3)),
  ]
}

test "the round has the dry pots within reach, driest first" {
  expect names(build(sample_pots(), 99, 0)) == ["Tomato", "Lemon", "Mint"]
  expect build([], 99, 0).is_empty()
}

test "the round can meet the limit exactly, and a lighter pot fills a gap" {
  expect names(build(sample_pots(), 7, 0)) == ["Tomato", "Lemon"]
  expect names(build(sample_pots(), 6, 0)) == ["Tomato", "Mint"]
}

test "nothing is asked on a rest day, or once she has done more than her limit" {
  expect build(sample_pots(), 0, 0).is_empty()
  expect build(sample_pots(), 4, 6).is_empty()
}

test "of two pots that dried on one day, the thirstier comes first" {
  pots = [
    with_days_left(0, pot("Aloe", moist_days: 14)),
    with_days_left(0, pot("Basil", moist_days: 1)),
  ]
  expect names(build(pots, 2, 0)) == ["Basil"]
}

test "wilting pots come first, if they fit and she can reach them" {
  pots = sample_pots() + [
    wilting(0, pot("Fern", moist_days: 5, effort: 1)),
    wilting(0, pot("Sage", moist_days: 2, effort: 1)),
    wilting(-1, pot("Olive", moist_days: 9, effort: 5)),
    wilting(-2, out_of_reach(pot("Ivy", effort: 1))),
  ]

  expect names(build(pots, 10, 0)) == ["Olive", "Sage", "Fern", "Tomato"]
  expect names(build(pots, 4, 0)) == ["Sage", "Fern", "Mint"]
}

test "ticking off any pot on the round leaves the rest as it was" (
  drawn: List<DrawnPot>,
  seed: u8,
) {
  (pots, limit) = (pots_from(drawn), Int(seed) % 16)
  round = build(pots, limit, 0)
  for ticked in round {
    unwatered = pots.filter(other => other != ticked)
    expect build(unwatered, limit, ticked.details.effort) == round.filter(other => other != ticked)
  }
}
