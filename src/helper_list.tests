import ./testing/samples { day, names, out_of_reach, pot, with_days_left }

test "the helper gets the dry pots that aren't on her round, driest first" {
  (mint, lemon) = (with_days_left(-1, pot("Mint")), with_days_left(0, pot("Lemon")))
  pots = [copy mint, lemon, with_days_left(-2, out_of_reach(pot("Basket")))]
  expect names(build(pots, [mint], [], 8, 7).dry) == ["Basket", "Lemon"]
}

test "a pot is watered early only if it would dry before the next visit, and not on it" {
  basket = with_days_left(3, out_of_reach(pot("Basket", moist_days: 5)))
  expect names(build([copy basket], [], [], 8, 4).early) == ["Basket"]
  expect build([basket], [], [], 8, 3).early.is_empty()
}

test "a pot within reach is watered early only if it's more than her usual limit" {
  olive = with_days_left(1, pot("Olive", effort: 5))
  expect names(build([copy olive], [], [], 4, 7).early) == ["Olive"]
  expect build([olive], [], [], 5, 7).early.is_empty()
}

test "a pot that has just been watered isn't asked for again" {
  basket = with_days_left(2, out_of_reach(pot("Basket", moist_days: 2)))
  expect build([basket], [], [], 8, 7).early.is_empty()
}

test "the gap runs to the next visit, or else for a week" {
  expect gap_after([day(9), day(0), day(4), day(-2)], day(0)) == 4
  expect gap_after([day(0)], day(0)) == 7 and gap_after([], day(0)) == 7
}
