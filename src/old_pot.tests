import ./testing/samples { day, pot, sheltered }

// Which of the days around day 0 the pot has missed, once it's upgraded.
fn missed_by(saved: PotV1) -> List<Int> {
  [-3, -2, -1, 0, 1, 2].filter(offset => saved.upgraded().missed_rain.has(day(offset)))
}

test "a pot that an earlier release saved has missed the same rain as it had" {
  dry = PotV1 { details: pot("Ivy"), added_on: day(0), watered_before_adding: none }
  watered = PotV1 { ..dry, watered_before_adding: day(-9) }
  expect missed_by(dry) == [-3, -2, -1] and missed_by(watered) == []
  expect missed_by(PotV1 { ..dry, rain_counts_after: day(-3) }) == [-3, -2, -1]
  expect missed_by(PotV1 { ..dry, rain_counts_after: day(1) }) == [-3, -2, -1, 0, 1]
  expect missed_by(PotV1 { ..watered, rain_counts_after: day(-2), missed_rain: [day(1)] })
    == [-3, -2, 1]
}

test "a pot that was sheltered just before the upgrade can still be put back with its rain" {
  saved = PotV1 {
    details: sheltered(pot("Ivy")),
    added_on: day(-5),
    watered_before_adding: day(-9),
    sheltering: Sheltering { day: day(0), rainy_days: [day(0)] },
  }

  expect saved.upgraded().changed_to(pot("Ivy"), day(0), [day(0)]).missed_rain == MissedRain {}
}
