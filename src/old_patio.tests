import ./testing/samples { day }

type DaysEarlier = Int where -9 <= it <= 2

test "a patio that was saved with one day's limit keeps the limits that it had" (
  usual_limit: Limit,
  chosen: Limit,
  earlier: DaysEarlier,
) {
  saved = PatioV1 { zone: "UTC", usual_limit, day_limit: DayLimit { day: day(0), limit: chosen } }
  expect saved.upgraded().limit_on(day(-earlier)) == match earlier {
    0 => chosen
    1 | 2 => min(chosen, usual_limit)
    else => usual_limit
  }
}

test "a patio that an earlier release saved keeps its zone, usual limit, rain and visits" {
  (zone, rainy_days, visits) = ("Asia/Tokyo", [day(-1)], [day(3)])
  expect PatioV1 { zone, usual_limit: 6, rainy_days, visits }.upgraded()
    == Patio { zone, usual_limit: 6, rainy_days, visits }
}
