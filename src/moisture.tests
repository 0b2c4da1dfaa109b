import ./missed_rain { MissedRain }
import ./testing/samples { day, pot }

// Basil stays moist for 3 days, and was added on day 0.
fn basil(watered_before_adding: Date? = none) -> Pot {
  missed_rain = MissedRain { up_to: if watered_before_adding is none { day(-1) } else { none } }
  Pot { details: pot("Basil", moist_days: 3), added_on: day(0), watered_before_adding, missed_rain }
}

test "a pot that's watered on Monday and lasts 3 days is dry on Thursday" {
  expect [0, 2, 3, 5].map(n => state_of("", basil(), day(0), [], day(n)).days_left) == [3, 1, 0, -2]
  expect not state_of("", basil(), day(0), [], day(2)).is_dry()
  expect state_of("", basil(), day(0), [], day(3)).is_dry()
}

test "a pot with no known watering is dry from the day that it was added" {
  expect [-1, 0, 4].map(n => state_of("", basil(), none, [], day(n)).days_left) == [0, 0, -4]
}

test "the latest watering counts, whether it was ticked or entered with the pot" {
  expect state_of("", basil(day(-1)), none, [], day(0)).days_left == 2
  expect state_of("", basil(day(-1)), day(-5), [], day(0)).days_left == 2
  expect state_of("", basil(day(-5)), day(-1), [], day(0)).days_left == 2
}

test "the latest rain counts as a watering, unless it hasn't fallen yet" {
  rained_on = state_of("", basil(day(-9)), day(-4), [day(-1), day(2), day(-3)], day(0))
  expect rained_on.days_left == 2
    and rained_on.last_soaking == Soaking { day: day(-1), was_rain: true }

  watered_since = state_of("", basil(day(-9)), day(0), [day(-1)], day(0))
  expect watered_since.days_left == 3 and watered_since.last_soaking == Soaking { day: day(0) }
}

// How the basil is on day 4, as whether it's wilting and the days that it has left.
fn on_day_4(marks: [Int], ticked: Int?, rain: [Int] = []) -> (Bool, Int) {
  marked = Pot { ..basil(), wilting_marks: marks.map(day) }
  state = state_of("", marked, ticked.map(day), rain.map(day), day(4))
  (state.is_wilting, state.days_left)
}

test "a wilting pot is dry from its mark, or from when it dried if that's earlier" {
  expect on_day_4([4], ticked: 3) == (true, 0)
  expect on_day_4([3], ticked: 2) == (true, -1)
  expect on_day_4([4], ticked: -1) == (true, -2)
  expect on_day_4([4], ticked: none) == (true, -4)
}

test "watering or rain ends a mark only on its day or later" {
  expect [2, 3, 4].map(n => on_day_4([3], ticked: n)) == [(true, -1), (false, 2), (false, 3)]
  expect [2, 3, 4, 5].map(n => on_day_4([3], ticked: 1, rain: [n]))
    == [(true, -1), (false, 2), (false, 3), (true, -1)]
}

test "the earliest mark that lasts is the one that counts, and one that's ahead waits" {
  expect on_day_4([4, 0, 2], ticked: 1) == (true, -2)
  expect on_day_4([5], ticked: 3) == (false, 2)
}
