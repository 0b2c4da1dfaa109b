// Which days things can be entered for: watering and rain for the last few, and visits and limits
// for those to come.
import calls
import time { Date }
import ../share/limits { days_on_record, days_to_book }

pub fn first_day_on_record(today: Date) -> Date {
  today.plus_days(1 - days_on_record) else panic("today isn't in the year 0")
}

pub fn check_on_record(day: Date, today: Date) {
  claim if succeeds { day <= today }

  if day > today { fail calls.invalid("That day hasn't come yet.") }
  check_not_too_old(day, today)
}

pub fn check_not_too_old(day: Date, today: Date) {
  if day < first_day_on_record(today) {
    fail calls.invalid("Only the last {days_on_record} days can be changed.")
  }
}

// `refusal_start` says what was being entered, as in "Visits can be entered".
pub fn check_can_book(first: Date, last: Date, today: Date, refusal_start: Str) {
  if last < first {
    fail calls.invalid("The last day can't come before the first.")
  }

  if first < today { fail calls.invalid("That day has already passed.") }
  if time.days_between(today, last) >= days_to_book {
    fail calls.invalid("{refusal_start} for the next {days_to_book} days.")
  }
}
