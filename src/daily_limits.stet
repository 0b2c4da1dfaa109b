// The limits that she chooses for single days, in place of her usual one.
import time { Date }
import ./garden { Limit, Patio }

// Whether a limit that she chooses is kept as that day's own. Her usual limit isn't, so choosing it
// takes back any other, and the day then follows the usual one. But a rest day is always kept.
fn is_kept(patio: Patio, limit: Limit) -> Bool { limit == 0 or limit != patio.usual_limit }

spec fn is_chosen_as(patio: Patio, day: Date, limit: Limit) -> Bool {
  patio.limit_on(day) == limit and patio.chosen_limits.has(day) == is_kept(patio, limit)
}

pub fn choose(edit patio: Patio, day: Date, limit: Limit) {
  claim identical(patio, Patio { ..old patio, chosen_limits: patio.chosen_limits })
  claim is_chosen_as(patio, day, limit)
  claim every other: Date {
    other == day or patio.chosen_limits.get(other) == (old patio).chosen_limits.get(other)
  }

  if is_kept(patio, limit) {
    patio.chosen_limits[day] = limit
  } else {
    _ = patio.chosen_limits.swap_remove(day)
  }
}

pub fn choose_run(edit patio: Patio, first: Date, last: Date, limit: Limit) {
  claim identical(patio, Patio { ..old patio, chosen_limits: patio.chosen_limits })
  claim every day: Date {
    if first <= day <= last {
      is_chosen_as(patio, day, limit)
    } else {
      patio.chosen_limits.get(day) == (old patio).chosen_limits.get(day)
    }
  }

  for at, day in first.through(last) {
    invariant identical(patio, Patio { ..old patio, chosen_limits: patio.chosen_limits })
    invariant every other: Date {
      if 0 <= time.days_between(first, other) < at {
        is_chosen_as(patio, other, limit)
      } else {
        patio.chosen_limits.get(other) == (old patio).chosen_limits.get(other)
      }
    }

    choose(edit patio, day, limit)
  }
}

// A change of zone can move the date by up to two days, and mustn't raise her limit. So the new
// date, and any day that she has gone back over, is cut to the limit that she had on `old_today`.
pub fn cut_for_move(edit patio: Patio, old_today: Date, today: Date) {
  claim identical(patio, Patio { ..old patio, chosen_limits: patio.chosen_limits })
  claim every day: Date {
    before = (old patio).limit_on(old_today)
    if today <= day <= max(today, old_today) and (old patio).limit_on(day) > before {
      patio.limit_on(day) == before
    } else {
      patio.chosen_limits.get(day) == (old patio).chosen_limits.get(day)
    }
  }

  (most, was_chosen) = (patio.limit_on(old_today), patio.chosen_limits.has(old_today))
  for at, day in today.through(max(today, old_today)) {
    invariant identical(patio, Patio { ..old patio, chosen_limits: patio.chosen_limits })
    invariant every other: Date {
      if 0 <= time.days_between(today, other) < at and (old patio).limit_on(other) > most {
        patio.limit_on(other) == most
      } else {
        patio.chosen_limits.get(other) == (old patio).chosen_limits.get(other)
      }
    }

    if patio.limit_on(day) <= most { continue }

    // Choosing a usual limit of 0 on her behalf would make a rest day that she didn't ask for.
    if was_chosen {
      choose(edit patio, day, most)
    } else {
      _ = patio.chosen_limits.swap_remove(day)
    }
  }
}

// The first day after `day` that isn't a rest day, if there is one.
pub fn working_day_after(patio: Patio, day: Date) -> Date? {
  last_chosen = max(day, patio.chosen_limits.keys().max() else day)
  days = (try day.plus_days(1)).through(try last_chosen.plus_days(1))
  days.first_where(later => patio.limit_on(later) > 0)
}
