// Which rain a pot has missed, by being under shelter or by being dry when it was added. That rain
// never counts for it, even if it's entered later.
import time { Date }

pub data MissedRain {
  up_to: Date? = none,             // It missed this day's rain, and that of every day before.
  single_days: List<Date> = [],    // It missed these days' too, in shelterings that she took back.
  sheltering: Sheltering? = none,  // This is kept for as long as she may still take it back.
}

// The day that she moved a pot under shelter, and the rain that had been entered by then.
pub data Sheltering { day: Date, rainy_days: List<Date> }

pub fn MissedRain.has(self, day: Date) -> Bool {
  (@up_to is some(last) and day <= last) or @single_days.has(day)
}

pub fn MissedRain.has_all_before(self, day: Date) -> Bool {
  day_before = day.plus_days(-1) else return true
  @up_to is some(last) and day_before <= last
}

// With no last watering, she has said that it needs water now. So it had no rain on earlier days,
// nor any that she has already entered.
pub fn of_new_pot(last_watered: Date?, today: Date, rainy_days: [Date]) -> MissedRain {
  claim result == MissedRain { up_to: result.up_to }
  claim every day: Date {
    result.has(day)
      == (last_watered is none and (day < today or rainy_days.any(rainy => day <= rainy)))
  }

  if last_watered is not none { return MissedRain {} }
  var days: List<Date> = rainy_days
  if today.plus_days(-1) is some(yesterday) { days.push(yesterday) }
  MissedRain { up_to: days.max() }
}

// What a pot has missed once she has edited it `today`, whether or not that moved it.
pub fn MissedRain.after_edit(
  self,
  was_sheltered: Bool,
  is_sheltered: Bool,
  today: Date,
  rainy_days: [Date],
) -> MissedRain {
  claim if was_sheltered and @fresh_sheltering(today) is none {
    result.up_to is some(missed)
      and today <= missed
      and rainy_days.all(day => day <= missed)
      and (@up_to else missed) <= missed
      and (missed == today or rainy_days.has(missed) or @up_to == missed)
  } else {
    result.up_to == @up_to
  }

  claim every day: Date {
    is_newly_missed = was_sheltered
      and not is_sheltered
      and @fresh_sheltering(today) is some(it)
      and today <= day
      and (day <= it.day or rainy_days.has(day))
      and not it.rainy_days.has(day)
    result.single_days.has(day) == (@single_days.has(day) or is_newly_missed)
  }

  // Another edit in between doesn't stop her from taking the sheltering back.
  claim if was_sheltered and is_sheltered and @fresh_sheltering(today) is not none {
    result == self
  }

  match (was_sheltered, is_sheltered, @fresh_sheltering(today)) {
    (false, true, _) => MissedRain { ..self, sheltering: Sheltering { day: today, rainy_days } }
    (true, false, some(sheltering)) => @taken_back(sheltering, today, rainy_days)
    (true, _, none) => @sheltered_through(today, rainy_days)
    (false, false, _) | (true, true, some(_)) => self
  }
}

// She can take a sheltering back until the date moves on.
fn MissedRain.fresh_sheltering(self, today: Date) -> Sheltering? {
  sheltering = try @sheltering
  if today <= sheltering.day { sheltering } else { none }
}

// The pot keeps the rain that it had, and misses only what may have fallen meanwhile. That's
// today's at most, unless she has moved to an earlier time zone.
fn MissedRain.taken_back(
  self,
  sheltering: Sheltering,
  today: Date,
  rainy_days: [Date],
) -> MissedRain {
  meanwhile = today.through(sheltering.day) + rainy_days.filter(day => day > sheltering.day)
  missed = meanwhile.filter(day => not sheltering.rainy_days.has(day) and not @single_days.has(day))
  MissedRain { ..self, single_days: @single_days + missed, sheltering: none }
}

// Today's rain may have come before the edit, so the pot misses that too. After a move to an
// earlier time zone, it may also have missed rain that's dated after today.
fn MissedRain.sheltered_through(self, today: Date, rainy_days: [Date]) -> MissedRain {
  last_missed = max(rainy_days.max() else today, @up_to else today)
  MissedRain { ..self, up_to: max(today, last_missed), sheltering: none }
}
