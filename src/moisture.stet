// How long each pot will stay moist.
import time { Date }
import ./garden { Pot, PotDetails }

// The last time that a pot's soil was wetted.
pub data Soaking { day: Date, was_rain: Bool = false }

// A pot as it is on one day. `days_left` is 0 on the day that it dries out, and then goes below 0.
pub data PotState {
  key id: Text,
  details: PotDetails,
  days_left: Int,
  last_soaking: Soaking? = none,
  is_wilting: Bool = false,
}

pub fn PotState.is_dry(self) -> Bool { @days_left <= 0 }

// Watering a pot again on the day that it was soaked wouldn't make it last any longer.
pub fn PotState.can_be_topped_up(self) -> Bool { 0 < @days_left < @details.moist_days }

pub fn PotState.pass_day(edit self, is_watered: Bool) {
  @days_left = (if is_watered { @details.moist_days } else { @days_left }) - 1
  if is_watered { @is_wilting = false }
}

// Whether a wilting mark holds today. One that a change of time zone has left ahead waits for its
// day, as rain does.
pub fn mark_lasts(marked_on: Date, last_soaking: Soaking?, today: Date) -> Bool {
  marked_on <= today and not (last_soaking is some(soaking) and soaking.day >= marked_on)
}

// `last_ticked` is the latest day on which anyone ticked this pot off.
pub fn state_of(
  id: Str,
  pot: Pot,
  last_ticked: Date?,
  rainy_days: [Date],
  today: Date,
) -> PotState {
  claim result.id == id and result.details == pot.details

  // Its days are counted from the latest on which it was watered or rained on.
  claim every day: Date {
    if pot.watered_before_adding == day
        or last_ticked == day
        or got_rain(pot, rainy_days, today, day) {
      result.last_soaking is some(latest) and day <= latest.day
    }
  }

  claim if result.last_soaking is some(latest) {
    latest.was_rain == (pot.watered_before_adding != latest.day and last_ticked != latest.day)
      and (not latest.was_rain or got_rain(pot, rainy_days, today, latest.day))
  }

  claim result.days_left == days_left_after(pot, result.last_soaking, today)
  claim result.is_wilting == (wilting_since(pot, result.last_soaking, today) is not none)

  last_watered = later_of(pot.watered_before_adding, last_ticked)
  last_rain = rainy_days.filter(day => day <= today and was_rained_on(pot, day)).max()
  last_soaking =
    later_of(last_watered, last_rain).map(day => Soaking { day, was_rain: last_watered != day })
  var days_left = match last_soaking {
    some(soaking) => pot.details.moist_days - time.days_between(soaking.day, today)
    none => min(0, time.days_between(today, pot.added_on))
  }

  first_mark = pot.wilting_marks.filter(day => mark_lasts(day, last_soaking, today)).min()
  if first_mark is some(day) { days_left = min(days_left, time.days_between(today, day)) }
  PotState { id, details: pot.details, days_left, last_soaking, is_wilting: first_mark is not none }
}

// Whether rain on `day` counts for the pot, as of `today`.
pub spec fn got_rain(pot: Pot, rainy_days: [Date], today: Date, day: Date) -> Bool {
  rainy_days.has(day)
    and day <= today
    and not pot.details.is_sheltered
    and not (pot.missed_rain.up_to is some(missed) and day <= missed)
    and not pot.missed_rain.single_days.has(day)
}

// A pot dries out `moist_days` after it's soaked. If it never was, it has been dry since it was
// added. A wilting pot has been dry since it was marked, unless it dried before that.
pub spec fn days_left_after(pot: Pot, soaking: Soaking?, today: Date) -> Int {
  dries_on = match soaking {
    some(it) => it.day.day_number() + pot.details.moist_days
    none => min(pot.added_on.day_number(), today.day_number())
  }

  match wilting_since(pot, soaking, today) {
    some(marked_on) => min(dries_on, marked_on.day_number()) - today.day_number()
    none => dries_on - today.day_number()
  }
}

// The earliest of her marks that was made after the pot was last soaked.
pub spec fn wilting_since(pot: Pot, soaking: Soaking?, today: Date) -> Date? {
  pot.wilting_marks
    .filter(day => match soaking {
      some(it) => it.day < day <= today
      none => day <= today
    })
    .min()
}

fn was_rained_on(pot: Pot, day: Date) -> Bool {
  not pot.details.is_sheltered and not pot.missed_rain.has(day)
}

fn later_of(first: Date?, second: Date?) -> Date? {
  (some(a), some(b)) = (first, second) else return if first is none { second } else { first }
  if a < b { b } else { a }
}

// However much it rains, a sheltered pot is just as it would be if it had never rained.
pub proof fn rain_never_counts_under_shelter(
  id: Str,
  pot: Pot,
  ticked: Date?,
  rain: [Date],
  today: Date,
) {
  claim if pot.details.is_sheltered {
    state_of(id, pot, ticked, rain, today) == state_of(id, pot, ticked, [], today)
  }
}

// Nor does moving a pot into the open give it the rain that it missed. Unless it was sheltered that
// same day, it's just as it would be if the only rain had come after the move, whatever is entered.
pub proof fn missed_rain_never_counts(
  id: Str,
  pot: Pot,
  details: PotDetails,
  moved_on: Date,
  rain_by_then: [Date],
  ticked: Date?,
  rain: [Date],
  today: Date,
) {
  require pot.details.is_sheltered
  require not (pot.missed_rain.sheltering is some(it) and moved_on <= it.day)

  spec moved = pot.changed_to(details, moved_on, rain_by_then)
  spec later_rain = rain.filter(day => day > moved_on and not rain_by_then.has(day))
  claim state_of(id, moved, ticked, rain, today) == state_of(id, moved, ticked, later_rain, today)
}

// A pot that she shelters, and puts back before the date has moved on, keeps the rain of earlier
// days and all that had been entered. It gets none that may have fallen while it was sheltered.
pub proof fn a_slip_loses_no_rain(
  pot: Pot,
  by_mistake: PotDetails,
  sheltered_on: Date,
  rain_before: [Date],
  details: PotDetails,
  back_on: Date,
  rain_by_then: [Date],
  rain: [Date],
  today: Date,
) {
  require not pot.details.is_sheltered and by_mistake.is_sheltered and not details.is_sheltered
  require back_on <= sheltered_on

  spec in_shelter = pot.changed_to(by_mistake, sheltered_on, rain_before)
  spec back = in_shelter.changed_to(details, back_on, rain_by_then)
  claim every day: Date {
    may_have_missed =
      back_on <= day and (day <= sheltered_on or rain_by_then.has(day)) and not rain_before.has(day)
    got_rain(back, rain, today, day) == (got_rain(pot, rain, today, day) and not may_have_missed)
  }
}

// Rain never leaves a pot drier than it would have been.
pub proof fn rain_never_dries_a_pot(id: Str, pot: Pot, ticked: Date?, rain: [Date], today: Date) {
  claim state_of(id, pot, ticked, rain, today).days_left
    >= state_of(id, pot, ticked, [], today).days_left
}

// A pot that needed water when she added it goes on needing it until it's ticked off or it rains.
pub proof fn dry_pot_waits_for_water(id: Str, pot: Pot, rain: [Date], today: Date) {
  require pot.watered_before_adding is none and rain.all(day => day < pot.added_on)

  claim state_of(id, pot, none, rain, today).days_left <= 0
}
