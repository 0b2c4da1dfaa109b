// The records that describe a patio. A form shows the message that follows each `where`.
import calls
import time { Date }
import tzdata
import server/store
import ../share/limits { days_on_record, max_effort, max_limit, max_moist_days }
import ./old_patio { PatioV1 }

// The most effort that the gardener will spend in a day. 0 is a day of rest.
pub type Limit = Int where 0 <= it <= max_limit, "Choose a limit from 0 to 99 points."

// `zone` is the name of the time zone that the patio's days follow.
pub data Patio {
  zone: Text,
  usual_limit: Limit,
  chosen_limits: Map<Date, Limit> = Map(),  // Past ones stay, since a change of zone can go back.
  rainy_days: List<Date> = [],
  visits: List<Date> = [],  // Past ones stay too.
}

pub Patio is store.Row {
  version = 2
  fn upgrade(take old: PatioV1) -> Patio { old.upgraded() }
}

pub fn Patio.limit_on(self, day: Date) -> Limit { @chosen_limits.get(day) else @usual_limit }

// Choosing her usual limit takes back any other, so that the day follows a change to the usual one.
// A rest day is always kept.
pub fn Patio.choose_limit(edit self, day: Date, limit: Limit) {
  claim identical(self, Patio { ..old self, chosen_limits: @chosen_limits })
  claim @limit_on(day) == limit and @chosen_limits.has(day) == (limit == 0 or limit != @usual_limit)
  claim every other: Date {
    other == day or @chosen_limits.get(other) == (old @chosen_limits).get(other)
  }

  if limit == @usual_limit and limit > 0 {
    _ = @chosen_limits.swap_remove(day)
  } else {
    @chosen_limits[day] = limit
  }
}

pub fn Patio.choose_limits(edit self, first: Date, last: Date, limit: Limit) {
  claim identical(self, Patio { ..old self, chosen_limits: @chosen_limits })
  claim every day: Date {
    if first <= day <= last {
      @limit_on(day) == limit and @chosen_limits.has(day) == (limit == 0 or limit != @usual_limit)
    } else {
      @chosen_limits.get(day) == (old @chosen_limits).get(day)
    }
  }

  for at, day in first.through(last) {
    invariant identical(self, Patio { ..old self, chosen_limits: @chosen_limits })
    invariant every other: Date {
      if 0 <= time.days_between(first, other) < at {
        @limit_on(other) == limit
          and @chosen_limits.has(other) == (limit == 0 or limit != @usual_limit)
      } else {
        @chosen_limits.get(other) == (old @chosen_limits).get(other)
      }
    }

    @choose_limit(day, limit)
  }
}

// Lowers to `most` each limit from `first` through `last` that's higher. Unless she chose `most`,
// such a day follows her usual limit, so this never makes a rest day that she didn't ask for.
pub fn Patio.cap_limits(edit self, first: Date, last: Date, most: Limit, is_chosen: Bool) {
  proved require is_chosen or most == @usual_limit

  claim identical(self, Patio { ..old self, chosen_limits: @chosen_limits })
  claim every day: Date {
    if first <= day <= last and (old self).limit_on(day) > most {
      @limit_on(day) == most
    } else {
      @chosen_limits.get(day) == (old @chosen_limits).get(day)
    }
  }

  for at, day in first.through(last) {
    invariant identical(self, Patio { ..old self, chosen_limits: @chosen_limits })
    invariant every other: Date {
      if 0 <= time.days_between(first, other) < at and (old self).limit_on(other) > most {
        @limit_on(other) == most
      } else {
        @chosen_limits.get(other) == (old @chosen_limits).get(other)
      }
    }

    if @limit_on(day) <= most { continue }
    if is_chosen { @choose_limit(day, most) } else { _ = @chosen_limits.swap_remove(day) }
  }
}

// The first day after `day` that isn't a rest day, if there is one.
pub fn Patio.working_day_after(self, day: Date) -> Date? {
  last_chosen = max(day, @chosen_limits.keys().max() else day)
  days = (try day.plus_days(1)).through(try last_chosen.plus_days(1))
  days.first_where(later => @limit_on(later) > 0)
}

pub fn is_known_zone(name: Str) -> Bool { tzdata.load(name) is not none }

pub fn Patio.today(self, now: Moment) -> Date {
  zone = tzdata.load(@zone) else panic("a zone is checked before it's saved")
  zone.to_local(now).date
}

pub type PotName = Text
  where not it.is_blank() and it.char_count() <= 40, "Enter a name of up to 40 characters."

pub type Place = Text where it.char_count() <= 60, "Keep the place to 60 characters."
pub type Note = Text where it.char_count() <= 200, "Keep the note to 200 characters."
pub type MoistDays = Int where 1 <= it <= max_moist_days, "Choose from 1 to 60 days."
pub type Effort = Int where 1 <= it <= max_effort, "Choose from 1 to 5 points."

// This only decides how a pot is drawn.
pub type Plant = flowers | herb | vegetable | shrub | trailing | succulent

// What the gardener says about a pot.
pub data PotDetails {
  name: PotName,
  place: Place = "",
  plant: Plant = :flowers,
  moist_days: MoistDays = 3,
  effort: Effort = 2,
  is_sheltered: Bool = false,
  is_out_of_reach: Bool = false,
  note: Note = "",
}

// The day that she moved a pot under shelter, and the rain that had been entered by then.
pub data Sheltering { day: Date, rainy_days: List<Date> }

pub data Pot {
  details: PotDetails,
  added_on: Date,
  watered_before_adding: Date?,

  // The pot is known to have missed the rain up to this day, since it was under shelter until then,
  // or was dry after it.
  rain_counts_after: Date? = none,

  // Single days whose rain it has missed as well, by being sheltered and put back at once.
  missed_rain: List<Date> = [],

  // This is set when she shelters it, and cleared when it's put back, or edited on a later day.
  sheltering: Sheltering? = none,

  // The days on which she marked it as wilting. A mark that has ended stays, since the watering or
  // rain that ended it may be taken back.
  wilting_marks: List<Date> = [],
}

// The pot's sheltering, if the date hasn't moved on since, so that she can still take it back.
pub fn Pot.fresh_sheltering(self, today: Date) -> Sheltering? {
  sheltering = try @sheltering
  if @details.is_sheltered and today <= sheltering.day { sheltering } else { none }
}

// Rain on the day of a move into the open may have come before it, so that day doesn't count. After
// a move to an earlier time zone, the pot may also have missed rain that's dated after today. But a
// pot that has only just been sheltered keeps the earlier days' rain, and any that it already had.
pub fn Pot.changed_to(self, details: PotDetails, today: Date, rainy_days: [Date]) -> Pot {
  claim result == Pot {
    ..self,
    details,
    rain_counts_after: result.rain_counts_after,
    missed_rain: result.missed_rain,
    sheltering: result.sheltering,
  }

  claim if @details.is_sheltered and @fresh_sheltering(today) is none {
    result.rain_counts_after is some(missed)
      and today <= missed
      and rainy_days.all(day => day <= missed)
      and (@rain_counts_after else missed) <= missed
      and (missed == today or rainy_days.has(missed) or @rain_counts_after == missed)
  } else {
    result.rain_counts_after == @rain_counts_after
  }

  claim every day: Date {
    is_newly_missed = @fresh_sheltering(today) is some(it)
      and not details.is_sheltered
      and today <= day
      and (day <= it.day or rainy_days.has(day))
      and not it.rainy_days.has(day)
    result.missed_rain.has(day) == (@missed_rain.has(day) or is_newly_missed)
  }

  // Another edit in between doesn't stop her from taking the sheltering back.
  claim if @fresh_sheltering(today) is not none and details.is_sheltered {
    result == Pot { ..self, details }
  }

  var changed = Pot { ..self, details, sheltering: none }
  if not @details.is_sheltered {
    if details.is_sheltered { changed.sheltering = Sheltering { day: today, rainy_days } }
  } else if @fresh_sheltering(today) is some(sheltering) {
    if details.is_sheltered { return Pot { ..self, details } }
    missed = sheltering.days_missed(today, rainy_days)
    changed.missed_rain += missed.filter(day => not @missed_rain.has(day))
  } else {
    last_missed = max(rainy_days.max() else today, @rain_counts_after else today)
    changed.rain_counts_after = max(today, last_missed)
  }

  changed
}

// The days whose rain may have fallen while the pot was sheltered, if it's put back `today`. That's
// today at most, unless she has moved to an earlier time zone.
fn Sheltering.days_missed(self, today: Date, rainy_days: [Date]) -> List<Date> {
  days = today.through(@day) + rainy_days.filter(day => day > @day)
  days.filter(day => not @rainy_days.has(day))
}

// This keeps the pot's name and effort as they were, since it may later be changed or removed.
pub data Watering { pot_name: PotName, effort: Effort, by_someone_else: Bool }

// ## The days that watering and rain can be entered for

pub fn first_day_on_record(today: Date) -> Date {
  today.plus_days(1 - days_on_record) else panic("today isn't in the year 0")
}

pub fn check_on_record(day: Date, today: Date) {
  claim if succeeds { day <= today }

  if day > today { fail calls.invalid("That day hasn't come yet.") }
  check_not_too_old(day, today)
}

pub fn check_not_too_old(day: Date, today: Date) {
  if day < first_day_on_record(today) {
    fail calls.invalid("Only the last {days_on_record} days can be changed.")
  }
}
