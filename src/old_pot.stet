// A pot as it was saved when the rain that it had missed was spread over several of its fields.
import time { Date }
import server/store
import ./garden { Pot, PotDetails }
import ./missed_rain { MissedRain, Sheltering }

pub data PotV1 {
  details: PotDetails,
  added_on: Date,
  watered_before_adding: Date?,
  rain_counts_after: Date? = none,
  missed_rain: List<Date> = [],
  sheltering: Sheltering? = none,
  wilting_marks: List<Date> = [],
}

pub PotV1 is store.Row

// A pot that was added as dry had also missed the days before `added_on`, though no field said so.
pub fn PotV1.upgraded(self) -> Pot {
  claim (result.details, result.added_on, result.watered_before_adding, result.wilting_marks)
    == (@details, @added_on, @watered_before_adding, @wilting_marks)
  claim result.missed_rain.sheltering == @sheltering
  claim every day: Date {
    result.missed_rain.has(day)
      == ((@rain_counts_after is some(last) and day <= last)
        or @missed_rain.has(day)
        or (@watered_before_adding is none and day < @added_on))
  }

  var up_to = @rain_counts_after
  if @watered_before_adding is none and @added_on.plus_days(-1) is some(day_before) {
    up_to = max(day_before, up_to else day_before)
  }

  Pot {
    details: @details,
    added_on: @added_on,
    watered_before_adding: @watered_before_adding,
    missed_rain: MissedRain { up_to, single_days: @missed_rain, sheltering: @sheltering },
    wilting_marks: @wilting_marks,
  }
}
