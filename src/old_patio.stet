// A patio as it was saved when she could choose a limit for only one day.
import time { Date }
import server/store
import ./garden { Limit, Patio }

pub data DayLimit { day: Date, limit: Limit }

pub data PatioV1 {
  zone: Text,
  usual_limit: Limit,
  day_limit: DayLimit? = none,
  rainy_days: List<Date> = [],
  visits: List<Date> = [],
}

pub PatioV1 is store.Row

// A lowered limit also held on the days before its own, which a move to an earlier time zone may
// have brought back. No two zones are more than two dates apart.
pub fn PatioV1.upgraded(self) -> Patio {
  var chosen_limits = Map<Date, Limit>()
  if @day_limit is some(chosen) {
    chosen_limits[chosen.day] = chosen.limit
    if chosen.limit < @usual_limit {
      if chosen.day.plus_days(-1) is some(day) { chosen_limits[day] = chosen.limit }
      if chosen.day.plus_days(-2) is some(day) { chosen_limits[day] = chosen.limit }
    }
  }

  Patio {
    zone: @zone,
    usual_limit: @usual_limit,
    chosen_limits,
    rainy_days: @rainy_days,
    visits: @visits,
  }
}
