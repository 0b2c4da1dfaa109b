// How long each pot will stay moist.
import time { Date }
import ./garden { Pot, PotDetails }

// The last time that a pot's soil was wetted.
pub data Soaking { day: Date, was_rain: Bool = false }

// A pot as it is on one day. `days_left` is 0 on the day that it dries out, and then goes below 0.
pub data PotState {
  key id: Text,
  details: PotDetails,
  days_left: Int,
  last_soaking: Soaking? = none,
}

pub fn PotState.is_dry(self) -> Bool { @days_left <= 0 }

// `last_ticked` is the latest day on which anyone ticked this pot off.
pub fn state_of(id: Str, pot: Pot, last_ticked: Date?, today: Date) -> PotState {
  last_soaking = later_of(pot.watered_before_adding, last_ticked).map(day => Soaking { day })
  days_left = match last_soaking {
    some(soaking) => pot.details.moist_days - time.days_between(soaking.day, today)
    none => min(0, time.days_between(today, pot.added_on))
  }

  PotState { id, details: pot.details, days_left, last_soaking }
}

fn later_of(first: Date?, second: Date?) -> Date? {
  (some(a), some(b)) = (first, second) else return if first is none { second } else { first }
  if a < b { b } else { a }
}
