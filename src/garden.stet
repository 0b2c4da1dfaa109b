// The records that describe a patio. A form shows the message that follows each `where`.
import time { Date }
import tzdata
import ../share/limits { max_limit }

// The most effort that the gardener will spend in a day. 0 is a day of rest.
pub type Limit = Int where 0 <= it <= max_limit, "Choose a limit from 0 to 99 points."

// `zone` is the name of the time zone that the patio's days follow.
pub data Patio { zone: Text, usual_limit: Limit }

pub fn is_known_zone(name: Str) -> Bool { tzdata.load(name) is not none }

pub fn Patio.today(self, now: Moment) -> Date {
  zone = tzdata.load(@zone) else panic("a zone is checked before it's saved")
  zone.to_local(now).date
}
