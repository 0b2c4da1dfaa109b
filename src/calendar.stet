// The days that the gardener marks on her calendar.
import calls
import time { Date }
import server/backend { Now, User }
import server/private_rows { Private }
import ../share/limits { days_to_book }
import ./access
import ./garden
import ./state { State }

// Only the latest rain decides how moist a pot is, and this many can't all be taken back.
const rainy_days_kept = 60

pub data Marks { rainy_days: List<Date>, visits: List<Date> }

export query marks(user: User, db: State, now: Now, patio_id: Text) -> Marks {
  patio = access.viewer(db, user, patio_id).patio(db)
  today = patio.today(now)
  Marks {
    rainy_days: patio.rainy_days.filter(day => day >= garden.first_day_on_record(today)),
    visits: patio.visits.filter(day => day >= today),
  }
}

export mutation set_rain(
  user: User,
  edit db: State,
  now: Now,
  patio_id: Text,
  day: Date,
  has_rained: Bool,
) {
  var patio = access.gardener(db, user, patio_id).patio(db)
  today = patio.today(now)
  if has_rained { garden.check_on_record(day, today) } else { garden.check_not_too_old(day, today) }
  mark(edit patio.rainy_days, day, has_rained)
  patio.rainy_days.remove_range(0, max(0, patio.rainy_days.size - rainy_days_kept))
  db.patios.put(patio_id, Private(patio_id, patio))
}

export mutation set_visit(
  user: User,
  edit db: State,
  now: Now,
  patio_id: Text,
  day: Date,
  is_coming: Bool,
) {
  var patio = access.gardener(db, user, patio_id).patio(db)
  today = patio.today(now)
  if is_coming { check_can_book(day, today) }
  mark(edit patio.visits, day, is_coming)
  patio.visits.retain(visit => visit >= today)
  db.patios.put(patio_id, Private(patio_id, patio))
}

fn check_can_book(day: Date, today: Date) {
  if day < today { fail calls.invalid("That day has already passed.") }
  if time.days_between(today, day) >= days_to_book {
    fail calls.invalid("Visits can be entered for the next {days_to_book} days.")
  }
}

// Leaves the days in order, with none of them twice.
fn mark(edit days: List<Date>, day: Date, is_marked: Bool) {
  days.retain(other => other != day)
  if is_marked { days.push(day) }
  days.sort()
}
