// The days that the gardener marks on her calendar.
import time { Date }
import server/backend { Now, User }
import server/private_rows { Private }
import ./access
import ./as_saved
import ./daily_limits
import ./dates
import ./garden { Limit, Patio }
import ./state { State }

// Older rainy days are dropped. A pot goes by the latest rain that reached it, so an older one
// matters only if she takes back the newer, which she can do for just the last 14 days.
const rainy_days_kept = 60

pub data Marks {
  rainy_days: List<Date>,
  visits: List<Date>,
  usual_limit: Limit,
  chosen_limits: Map<Date, Limit>,
}

export query marks(user: User, db: State, now: Now, patio_id: Text) -> Marks {
  claim if succeeds {
    as_saved.patio(db, patio_id) is some(saved) and every day: Date {
      day < saved.today(now)
        or (result.chosen_limits.get(day) else result.usual_limit) == as_saved.limit(saved, day)
    }
  }

  claim if succeeds {
    as_saved.patio(db, patio_id) is some(saved) and every day: Date {
      result.visits.has(day) == (day >= saved.today(now) and saved.visits.has(day))
    }
  }

  patio = access.viewer(db, user, patio_id).patio(db)
  today = patio.today(now)
  var chosen_limits = copy patio.chosen_limits
  chosen_limits.retain((day, _) => day >= today)
  Marks {
    rainy_days: patio.rainy_days.filter(day => day >= dates.first_day_on_record(today)),
    visits: patio.visits.filter(day => day >= today),
    usual_limit: patio.usual_limit,
    chosen_limits,
  }
}

// Sets her limit for each day from `first` through `last`.
export mutation set_limits(
  user: User,
  edit db: State,
  now: Now,
  patio_id: Text,
  first: Date,
  last: Date,
  limit: Limit,
) {
  claim succeeds
    == (user.id == patio_id
      and as_saved.date(old db, patio_id, now) is some(today)
      and today <= first <= last
      and time.days_between(today, last) < 42)
  claim if succeeds {
    as_saved.patio(old db, patio_id) is some(was)
      and as_saved.has_chosen(db, patio_id, was, first, last, limit)
  }

  claim if succeeds and limit == 0 { as_saved.is_sure_to_rest(db, patio_id, first, last) }

  var patio = access.gardener(db, user, patio_id).patio(db)
  dates.check_can_book(first, last, patio.today(now), "Limits can be set")
  daily_limits.choose_run(edit patio, first, last, limit)
  spec chosen = patio
  db.patios.put(patio_id, Private(patio_id, patio))
  prove identical(as_saved.patio(db, patio_id), some(chosen))
}

export mutation set_rain(
  user: User,
  edit db: State,
  now: Now,
  patio_id: Text,
  day: Date,
  has_rained: Bool,
) {
  // Nothing but the rain changes, and no other day gets any. Only the oldest is ever dropped.
  claim if succeeds and as_saved.patio(old db, patio_id) is some(was) {
    as_saved.patio(db, patio_id) is some(saved)
      and saved == Patio { ..was, rainy_days: saved.rainy_days }
      and every other: Date {
        is_rainy = if other == day { has_rained } else { was.rainy_days.has(other) }
        saved.rainy_days.has(other) == is_rainy
          or (is_rainy and is_too_old_to_keep(other, saved.rainy_days))
      }
  }

  var patio = access.gardener(db, user, patio_id).patio(db)
  today = patio.today(now)
  if has_rained { dates.check_on_record(day, today) } else { dates.check_not_too_old(day, today) }
  mark(edit patio.rainy_days, day, has_rained)
  drop_oldest(edit patio.rainy_days)
  db.patios.put(patio_id, Private(patio_id, patio))
}

export mutation set_visit(
  user: User,
  edit db: State,
  now: Now,
  patio_id: Text,
  day: Date,
  is_coming: Bool,
) {
  // No other day's visit comes or goes, even a past one, since a change of zone can go back.
  claim if succeeds and as_saved.patio(old db, patio_id) is some(was) {
    as_saved.patio(db, patio_id) is some(saved)
      and saved == Patio { ..was, visits: saved.visits }
      and every other: Date {
        saved.visits.has(other) == (if other == day { is_coming } else { was.visits.has(other) })
      }
  }

  var patio = access.gardener(db, user, patio_id).patio(db)
  if is_coming {
    dates.check_can_book(day, day, patio.today(now), "Visits can be entered")
  }

  mark(edit patio.visits, day, is_coming)
  db.patios.put(patio_id, Private(patio_id, patio))
}

fn drop_oldest(edit days: List<Date>) {
  proved require every i in 0..days.size {
    every j in 0..i { days[j] <= days[i] }
  }

  claim every day in days { (old days).has(day) }
  claim every day in old days { days.has(day) or is_too_old_to_keep(day, days) }

  days.remove_range(0, max(0, days.size - rainy_days_kept))
}

spec fn is_too_old_to_keep(day: Date, kept: [Date]) -> Bool {
  kept.size == rainy_days_kept and kept.all(other => day <= other)
}

// Leaves the days in order, with none of them twice.
fn mark(edit days: List<Date>, day: Date, is_marked: Bool) {
  claim every other: Date {
    days.has(other) == (if other == day { is_marked } else { (old days).has(other) })
  }

  claim every i in 0..days.size {
    every j in 0..i { days[j] <= days[i] }
  }

  days.retain(other => other != day)
  if is_marked { days.push(day) }
  days.sort()
}
