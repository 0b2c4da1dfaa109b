// Setting up a patio, finding the ones that a user looks after, and the gardener's own settings.
import calls { Edit }
import time { Date }
import server/backend { Now, Tx, User }
import server/private_rows { Private }
import ./access
import ./account
import ./as_saved
import ./daily_limits
import ./garden
import ./garden { Limit, Patio }
import ./state { State }
import ./wilting

// What every screen of a patio needs to know.
pub data Overview {
  key id: Text,
  gardener: Text,
  is_gardener: Bool,
  has_helpers: Bool,
  today: Date,
}

export query overview(user: User, db: State, now: Now, patio_id: Text) -> Overview {
  overview_of(db, access.viewer(db, user, patio_id), now)
}

export query mine(user: User, db: State, now: Now) -> List<Overview> {
  claim if succeeds {
    every patio in result { patio.id == user.id or db.helpers.has((patio.id, user.id)) }
  }

  access.patio_ids(db, user).map(id => overview_of(db, access.viewer(db, user, id), now))
}

fn overview_of(db: State, viewer: access.Viewer, now: Moment) -> Overview {
  Overview {
    id: viewer.patio_id,
    gardener: account.name_of(db, viewer.patio_id),
    is_gardener: viewer.is_gardener,
    has_helpers: not viewer.helper_ids(db).is_empty(),
    today: viewer.today(db, now),
  }
}

// Returns the new patio's id.
export mutation set_up(edit db: State, edit tx: Tx, zone: Text, usual_limit: Limit) -> Text {
  claim if succeeds { as_saved.patio(db, result) == Patio { zone, usual_limit } }

  if db.patios.has(tx.user_id) { fail calls.invalid("You've already set up your patio.") }
  check_zone(zone)
  db.patios.insert(tx.user_id, Private(tx.user_id, Patio { zone, usual_limit }))
  tx.user_id
}

pub data Settings { usual_limit: Limit, zone: Text }

export query settings(user: User, db: State, patio_id: Text) -> Settings {
  patio = access.viewer(db, user, patio_id).patio(db)
  Settings { usual_limit: patio.usual_limit, zone: patio.zone }
}

export mutation set_usual_limit(
  user: User,
  edit db: State,
  patio_id: Text,
  change: Edit<Limit>,
) -> Limit {
  claim if succeeds {
    as_saved.patio(old db, patio_id) is some(was)
      and result == change.over(was.usual_limit)
      and as_saved.patio(db, patio_id) == Patio { ..was, usual_limit: result }
  }

  var patio = access.gardener(db, user, patio_id).patio(db)
  patio.usual_limit = change.over(patio.usual_limit)
  db.patios.put(patio_id, Private(patio_id, patio))
  patio.usual_limit
}

export mutation set_todays_limit(
  user: User,
  edit db: State,
  now: Now,
  patio_id: Text,
  limit: Limit,
) {
  claim succeeds == (user.id == patio_id and (old db).patios.has(patio_id))
  claim if succeeds {
    as_saved.patio(old db, patio_id) is some(was)
      and as_saved.has_chosen(db, patio_id, was, was.today(now), was.today(now), limit)
  }

  claim if succeeds and limit == 0 and as_saved.date(old db, patio_id, now) is some(today) {
    as_saved.is_sure_to_rest(db, patio_id, today, today)
  }

  var patio = access.gardener(db, user, patio_id).patio(db)
  daily_limits.choose(edit patio, patio.today(now), limit)
  db.patios.put(patio_id, Private(patio_id, patio))
}

pub type Nudge = down | up

// This starts from the saved limit, so "lower" can't raise it from a screen that's behind.
export mutation nudge_todays_limit(
  user: User,
  edit db: State,
  now: Now,
  patio_id: Text,
  nudge: Nudge,
) {
  claim if succeeds and as_saved.patio(old db, patio_id) is some(was) {
    wanted = as_saved.limit(was, was.today(now)) + (if nudge is :up { 1 } else { -1 })
    if 0 <= wanted <= 99 {
      as_saved.has_chosen(db, patio_id, was, was.today(now), was.today(now), wanted)
    } else {
      identical(db, old db)
    }
  }

  claim if succeeds and nudge is :down and as_saved.patio(old db, patio_id) is some(was) {
    today = was.today(now)
    as_saved.limit(was, today) != 1 or as_saved.is_sure_to_rest(db, patio_id, today, today)
  }

  var patio = access.gardener(db, user, patio_id).patio(db)
  today = patio.today(now)
  step = if nudge is :up { 1 } else { -1 }
  daily_limits.choose(edit patio, today, Limit.of(patio.limit_on(today) + step) else return)
  db.patios.put(patio_id, Private(patio_id, patio))
}

export mutation set_zone(user: User, edit db: State, now: Now, patio_id: Text, zone: Text) {
  // She's never asked for more than she was just before, or than she chose for any day to come.
  claim if succeeds and as_saved.patio(old db, patio_id) is some(was) {
    as_saved.patio(db, patio_id) is some(moved)
      and as_saved.limit(moved, moved.today(now)) <= as_saved.limit(was, was.today(now))
      and every day: Date {
        day < moved.today(now) or as_saved.limit(moved, day) <= as_saved.limit(was, day)
      }
  }

  // Every choice keeps its date. Only the new date, and any others that she has gone back over, can
  // have their limits cut, and those go no lower than hers was just before.
  claim if succeeds and as_saved.patio(old db, patio_id) is some(was) {
    as_saved.patio(db, patio_id) is some(moved)
      and identical(moved, Patio { ..was, zone, chosen_limits: moved.chosen_limits })
      and every day: Date {
        before = as_saved.limit(was, was.today(now))
        is_brought_in = day == moved.today(now) or moved.today(now) < day < was.today(now)
        if is_brought_in and as_saved.limit(was, day) > before {
          as_saved.limit(moved, day) == before
        } else {
          moved.chosen_limits.get(day) == was.chosen_limits.get(day)
        }
      }
  }

  gardener = access.gardener(db, user, patio_id)
  saved = gardener.patio(db)
  check_zone(zone)
  var patio = Patio { ..saved, zone }
  (old_today, today) = (saved.today(now), patio.today(now))
  daily_limits.cut_for_move(edit patio, old_today, today)
  if today < old_today { wilting.move_marks_back(edit db, gardener, now, today) }
  spec cut = patio
  db.patios.put(patio_id, Private(patio_id, patio))
  prove identical(as_saved.patio(db, patio_id), some(cut))
}

fn check_zone(zone: Str) {
  if not garden.is_known_zone(zone) {
    fail calls.invalid("We don't know your device's time zone. Check its date and time settings.")
  }
}
