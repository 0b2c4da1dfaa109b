// The gardener's marks on pots that are wilting sooner than expected.
import calls
import time { Date }
import server/backend { Now, User }
import server/private_rows { Private }
import ./access { Viewer }
import ./as_saved
import ./garden { Pot }
import ./gauge { Gauge }
import ./moisture { PotState }
import ./state { State }

export mutation set(
  user: User,
  edit db: State,
  now: Now,
  patio_id: Text,
  pot_id: Text,
  is_wilting: Bool,
) {
  // Only she may, and she's refused only a mark on a pot that has had water today.
  claim succeeds
    == (user.id == patio_id
      and (old db).pots.has((patio_id, pot_id))
      and as_saved.date(old db, patio_id, now) is some(today)
      and not (is_wilting and as_saved.was_soaked_since(old db, patio_id, pot_id, today, today)))

  // Nothing changes but this pot's marks.
  claim if succeeds {
    identical(db, State { ..old db, pots: db.pots })
      and db.pots.differs_only_at(old db.pots, (patio_id, pot_id))
      and as_saved.pot(old db, patio_id, pot_id) is some(was)
      and as_saved.pot(db, patio_id, pot_id) is some(saved)
      and saved == Pot { ..was, wilting_marks: saved.wilting_marks }
  }

  // The pot is then as she said. If it already was, nothing is saved.
  claim if succeeds and as_saved.date(old db, patio_id, now) is some(today) {
    as_saved.is_wilting(db, patio_id, pot_id, today) == is_wilting
      and (as_saved.is_wilting(old db, patio_id, pot_id, today) != is_wilting
        or identical(db, old db))
  }

  // A new mark is for today, and one that has ended is kept, so that it can come back.
  claim if succeeds
      and as_saved.date(old db, patio_id, now) is some(today)
      and as_saved.pot(old db, patio_id, pot_id) is some(was)
      and as_saved.pot(db, patio_id, pot_id) is some(saved) {
    (every day in saved.wilting_marks {
      was.wilting_marks.has(day) or (is_wilting and day == today)
    })
      and (every day in was.wilting_marks {
        saved.wilting_marks.has(day)
          or not (is_wilting or as_saved.was_soaked_since(old db, patio_id, pot_id, today, day))
      })
  }

  gardener = access.gardener(db, user, patio_id)
  gauge = Gauge(db, gardener, now)
  today = gauge.today
  var pot = gardener.pot(db, pot_id)
  state = gauge.read(db, pot_id, pot)
  prove as_saved.is_true_to_record(db, patio_id, today, state)
  if state.is_wilting == is_wilting { return }
  if is_wilting {
    check_not_soaked(state, today)
    pot.wilting_marks.push(today)
  } else {
    pot.wilting_marks.retain(day => not moisture.mark_lasts(day, state.last_soaking, today))
  }

  spec marked = pot
  db.pots.put((patio_id, pot_id), Private(patio_id, pot))
  prove as_saved.pot(db, patio_id, pot_id) == marked
  prove every day: Date {
    as_saved.was_soaked_since(db, patio_id, pot_id, today, day) == was_soaked_since(state, day)
  }
}

// Today's watering or rain would end the mark at once.
fn check_not_soaked(pot: PotState, today: Date) {
  if not was_soaked_since(pot, today) { return }
  how = if pot.last_soaking?.was_rain == true { "rained on" } else { "watered" }
  fail calls.invalid("It was {how} today, so it can't be marked as wilting.")
}

fn was_soaked_since(pot: PotState, day: Date) -> Bool {
  pot.last_soaking is some(soaking) and soaking.day >= day
}

// For a move back to `today`, before the new zone is saved. A mark that's left ahead would outlast
// the next watering, so it takes the new date, unless the pot has had water since then, which would
// end it.
pub fn move_marks_back(edit db: State, gardener: Viewer, now: Moment, today: Date) {
  claim identical(db, State { ..old db, pots: db.pots })
  claim only_marks_differ(old db, db, gardener.patio_id)

  gauge = Gauge(db, gardener, now)
  for (id, pot) in gardener.pots(db) {
    invariant identical(db, State { ..old db, pots: db.pots })
    invariant only_marks_differ(old db, db, gardener.patio_id)

    if pot.wilting_marks.all(day => day <= today) { continue }
    if was_soaked_since(gauge.read(db, id, pot), today) { continue }
    moved = Pot { ..pot, wilting_marks: pot.wilting_marks.map(day => min(day, today)) }
    db.pots.put((gardener.patio_id, id), Private(gardener.patio_id, moved))
  }
}

// Whether the pots are as they were, apart from the marks on that patio's.
spec fn only_marks_differ(before: State, after: State, patio_id: Str) -> Bool {
  every key: (Text, Text) {
    identical(after.pots.row(key), before.pots.row(key))
      or (key.0 == patio_id
        and as_saved.pot(before, key.0, key.1) is some(was)
        and as_saved.pot(after, key.0, key.1) is some(saved)
        and saved == Pot { ..was, wilting_marks: saved.wilting_marks })
  }
}
