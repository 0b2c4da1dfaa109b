// The gardener's marks on pots that are wilting sooner than expected.
import calls
import time { Date }
import server/backend { Now, User }
import server/private_rows { Private }
import ./access { Viewer }
import ./garden { Pot }
import ./moisture { PotState }
import ./state { State }

export mutation set(
  user: User,
  edit db: State,
  now: Now,
  patio_id: Text,
  pot_id: Text,
  is_wilting: Bool,
) {
  gardener = access.gardener(db, user, patio_id)
  patio = gardener.patio(db)
  today = patio.today(now)
  var pot = gardener.pot(db, pot_id)
  state = moisture.state_of(pot_id, pot, gardener.last_ticked(db, pot_id), patio.rainy_days, today)
  if state.is_wilting == is_wilting { return }
  if is_wilting {
    check_not_soaked(state, today)
    pot.wilting_marks.push(today)
  } else {
    pot.wilting_marks.retain(day => not moisture.mark_lasts(day, state.last_soaking, today))
  }

  db.pots.put((patio_id, pot_id), Private(patio_id, pot))
}

// Today's watering or rain would end the mark at once.
fn check_not_soaked(pot: PotState, today: Date) {
  if not was_soaked_since(pot, today) { return }
  how = if pot.last_soaking?.was_rain == true { "rained on" } else { "watered" }
  fail calls.invalid("It was {how} today, so it can't be marked as wilting.")
}

fn was_soaked_since(pot: PotState, day: Date) -> Bool {
  pot.last_soaking is some(soaking) and soaking.day >= day
}

// For a move to an earlier time zone. A mark that's left ahead would outlast the next watering, so
// it takes the new date, unless the pot has had water since then, which would end it.
pub fn move_marks_back(edit db: State, gardener: Viewer, old_today: Date, today: Date) {
  rain = copy gardener.patio(db).rainy_days
  for (id, pot) in gardener.pots(db) {
    if pot.wilting_marks.all(day => day <= today) { continue }
    state = moisture.state_of(id, pot, gardener.last_ticked(db, id), rain, old_today)
    if was_soaked_since(state, today) { continue }
    moved = Pot { ..pot, wilting_marks: pot.wilting_marks.map(day => min(day, today)) }
    db.pots.put((gardener.patio_id, id), Private(gardener.patio_id, moved))
  }
}
