// The gardener's marks on pots that are wilting sooner than expected.
import calls
import time { Date }
import server/backend { Now, User }
import server/private_rows { Private }
import ./access
import ./moisture { PotState }
import ./state { State }

export mutation set(
  user: User,
  edit db: State,
  now: Now,
  patio_id: Text,
  pot_id: Text,
  is_wilting: Bool,
) {
  gardener = access.gardener(db, user, patio_id)
  patio = gardener.patio(db)
  today = patio.today(now)
  var pot = gardener.pot(db, pot_id)
  state = moisture.state_of(pot_id, pot, gardener.last_ticked(db, pot_id), patio.rainy_days, today)
  if state.is_wilting == is_wilting { return }
  if is_wilting {
    check_not_soaked(state, today)
    pot.wilting_marks.push(today)
  } else {
    pot.wilting_marks.retain(day => not moisture.mark_lasts(day, state.last_soaking, today))
  }

  db.pots.put((patio_id, pot_id), Private(patio_id, pot))
}

// Today's watering or rain would end the mark at once.
fn check_not_soaked(pot: PotState, today: Date) {
  soaking = pot.last_soaking else return
  if soaking.day < today { return }
  how = if soaking.was_rain { "rained on" } else { "watered" }
  fail calls.invalid("It was {how} today, so it can't be marked as wilting.")
}
