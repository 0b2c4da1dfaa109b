// The gardener's list of pots.
import calls { Edit, Seen }
import time { Date }
import unicode
import server/backend { Now, Tx, User }
import server/private_rows { Private }
import ../share/limits { max_pots }
import ./access { Viewer }
import ./as_saved
import ./garden { Pot, PotDetails }
import ./gauge { Gauge }
import ./missed_rain
import ./moisture { PotState }
import ./state { State }

// How each of the patio's pots is doing today.
pub fn states(db: State, viewer: Viewer, now: Moment) -> List<PotState> {
  claim as_saved.date(db, viewer.patio_id, now) is some(day)
    and as_saved.are_all_pots(db, viewer.patio_id, day, result)

  gauge = Gauge(db, viewer, now)
  viewer.pots(db).map(((id, pot)) => gauge.read(db, id, pot))
}

export query list(user: User, db: State, now: Now, patio_id: Text) -> List<PotState> {
  claim if succeeds {
    as_saved.date(db, patio_id, now) is some(day)
      and as_saved.are_all_pots(db, patio_id, day, result)
  }

  viewer = access.viewer(db, user, patio_id)
  states(db, viewer, now).sorted_by(pot => unicode.lower(pot.details.name))
}

export query status(user: User, db: State, now: Now, patio_id: Text, pot_id: Text) -> PotState {
  claim if succeeds {
    result.id == pot_id
      and as_saved.date(db, patio_id, now) is some(day)
      and as_saved.is_true_to_record(db, patio_id, day, result)
  }

  viewer = access.viewer(db, user, patio_id)
  Gauge(db, viewer, now).read(db, pot_id, viewer.pot(db, pot_id))
}

// This leaves out the pot's moisture, so a tick doesn't get in the way of an edit or a removal.
pub data PotToEdit { key id: Text, details: PotDetails }

export query one(user: User, db: State, patio_id: Text, pot_id: Text) -> PotToEdit {
  PotToEdit { id: pot_id, details: access.viewer(db, user, patio_id).pot(db, pot_id).details }
}

// Returns the new pot's id.
export mutation add(
  user: User,
  edit db: State,
  edit tx: Tx,
  patio_id: Text,
  details: PotDetails,
  last_watered: Date?,
) -> Text {
  claim if succeeds {
    as_saved.pot(db, patio_id, result) is some(added)
      and (added.details, added.watered_before_adding) == (details, last_watered)
      and as_saved.date(db, patio_id, old tx.now) == added.added_on
      and db.pots.differs_only_at(old db.pots, (patio_id, result))
  }

  claim if succeeds and as_saved.patio(db, patio_id) is some(patio) {
    as_saved.pot(db, patio_id, result)?.missed_rain
      == missed_rain.of_new_pot(last_watered, patio.today(old tx.now), patio.rainy_days)
  }

  gardener = access.gardener(db, user, patio_id)
  patio = gardener.patio(db)
  today = patio.today(tx.now)
  if db.pots.count_under(patio_id) >= max_pots {
    fail calls.invalid("A patio can have up to {max_pots} pots. Remove one to make room.")
  }

  if last_watered is some(day) { check_last_watered(day, today) }
  id = tx.new_id()
  check_name_is_free(db, gardener, id, details.name)
  missed = missed_rain.of_new_pot(last_watered, today, patio.rainy_days)
  pot = Pot { details, added_on: today, watered_before_adding: last_watered, missed_rain: missed }
  db.pots.insert((patio_id, id), Private(patio_id, pot))
  id
}

// An Edit can't overwrite one that she has made on another device.
export mutation update(
  user: User,
  edit db: State,
  now: Now,
  patio_id: Text,
  pot_id: Text,
  change: Edit<PotDetails>,
) -> PotDetails {
  claim if succeeds {
    as_saved.pot(old db, patio_id, pot_id) is some(was)
      and result == change.over(was.details)
      and as_saved.patio(old db, patio_id) is some(patio)
      and as_saved.pot(db, patio_id, pot_id)
        == was.changed_to(result, patio.today(now), patio.rainy_days)
      and db.pots.differs_only_at(old db.pots, (patio_id, pot_id))
  }

  gardener = access.gardener(db, user, patio_id)
  saved = gardener.pot(db, pot_id)
  details = change.over(saved.details)
  check_name_is_free(db, gardener, pot_id, details.name)
  patio = gardener.patio(db)
  changed = saved.changed_to(details, patio.today(now), patio.rainy_days)
  db.pots.put((patio_id, pot_id), Private(patio_id, changed))
  details
}

export mutation remove(user: User, edit db: State, patio_id: Text, seen: Seen<PotToEdit>) {
  // Only that pot goes. Its ticks stay, so the effort that she has spent on it still counts.
  claim if succeeds {
    not db.pots.has((patio_id, seen.value.id))
      and db.pots.differs_only_at(old db.pots, (patio_id, seen.value.id))
      and identical(db.waterings, old db.waterings)
  }

  id = seen.value.id
  saved = access.gardener(db, user, patio_id).pot(db, id)
  seen.check_unchanged(PotToEdit { id, details: saved.details })
  db.pots.remove((patio_id, id))
}

// A mistyped year would put the pot at the head of every round.
fn check_last_watered(day: Date, today: Date) {
  if day > today {
    fail calls.invalid("That day hasn't come yet.", field: "last_watered")
  }

  if time.days_between(day, today) > 365 {
    fail calls.invalid(
      "That's over a year ago. Check it, or leave it blank.",
      field: "last_watered",
    )
  }
}

// A helper goes by a pot's name, so two with the same one could get the wrong pot watered.
fn check_name_is_free(db: State, gardener: Viewer, pot_id: Str, name: Str) {
  key = name_key(name)
  for (id, pot) in gardener.pots(db) {
    if id != pot_id and name_key(pot.details.name) == key {
      fail calls.invalid("Another pot has that name. Add a word to tell them apart.", field: "name")
    }
  }
}

// A page draws any run of spaces as one.
fn name_key(name: Str) -> Text { unicode.name_key(unicode.words(name).join(" ")) }
