// What's saved about a patio, in the terms that claims use. None of this runs. It reads the tables
// itself, and calls none of the code that it's there to check.
import time { Date }
import server/private_rows
import ./garden { Patio, Pot, Watering }
import ./moisture { PotState }
import ./state { State, WateringKey }

pub spec fn patio(db: State, patio_id: Str) -> Patio? {
  (try db.patios.row(patio_id)).read(private_rows.read_as(patio_id))
}

// The limit that she chose for that day, or else her usual one.
pub spec fn limit(saved: Patio, day: Date) -> Int {
  match saved.day_limit {
    some(chosen) if chosen.day == day => chosen.limit
    else => saved.usual_limit
  }
}

// ## Pots

pub spec fn pot(db: State, patio_id: Str, pot_id: Str) -> Pot? {
  (try db.pots.row((patio_id, pot_id))).read(private_rows.read_as(patio_id))
}

// Whether `shown` is one of the patio's pots, just as she described it.
pub spec fn describes(db: State, patio_id: Str, shown: PotState) -> Bool {
  pot(db, patio_id, shown.id)?.details == shown.details
}

// ## Ticks

pub spec fn tick(db: State, key: WateringKey) -> Watering? {
  (try db.waterings.row(key)).read(private_rows.read_as(key.0))
}

pub spec fn was_ticked(db: State, patio_id: Str, pot_id: Str, day: Date) -> Bool {
  any recorder_id: Text {
    db.waterings.row((patio_id, day, pot_id, recorder_id)) is not none
  }
}

// The keys of the patio's ticks for `first_day` and later, in order.
pub spec fn tick_keys(db: State, patio_id: Str, first_day: Date) -> [WateringKey] {
  claim result.strictly_sorted((a, b) => a < b)
  claim every key: WateringKey {
    result.has(key)
      == (key.0 == patio_id and key.1 >= first_day and db.waterings.row(key) is not none)
  }

  rows = db.waterings.entries()
  keys = rows.map(row => row.0)
  prove every i in 0..rows.size {
    every j in 0..i { rows[j].0 < rows[i].0 }
  }

  prove keys.strictly_sorted((a, b) => a < b)
  prove every key: WateringKey { keys.has(key) == (db.waterings.row(key) is not none) }
  keys.filter(key => key.0 == patio_id and key.1 >= first_day)
}

// A tick costs her effort only if she made it, for her own work.
pub spec fn her_effort(db: State, key: WateringKey) -> Int {
  (patio_id, _, _, recorder_id) = key
  watering = tick(db, key) else return 0
  if recorder_id == patio_id and not watering.by_someone_else { watering.effort } else { 0 }
}

// This includes any ticks that a move to an earlier time zone has put after today.
pub spec fn effort_spent(db: State, patio_id: Str, today: Date) -> Int {
  tick_keys(db, patio_id, today).sum(key => her_effort(db, key))
}
