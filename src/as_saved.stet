// What's saved about a patio, in the terms that claims use. None of this runs. It reads the tables
// itself, and shares only `Patio.today` with the code that it's there to check.
import time { Date }
import server/private_rows
import ./garden { Limit, Patio, Pot, Watering }
import ./moisture { PotState }
import ./situation { Situation }
import ./spending { Spending }
import ./state { Invitation, State, WateringKey }

pub spec fn patio(db: State, patio_id: Str) -> Patio? {
  (try db.patios.row(patio_id)).read(private_rows.read_as(patio_id))
}

// The day that it is on the patio.
pub spec fn date(db: State, patio_id: Str, now: Moment) -> Date? { patio(db, patio_id)?.today(now) }

// The limit that she chose for that day, or else her usual one.
pub spec fn limit(saved: Patio, day: Date) -> Int {
  match saved.chosen_limits.get(day) {
    some(chosen) => chosen
    none => saved.usual_limit
  }
}

// Whether the saved patio is `was`, with `wanted` as the limit from `first` through `last`. Her
// usual limit leaves those days with no choice, unless it's 0, and no other day's choice changes.
pub spec fn has_chosen(
  db: State,
  patio_id: Str,
  was: Patio,
  first: Date,
  last: Date,
  wanted: Int,
) -> Bool {
  saved = patio(db, patio_id) else return false
  identical(saved, Patio { ..was, chosen_limits: saved.chosen_limits }) and every day: Date {
    if first <= day <= last {
      limit(saved, day) == wanted
        and saved.chosen_limits.has(day) == (wanted == 0 or wanted != was.usual_limit)
    } else {
      saved.chosen_limits.get(day) == was.chosen_limits.get(day)
    }
  }
}

// Whether she rests from `first` through `last`, whatever her usual limit becomes.
pub spec fn is_sure_to_rest(db: State, patio_id: Str, first: Date, last: Date) -> Bool {
  patio(db, patio_id) is some(saved) and every usual_limit: Limit {
    every day: Date {
      if first <= day <= last { limit(Patio { ..saved, usual_limit }, day) == 0 }
    }
  }
}

// ## Pots

pub spec fn pot(db: State, patio_id: Str, pot_id: Str) -> Pot? {
  (try db.pots.row((patio_id, pot_id))).read(private_rows.read_as(patio_id))
}

// Whether `shown` is one of the patio's pots, just as she described it.
pub spec fn describes(db: State, patio_id: Str, shown: PotState) -> Bool {
  pot(db, patio_id, shown.id)?.details == shown.details
}

// Whether `shown` is as moist as the saved waterings and rain make it. Its days are counted from
// the latest on which it was watered, or got rain that counts for it, unless it's wilting.
pub spec fn is_true_to_record(db: State, patio_id: Str, today: Date, shown: PotState) -> Bool {
  saved = pot(db, patio_id, shown.id) else return false
  rain = patio(db, patio_id)?.rainy_days else return false
  misses_none = every day: Date {
    if was_watered(db, patio_id, shown.id, day) or moisture.got_rain(saved, rain, today, day) {
      shown.last_soaking is some(latest) and day <= latest.day
    }
  }

  invents_none = match shown.last_soaking {
    some(latest) if latest.was_rain => moisture.got_rain(saved, rain, today, latest.day)
    some(latest) => was_watered(db, patio_id, shown.id, latest.day)
    none => true
  }

  shown.details == saved.details
    and misses_none
    and invents_none
    and shown.days_left == moisture.days_left_after(saved, shown.last_soaking, today)
    and shown.is_wilting == is_wilting(db, patio_id, shown.id, today)
}

pub spec fn was_watered(db: State, patio_id: Str, pot_id: Str, day: Date) -> Bool {
  pot(db, patio_id, pot_id)?.watered_before_adding == day or was_ticked(db, patio_id, pot_id, day)
}

// Whether the pot was watered or rained on, on `first_day` or later.
pub spec fn was_soaked_since(
  db: State,
  patio_id: Str,
  pot_id: Str,
  today: Date,
  first_day: Date,
) -> Bool {
  saved = pot(db, patio_id, pot_id) else return false
  rain = patio(db, patio_id)?.rainy_days else return false
  any day: Date {
    first_day <= day
      and (was_watered(db, patio_id, pot_id, day) or moisture.got_rain(saved, rain, today, day))
  }
}

// Whether she has marked the pot as wilting, and it has had no water on that day or since.
pub spec fn is_wilting(db: State, patio_id: Str, pot_id: Str, today: Date) -> Bool {
  pot(db, patio_id, pot_id) is some(saved) and any day in saved.wilting_marks {
    day <= today and not was_soaked_since(db, patio_id, pot_id, today, day)
  }
}

// Whether `pots` has each of the patio's pots once, and nothing else, just as they are today.
pub spec fn are_all_pots(db: State, patio_id: Str, today: Date, pots: [PotState]) -> Bool {
  pots.all_distinct(shown => shown.id)
    and (every shown in pots { is_true_to_record(db, patio_id, today, shown) })
    and (every id: Text {
      pot(db, patio_id, id) is none or pots.any(shown => shown.id == id)
    })
}

// Whether the pot is wilting, or has had no water for as many days as it stays moist.
pub spec fn is_dry(db: State, patio_id: Str, pot_id: Str, today: Date) -> Bool {
  saved = pot(db, patio_id, pot_id) else return false
  rain = patio(db, patio_id)?.rainy_days else return false
  is_wilting(db, patio_id, pot_id, today) or every day: Date {
    if was_watered(db, patio_id, pot_id, day) or moisture.got_rain(saved, rain, today, day) {
      time.days_between(day, today) >= saved.details.moist_days
    }
  }
}

pub proof fn dry_pots_are_shown_as_dry(db: State, patio_id: Str, today: Date, shown: PotState) {
  require is_true_to_record(db, patio_id, today, shown)

  claim is_dry(db, patio_id, shown.id, today) == (shown.days_left <= 0)
}

// Whatever rain she enters or takes back, a sheltered pot is shown with the same days left, and is
// never said to have been rained on.
pub proof fn rain_is_never_shown_under_shelter(
  db: State,
  with_other_rain: State,
  patio_id: Str,
  today: Date,
  shown: PotState,
  shown_then: PotState,
) {
  require identical(with_other_rain, State { ..db, patios: with_other_rain.patios })
  require is_true_to_record(db, patio_id, today, shown)
  require is_true_to_record(with_other_rain, patio_id, today, shown_then)
  require shown.id == shown_then.id and shown.details.is_sheltered

  claim shown == shown_then and shown.last_soaking?.was_rain != true
}

// ## Ticks

pub spec fn tick(db: State, key: WateringKey) -> Watering? {
  (try db.waterings.row(key)).read(private_rows.read_as(key.0))
}

pub spec fn was_ticked(db: State, patio_id: Str, pot_id: Str, day: Date) -> Bool {
  any recorder_id: Text {
    db.waterings.row((patio_id, day, pot_id, recorder_id)) is not none
  }
}

// The keys of the patio's ticks for `first_day` and later, in order.
pub spec fn tick_keys(db: State, patio_id: Str, first_day: Date) -> [WateringKey] {
  claim result.strictly_sorted((a, b) => a < b)
  claim every key: WateringKey {
    result.has(key)
      == (key.0 == patio_id and key.1 >= first_day and db.waterings.row(key) is not none)
  }

  rows = db.waterings.entries()
  keys = rows.map(row => row.0)
  prove every i in 0..rows.size {
    every j in 0..i { rows[j].0 < rows[i].0 }
  }

  prove keys.strictly_sorted((a, b) => a < b)
  prove every key: WateringKey { keys.has(key) == (db.waterings.row(key) is not none) }
  keys.filter(key => key.0 == patio_id and key.1 >= first_day)
}

// A list that's in order, and has just those keys, is that list.
pub proof fn these_are_the_tick_keys(
  db: State,
  patio_id: Str,
  first_day: Date,
  keys: [WateringKey],
) {
  require keys.strictly_sorted((a, b) => a < b)
  require every key in keys {
    key.0 == patio_id and key.1 >= first_day and db.waterings.row(key) is not none
  }

  require every key: WateringKey {
    if key.0 == patio_id and key.1 >= first_day and db.waterings.row(key) is not none {
      keys.has(key)
    }
  }

  claim keys == tick_keys(db, patio_id, first_day)

  same_members_sorted(keys, tick_keys(db, patio_id, first_day), (a, b) => a < b)
}

// A tick costs her effort only if she made it, for her own work.
pub spec fn her_effort(db: State, key: WateringKey) -> Int {
  (patio_id, _, _, recorder_id) = key
  watering = tick(db, key) else return 0
  if recorder_id == patio_id and not watering.by_someone_else { watering.effort } else { 0 }
}

// This includes any ticks that a move to an earlier time zone has put after today.
pub spec fn effort_spent(db: State, patio_id: Str, today: Date) -> Int {
  tick_keys(db, patio_id, today).sum(key => her_effort(db, key))
}

// Whether `spending` gives today, and each later day, the effort that will count when that day
// comes.
pub spec fn is_her_spending(db: State, patio_id: Str, today: Date, spending: Spending) -> Bool {
  every day: Date {
    day < today or spending.on(day) == effort_spent(db, patio_id, day)
  }
}

// Whether that's the saved patio as it is now, with all of its pots and the effort she has spent.
pub spec fn is_situation(db: State, patio_id: Str, now: Moment, situation: Situation) -> Bool {
  identical(patio(db, patio_id), some(situation.patio))
    and situation.today == situation.patio.today(now)
    and are_all_pots(db, patio_id, situation.today, situation.pots)
    and is_her_spending(db, patio_id, situation.today, situation.spending)
}

// ## Invitations

pub spec fn invitation(db: State, patio_id: Str) -> Invitation? {
  (try db.invitations.row(patio_id)).read(private_rows.read_as(patio_id))
}

pub spec fn link_works(db: State, patio_id: Str, code: Str, now: Moment) -> Bool {
  invitation(db, patio_id) is some(open) and open.code == code and now < open.expires
}
