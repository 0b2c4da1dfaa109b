// The records that describe a patio. A form shows the message that follows each `where`.
import time { Date }
import tzdata
import server/store
import ../share/limits { max_effort, max_limit, max_moist_days }
import ./missed_rain { MissedRain }
import ./old_patio { PatioV1 }
import ./old_pot { PotV1 }

// The most effort that the gardener will spend in a day. 0 is a day of rest.
pub type Limit = Int where 0 <= it <= max_limit, "Choose a limit from 0 to 99 points."

// `zone` is the name of the time zone that the patio's days follow.
pub data Patio {
  zone: Text,
  usual_limit: Limit,
  chosen_limits: Map<Date, Limit> = Map(),  // Past ones stay, since a change of zone can go back.
  rainy_days: List<Date> = [],
  visits: List<Date> = [],  // Past ones stay too.
}

pub Patio is store.Row {
  version = 2
  fn upgrade(take old: PatioV1) -> Patio { old.upgraded() }
}

pub fn Patio.limit_on(self, day: Date) -> Limit { @chosen_limits.get(day) else @usual_limit }

pub fn is_known_zone(name: Str) -> Bool { tzdata.load(name) is not none }

pub fn Patio.today(self, now: Moment) -> Date {
  zone = tzdata.load(@zone) else panic("a zone is checked before it's saved")
  zone.to_local(now).date
}

pub type PotName = Text
  where not it.is_blank() and it.char_count() <= 40, "Enter a name of up to 40 characters."

pub type Place = Text where it.char_count() <= 60, "Keep the place to 60 characters."
pub type Note = Text where it.char_count() <= 200, "Keep the note to 200 characters."
pub type MoistDays = Int where 1 <= it <= max_moist_days, "Choose from 1 to 60 days."
pub type Effort = Int where 1 <= it <= max_effort, "Choose from 1 to 5 points."

// This only decides how a pot is drawn.
pub type Plant = flowers | herb | vegetable | shrub | trailing | succulent

// What the gardener says about a pot.
pub data PotDetails {
  name: PotName,
  place: Place = "",
  plant: Plant = :flowers,
  moist_days: MoistDays = 3,
  effort: Effort = 2,
  is_sheltered: Bool = false,
  is_out_of_reach: Bool = false,
  note: Note = "",
}

// With no last watering, a pot was dry when she added it, so no earlier rain can have reached it.
pub data Pot {
  details: PotDetails,
  added_on: Date,
  watered_before_adding: Date?,
  missed_rain: MissedRain = MissedRain {},

  // The days on which she marked it as wilting. A mark that has ended stays, since the watering or
  // rain that ended it may be taken back.
  wilting_marks: List<Date> = [],
} where watered_before_adding is not none or missed_rain.has_all_before(added_on)

pub Pot is store.Row {
  version = 2
  fn upgrade(take old: PotV1) -> Pot { old.upgraded() }
}

pub fn Pot.changed_to(self, details: PotDetails, today: Date, rainy_days: [Date]) -> Pot {
  claim result == Pot { ..self, details, missed_rain: result.missed_rain }
  claim result.missed_rain
    == @missed_rain.after_edit(@details.is_sheltered, details.is_sheltered, today, rainy_days)

  missed = @missed_rain.after_edit(@details.is_sheltered, details.is_sheltered, today, rainy_days)
  Pot { ..self, details, missed_rain: missed }
}

// This keeps the pot's name and effort as they were, since it may later be changed or removed.
pub data Watering { pot_name: PotName, effort: Effort, by_someone_else: Bool }
