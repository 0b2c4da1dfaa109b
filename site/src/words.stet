// How the app puts its figures into words, so that every screen says them the same way.
import locale
import time { Date }
import ../../src/garden { Plant }
import ../../src/moisture { Soaking }

pub fn points(count: Int) -> Text { count.with_noun("point", "points") }
pub fn days(count: Int) -> Text { count.with_noun("day", "days") }
pub fn pots(count: Int) -> Text { count.with_noun("pot", "pots") }

// As in "Thursday, Mar 4".
pub fn long_day(date: Date) -> Text {
  "{locale.date(date, :weekday)}, {locale.date(date, :month_and_day)}"
}

// A day that stands by itself, as in "Yesterday" or "Thu, Mar 4".
pub fn day(date: Date, today: Date) -> Text {
  match time.days_between(today, date) {
    -1 => "Yesterday"
    0 => "Today"
    1 => "Tomorrow"
    else => "{locale.date(date, :short_weekday)}, {locale.date(date, :month_and_day)}"
  }
}

// A day that's to come, inside a sentence, as in "tomorrow" or "on Thursday, Mar 4".
pub fn on_day(date: Date, today: Date) -> Text {
  if time.days_between(today, date) == 1 { return "tomorrow" }
  "on {long_day(date)}"
}

pub fn moisture(days_left: Int) -> Text {
  if days_left < 0 { return "Dry for {days(-days_left)}" }
  match days_left {
    0 => "Dry today"
    1 => "Dries tomorrow"
    else => "Dries in {days(days_left)}"
  }
}

pub fn last_soaking(last: Soaking?, today: Date) -> Text {
  soaking = last else return "It hasn't been watered since it was added."
  ago = time.days_between(soaking.day, today)
  when = if ago <= 0 { "today" } else if ago == 1 { "yesterday" } else { "{days(ago)} ago" }
  if soaking.was_rain { "Last rained on {when}." } else { "Last watered {when}." }
}

// "America/New_York" is called "New York".
pub fn zone(name: Str) -> Text { (name.cut_last('/').1 else name).replace("_", " ") }

pub table effort_name(effort: Int) -> Str {
  1    => "Easy"
  2    => "Light"
  3    => "Medium"
  4    => "Hard"
  else => "Heavy"
}

pub table plant_name(plant: Plant) -> Str {
  :flowers   => "Flowers"
  :herb      => "Herb"
  :vegetable => "Vegetable"
  :shrub     => "Shrub"
  :trailing  => "Trailing"
  :succulent => "Succulent"
}
