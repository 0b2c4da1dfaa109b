// How the app puts its figures into words, so that every screen says them the same way.
import ../../src/garden { Plant }

pub fn points(count: Int) -> Text { count.with_noun("point", "points") }
pub fn days(count: Int) -> Text { count.with_noun("day", "days") }
pub fn pots(count: Int) -> Text { count.with_noun("pot", "pots") }

pub table effort_name(effort: Int) -> Str {
  1    => "Easy"
  2    => "Light"
  3    => "Medium"
  4    => "Hard"
  else => "Heavy"
}

pub table plant_name(plant: Plant) -> Str {
  :flowers   => "Flowers"
  :herb      => "Herb"
  :vegetable => "Vegetable"
  :shrub     => "Shrub"
  :trailing  => "Trailing"
  :succulent => "Succulent"
}
