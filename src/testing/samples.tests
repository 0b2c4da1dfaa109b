// Plain values for any test: days, pots, and pots as the planner sees them.
import time { Date }
import ../garden { Effort, PotDetails }
import ../moisture { PotState }

// A day as counted from the one that scenes start on, which is Monday, March 1.
pub fn day(offset: Int) -> Date {
  Date.of(2027, 3, 1)?.plus_days(offset) else panic("that's within the calendar")
}

// A pot that's in the open and within reach.
pub fn pot(name: Str, moist_days: Int = 3, effort: Int = 2) -> PotDetails {
  PotDetails { name, moist_days, effort }
}

pub fn sheltered(details: PotDetails) -> PotDetails { PotDetails { ..details, is_sheltered: true } }

pub fn out_of_reach(details: PotDetails) -> PotDetails {
  PotDetails { ..details, is_out_of_reach: true }
}

pub fn with_days_left(days_left: Int, details: PotDetails) -> PotState {
  PotState { id: details.name, details, days_left }
}

pub fn wilting(days_left: Int, details: PotDetails) -> PotState {
  PotState { ..with_days_left(days_left, details), is_wilting: true }
}

pub fn names(pots: [PotState]) -> List<Text> { pots.map(it => Text(it.details.name)) }

pub type DaysLeft = Int where -4 <= it <= 9

pub data DrawnPot { days_left: DaysLeft, effort: Effort, is_out_of_reach: Bool, is_marked: Bool }

pub fn pots_from(drawn: [DrawnPot]) -> List<PotState> {
  var pots = List<PotState>()
  for i, it in drawn {
    details = pot("Pot {i}", moist_days: max(it.days_left, 1 + i % 9), effort: it.effort)
    state =
      with_days_left(it.days_left, PotDetails { ..details, is_out_of_reach: it.is_out_of_reach })
    pots.push(PotState { ..state, is_wilting: it.is_marked and it.days_left <= 0 })
  }

  pots
}
