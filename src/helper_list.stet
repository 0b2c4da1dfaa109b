// What a helper should water on a visit.
import time { Date }
import ../share/limits { usual_gap }
import ./moisture { PotState }
import ./round

// `dry` needs water now, and isn't on her round. `early` is still moist, but would dry out
// before the next visit. Either she can't water it, or it's at risk and doesn't fit her round.
pub data HelperList { dry: List<PotState>, early: List<PotState> }

// `gap` is the number of days until the next visit.
pub fn build(
  pots: [PotState],
  her_round: [PotState],
  at_risk: [PotState],
  usual_limit: Int,
  gap: Int,
) -> HelperList {
  // No dry pot is forgotten, and none is given to both of them.
  claim every pot in pots {
    if pot.days_left <= 0 { result.dry.has(pot) != her_round.has(pot) }
  }

  claim every pot in result.dry { pots.has(pot) and pot.days_left <= 0 }

  // A moist pot is watered early just when she can't water it, it won't last, and it isn't full,
  // or else when it's at risk and she has no room for it.
  claim every pot in result.early { pots.has(pot) }
  claim every pot in pots {
    result.early.has(pot)
      == (((pot.details.is_out_of_reach or pot.details.effort > usual_limit)
          and 0 < pot.days_left < gap
          and pot.days_left < pot.details.moist_days)
        or (at_risk.has(pot) and not her_round.has(pot)))
  }

  in_order = round.driest_first(pots)
  HelperList {
    dry: in_order.filter(pot => pot.is_dry() and not her_round.has(pot)),
    early: in_order.filter(pot => {
      (is_awkward(pot, usual_limit) and pot.can_be_topped_up() and pot.days_left < gap)
        or (at_risk.has(pot) and not her_round.has(pot))
    }),
  }
}

pub fn is_awkward(pot: PotState, usual_limit: Int) -> Bool {
  pot.details.is_out_of_reach or pot.details.effort > usual_limit
}

pub fn visit_after(visits: [Date], day: Date) -> Date? {
  claim if result is some(next) { visits.has(next) and next > day }
  claim every visit in visits { visit <= day or (result is some(next) and next <= visit) }

  visits.filter(visit => visit > day).min()
}

pub fn gap_after(visits: [Date], day: Date) -> Int {
  claim if visit_after(visits, day) is some(next) {
    day.plus_days(result) == next
  } else {
    result == 7
  }

  visit_after(visits, day).map(next => time.days_between(day, next)) else usual_gap
}
