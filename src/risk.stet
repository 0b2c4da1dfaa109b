// The moist pots that she can usually water, but may not be able to when they dry.
import time { Date }
import ./helper_list
import ./moisture { PotState }
import ./round
import ./situation { Situation }

// A pot is watered up to this many days early, if that gets it past the days that are off.
const days_of_notice = 3

// `dry_round` has the dry pots of today's round.
pub fn pots_at_risk(situation: Situation, dry_round: [PotState]) -> List<PotState> {
  claim every pot in result { situation.pots.has(pot) }
  claim every pot in situation.pots {
    result.has(pot) == is_at_risk(situation, pot, tomorrows_round(situation, dry_round))
  }

  Situation { patio, pots, today, .. } = situation
  tomorrows = tomorrows_round(situation, dry_round)
  next_visit = helper_list.visit_after(patio.visits, today)
  pots.filter(pot => {
    left = pot.days_left
    if not pot.can_be_topped_up() or helper_list.is_awkward(pot, patio.usual_limit) { return false }
    if next_visit is some(visit) and time.days_between(today, visit) <= left { return false }
    (left == 1 and not tomorrows.any(it => it.id == pot.id))
      or are_all_off(situation, pot, left)
      or (left <= days_of_notice
        and is_off(situation, pot, left)
        and not is_off(situation, pot, pot.details.moist_days))
  })
}

// The rule, as NOTES.md has it.
pub spec fn is_at_risk(situation: Situation, pot: PotState, tomorrows: [PotState]) -> Bool {
  Situation { patio, today, .. } = situation
  (left, details) = (pot.days_left, pot.details)
  is_hers = not details.is_out_of_reach and details.effort <= patio.usual_limit
  has_visit = any visit in patio.visits { 1 <= time.days_between(today, visit) <= left }
  wont_fit = left == 1 and every listed in tomorrows { listed.id != pot.id }
  has_no_chance = every ahead in 1..=left { is_off(situation, pot, ahead) }
  can_be_carried_over =
    left <= 3 and is_off(situation, pot, left) and not is_off(situation, pot, details.moist_days)

  is_hers
    and 0 < left < details.moist_days
    and not has_visit
    and (wont_fit or has_no_chance or can_be_carried_over)
}

// The dry pots of tomorrow's round, if only today's dry pots are watered, as planned.
pub fn tomorrows_round(situation: Situation, dry_round: [PotState]) -> List<PotState> {
  Situation { patio, pots, today, spending } = situation
  tomorrow = today.plus_days(1) else return []
  is_visit_day = patio.visits.has(today)
  var projected: List<PotState> = pots
  for edit pot in projected {
    pot.pass_day(pot.is_dry() and (is_visit_day or dry_round.has(pot)))
  }

  round.build(projected, patio.limit_on(tomorrow), spending.on(tomorrow))
}

fn is_off(situation: Situation, pot: PotState, days_ahead: Int) -> Bool {
  claim result == any day: Date {
    time.days_between(situation.today, day) == days_ahead
      and situation.patio.limit_on(day) - situation.spending.on(day) < pot.details.effort
  }

  situation.today.plus_days(days_ahead) is some(day)
    and situation.patio.limit_on(day) - situation.spending.on(day) < pot.details.effort
}

fn are_all_off(situation: Situation, pot: PotState, days: Int) -> Bool {
  for ahead in 1..=days {
    if not is_off(situation, pot, ahead) { return false }
  }

  true
}
