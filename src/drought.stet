// The pots that will be left dry, and the day on which one more visit would help them most.
import time { Date }
import unicode
import ../share/limits { days_of_warning }
import ./garden { Patio }
import ./moisture { PotState }
import ./outlook
import ./outlook { DayPlan }
import ./situation { Situation }

// `days` counts the days that the pot ends dry, which needn't follow one another.
pub data DryPot { key id: Text, name: Text, first_day: Date, days: Int }

pub data WaitingPot { key id: Text, name: Text }
pub data ExtraVisit { day: Date, days_saved: Int }

// `waiting` has the wilting pots that rely on today's visit. The forecast takes that to be still to
// come, but the helper may have gone.
pub data Warning { waiting: List<WaitingPot>, pots: List<DryPot>, best_visit: ExtraVisit? }

pub fn warning(situation: Situation) -> Warning {
  spec fortnight = outlook.forecast(situation, 14)
  claim result.pots == left_dry(situation.pots, fortnight)
  claim is_best_within(result.best_visit, situation, 13)
  claim result.waiting == waiting_for_visit(fortnight[0])

  // Visit or no visit, the warning is never silent about a wilting pot that isn't on her round.
  claim every pot in situation.pots {
    if pot.is_wilting and pot.days_left <= 0 and not fortnight[0].round.has(pot) {
      result.waiting.any(it => it.id == pot.id) or result.pots.any(it => it.id == pot.id)
    }
  }

  plans = outlook.forecast(situation, days_of_warning)
  Warning {
    waiting: waiting_for_visit(plans[0]),
    pots: left_dry(situation.pots, plans),
    best_visit: best_visit(situation, dry_days(plans)),
  }
}

fn waiting_for_visit(plan: DayPlan) -> List<WaitingPot> {
  claim result.map(pot => pot.id)
    == plan.for_helper.dry.filter(pot => plan.is_visit_day and pot.is_wilting).map(pot => pot.id)
  claim every pot in plan.for_helper.dry {
    if plan.is_visit_day and pot.is_wilting { result.any(it => it.id == pot.id) }
  }

  if not plan.is_visit_day { return [] }
  wilting = plan.for_helper.dry.filter(pot => pot.is_wilting)
  wilting.map(pot => WaitingPot { id: pot.id, name: pot.details.name })
}

fn left_dry(pots: [PotState], plans: [DayPlan]) -> List<DryPot> {
  // Each pot that ends a day dry is named, with the first such day and their number.
  claim every pot in pots {
    plans.all(plan => not ends_dry(plan, pot.id)) or result.any(named => named.id == pot.id)
  }

  claim every named in result {
    pots.any(pot => pot.id == named.id and pot.details.name == named.name)
      and plans.first_where(plan => ends_dry(plan, named.id))?.day == named.first_day
      and plans.count(plan => ends_dry(plan, named.id)) == named.days
  }

  claim every i in 1..result.size { result[i - 1].first_day <= result[i].first_day }

  found = pots.filter_map(pot => {
    first_day = try plans.first_where(plan => leaves_dry(plan, pot.id))?.day
    days = plans.count(plan => leaves_dry(plan, pot.id))
    some(DryPot { id: pot.id, name: pot.details.name, first_day, days })
  })

  found.sorted_by(pot => (pot.first_day, unicode.lower(pot.name)))
}

fn leaves_dry(plan: DayPlan, pot_id: Str) -> Bool { plan.left_dry().any(pot => pot.id == pot_id) }

spec fn ends_dry(plan: DayPlan, pot_id: Str) -> Bool {
  not plan.is_visit_day and plan.for_helper.dry.any(pot => pot.id == pot_id)
}

fn dry_days(plans: [DayPlan]) -> Int { plans.sum(plan => plan.left_dry().size) }

// A visit changes what's watered early before it, today included, so each gets a whole forecast.
// `total` is the number of dry days without one.
fn best_visit(situation: Situation, total: Int) -> ExtraVisit? {
  proved require total == total_dry(outlook.forecast(situation, 14))

  claim is_best_within(result, situation, 13)

  var best: ExtraVisit? = none
  for ahead in 1..days_of_warning {
    invariant is_best_within(best, situation, ahead - 1)

    day = situation.today.plus_days(ahead) else break
    if situation.patio.visits.has(day) { continue }
    plans = outlook.forecast(with_visit(situation, day), days_of_warning)
    days_saved = total - dry_days(plans)
    if days_saved > (best?.days_saved else 0) { best = ExtraVisit { day, days_saved } }
  }

  best
}

fn with_visit(situation: Situation, day: Date) -> Situation {
  claim result
    == Situation { ..situation, patio: Patio { ..situation.patio, visits: result.patio.visits } }
  claim every other: Date {
    result.patio.visits.has(other) == (other == day or situation.patio.visits.has(other))
  }

  var visited = situation
  visited.patio.visits.push(day)
  visited
}

// Whether that's the free day, of the `days` after today, that saves most, and the earliest of any
// that save as many. It's none just when no day saves any.
spec fn is_best_within(best: ExtraVisit?, situation: Situation, days: Int) -> Bool {
  saves_as_shown = match best {
    some(visit) => is_free(situation, days, visit.day)
      and 0 < visit.days_saved
      and visit.days_saved == saving(situation, visit.day)
    none => true
  }

  saves_as_shown and every day: Date {
    saved = saving(situation, day)
    not is_free(situation, days, day) or match best {
      some(visit) => saved < visit.days_saved or (saved == visit.days_saved and visit.day <= day)
      none => saved <= 0
    }
  }
}

spec fn is_free(situation: Situation, days: Int, day: Date) -> Bool {
  1 <= time.days_between(situation.today, day) <= days and not situation.patio.visits.has(day)
}

spec fn saving(situation: Situation, day: Date) -> Int {
  total_dry(outlook.forecast(situation, 14))
    - total_dry(outlook.forecast(with_visit(situation, day), 14))
}

spec fn total_dry(plans: [DayPlan]) -> Int {
  plans.sum(plan => if plan.is_visit_day { 0 } else { plan.for_helper.dry.size })
}
