// The plan for one day, and a forecast of those after it.
import time { Date }
import ./helper_list
import ./helper_list { HelperList }
import ./moisture { PotState }
import ./risk
import ./round
import ./situation { Situation }

// `round` has her dry pots, and then the moist ones that she's to water early. `for_helper` is what
// a helper should water if they come, whether or not it's a visit day.
pub data DayPlan {
  key day: Date,
  limit: Int,
  spent: Size,
  round: List<PotState>,
  for_helper: HelperList,
  is_visit_day: Bool,
}

// Every pot that the plan names.
pub spec fn DayPlan.listed(self) -> [PotState] { @round + @for_helper.dry + @for_helper.early }

// She's asked for no more than the day's limit, and for no pot that she can't reach.
pub spec fn DayPlan.is_within_her_means(self) -> Bool {
  (@round.is_empty() or @spent + @round.sum(pot => pot.details.effort) <= @limit)
    and @round.all(pot => not pot.details.is_out_of_reach)
}

// The plan has its own day's limit, ticks and visit.
spec fn DayPlan.is_for_its_day(self, situation: Situation) -> Bool {
  @limit == situation.patio.limit_on(@day)
    and @spent == situation.spending.on(@day)
    and @is_visit_day == situation.patio.visits.has(@day)
}

// The pots that end the day dry, if the plan is followed.
pub fn DayPlan.left_dry(self) -> [PotState] {
  if @is_visit_day { [] } else { @for_helper.dry }
}

pub fn plan_for(situation: Situation) -> DayPlan {
  claim result.day == situation.today and result.is_for_its_day(situation)
  claim result.is_within_her_means()

  // Her round starts with the dry pots that it would have by itself, and has no others. What they
  // leave of her limit goes to the pots at risk, and the helper gets the rest of those.
  spec dry_part = round.build(situation.pots, result.limit, result.spent)
  spec risky = risk.pots_at_risk(situation, dry_part)
  claim result.round.filter(pot => pot.days_left <= 0) == dry_part
  claim result.round
    == dry_part + round.fit(risky, result.limit, effort_after(dry_part, result.spent))
  claim result.for_helper == helper_list.build(
    situation.pots,
    result.round,
    risky,
    situation.patio.usual_limit,
    helper_list.gap_after(situation.patio.visits, situation.today),
  )

  // No pot that's dry or at risk is forgotten, and no pot is given to both of them.
  claim every pot in situation.pots {
    if pot.days_left <= 0 { result.round.has(pot) != result.for_helper.dry.has(pot) }
  }

  claim every pot in risky { result.round.has(pot) != result.for_helper.early.has(pot) }
  claim every pot in result.round {
    not result.for_helper.dry.has(pot) and not result.for_helper.early.has(pot)
  }

  claim every pot in result.listed() { situation.pots.has(pot) }
  claim every pot in result.for_helper.dry { pot.days_left <= 0 }

  // She's never sent to a pot that's full, or to a moist one that a visit will come in time for.
  claim every pot in result.round {
    if pot.days_left > 0 {
      pot.days_left < pot.details.moist_days
        and situation.patio.visits.all(
          visit => not (0 < time.days_between(situation.today, visit) <= pot.days_left)
        )
    }
  }

  // If she rests tomorrow and nobody comes, each pot that would dry then is on a list today.
  claim if situation.today.plus_days(1) is some(tomorrow)
      and situation.patio.limit_on(tomorrow) == 0
      and not situation.patio.visits.has(tomorrow) {
    every pot in situation.pots {
      if 1 == pot.days_left < pot.details.moist_days {
        result.round.has(pot) or result.for_helper.early.has(pot)
      }
    }
  }

  Situation { patio, pots, today: day, spending } = situation
  (limit, spent) = (patio.limit_on(day), spending.on(day))
  dry_round = round.build(pots, limit, spent)
  at_risk = risk.pots_at_risk(situation, dry_round)
  early = round.fit(at_risk, limit, effort_after(dry_round, spent))
  prove dry_round.filter(pot => pot.days_left <= 0) == dry_round
  prove early.filter(pot => pot.days_left <= 0).is_empty()
  her_round = dry_round + early
  gap = helper_list.gap_after(patio.visits, day)
  for_helper = helper_list.build(pots, her_round, at_risk, patio.usual_limit, gap)
  DayPlan { day, limit, spent, round: her_round, for_helper, is_visit_day: patio.visits.has(day) }
}

fn effort_after(pots: [PotState], spent: Size) -> Size {
  Size(spent + pots.sum(pot => pot.details.effort))
}

// The plans for `days` days, starting today, if everyone follows them and it doesn't rain.
pub fn forecast(take situation: Situation, days: Int) -> List<DayPlan> {
  claim every offset, plan in result {
    situation.today.plus_days(offset) == plan.day
      and plan.is_for_its_day(situation)
      and plan.is_within_her_means()
  }

  claim every plan in result {
    every pot in plan.listed() {
      situation.pots.any(it => it.id == pot.id and it.details == pot.details)
    }
  }

  claim every offset in 0..days {
    situation.today.plus_days(offset) is none or offset < result.size
  }

  claim if result.first() is some(first) {
    plan_for(situation) returns _ and first == plan_for(situation)
  }

  spec start = situation
  first_day = situation.today
  var plans = List<DayPlan>(), projected = situation
  for offset in 0..days {
    invariant plans.size == offset
    invariant identical(projected, Situation {
      ..start,
      pots: projected.pots,
      today: projected.today,
    })

    invariant every at, plan in plans {
      start.today.plus_days(at) == plan.day
        and plan.is_for_its_day(start)
        and plan.is_within_her_means()
    }

    invariant if offset == 0 {
      identical(projected, start)
    } else {
      plan_for(start) returns _ and plans[0] == plan_for(start)
    }

    projected.today = first_day.plus_days(offset) else break
    plan = plan_for(projected)
    for edit pot in projected.pots { pot.pass_day(plan.waters(pot)) }

    plans.push(plan)
  }

  plans
}

fn DayPlan.waters(self, pot: PotState) -> Bool {
  @round.has(pot) or (@is_visit_day and (@for_helper.dry.has(pot) or @for_helper.early.has(pot)))
}
