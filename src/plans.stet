// A patio's plan for today and the days ahead. It's worked out afresh for each query, so it can't
// be out of date.
import time { Date }
import server/backend { Now, User }
import ./access { Viewer }
import ./as_saved
import ./daily_limits
import ./drought
import ./drought { Warning }
import ./helper_list
import ./outlook
import ./outlook { DayPlan }
import ./pots
import ./situation { Situation }
import ./state { State }
import ./watering
import ./watering { Tick }

fn situation_of(db: State, viewer: Viewer, now: Moment) -> Situation {
  claim as_saved.is_situation(db, viewer.patio_id, now, result)

  patio = viewer.patio(db)
  day = patio.today(now)
  spending = watering.her_spending(db, viewer, day)
  Situation { patio, pots: pots.states(db, viewer, now), today: day, spending }
}

pub data Today {
  plan: DayPlan,
  done: List<Tick>,
  usual_limit: Int,
  next_visit: Date?,  // the first one after today
  next_working_day: Date?,
  has_rained: Bool,
  has_pots: Bool,
}

export query today(user: User, db: State, now: Now, patio_id: Text) -> Today {
  // What the page is sent keeps the two rules of a round, whatever is saved.
  claim if succeeds and not result.plan.round.is_empty() {
    result.plan.round.sum(pot => pot.details.effort) + result.done.sum(tick => tick.her_effort)
      <= result.plan.limit
  }

  claim if succeeds {
    every pot in result.plan.round { not pot.details.is_out_of_reach }
  }

  // That's the limit that she saved, and those are the ticks that she made.
  claim if succeeds {
    as_saved.patio(db, patio_id) is some(saved)
      and result.plan.day == saved.today(now)
      and result.plan.limit == as_saved.limit(saved, result.plan.day)
  }

  claim if succeeds {
    result.plan.spent == as_saved.effort_spent(db, patio_id, result.plan.day)
      and result.plan.spent == result.done.sum(tick => tick.her_effort)
  }

  claim if succeeds {
    as_saved.patio(db, patio_id) is some(saved)
      and result.usual_limit == saved.usual_limit
      and result.next_visit == helper_list.visit_after(saved.visits, result.plan.day)
      and result.has_rained == saved.rainy_days.has(result.plan.day)
  }

  // Both lists are made from all of her pots, each as she described it, and as moist as the saved
  // ticks and rain make it.
  claim if succeeds {
    any situation: Situation {
      as_saved.is_situation(db, patio_id, now, situation)
        and result.plan == outlook.plan_for(situation)
    }
  }

  claim if succeeds {
    every pot in result.plan.listed() {
      as_saved.is_true_to_record(db, patio_id, result.plan.day, pot)
    }
  }

  // No dry pot is forgotten, none is given to both of them, and no other is listed as dry.
  claim if succeeds {
    every id: Text {
      is_hers = result.plan.round.any(pot => pot.id == id and pot.days_left <= 0)
      is_helpers = result.plan.for_helper.dry.any(pot => pot.id == id)
      if as_saved.is_dry(db, patio_id, id, result.plan.day) {
        is_hers != is_helpers
      } else {
        not is_hers and not is_helpers
      }
    }
  }

  // However a pot is marked, she's never asked to water it twice in a day.
  claim if succeeds {
    every pot in result.plan.round {
      not as_saved.was_watered(db, patio_id, pot.id, result.plan.day)
    }
  }

  viewer = access.viewer(db, user, patio_id)
  situation = situation_of(db, viewer, now)
  Situation { patio, pots: all_pots, today: day, .. } = situation
  done = watering.ticks_since(db, viewer, day)
  plan = outlook.plan_for(situation)
  prove every pot in all_pots {
    as_saved.is_dry(db, patio_id, pot.id, day) == (pot.days_left <= 0)
  } by {
    as_saved.dry_pots_are_shown_as_dry(db, patio_id, day, pot)
  }

  prove every pot in all_pots {
    plan.round.any(it => it.id == pot.id and it.days_left <= 0)
        == (plan.round.has(pot) and pot.days_left <= 0)
      and plan.for_helper.dry.any(it => it.id == pot.id) == plan.for_helper.dry.has(pot)
  }

  Today {
    plan,
    done,
    usual_limit: patio.usual_limit,
    next_visit: helper_list.visit_after(patio.visits, day),
    next_working_day: daily_limits.working_day_after(patio, day),
    has_rained: patio.rainy_days.has(day),
    has_pots: not all_pots.is_empty(),
  }
}

// `effort` is all that the day takes of her, and `left_dry` counts the pots that nobody gets to.
pub data DayInBrief { key day: Date, effort: Int, limit: Int, left_dry: Int, is_visit_day: Bool }

pub data Ahead { week: List<DayInBrief>, next_visit: DayPlan? }

export query ahead(user: User, db: State, now: Now, patio_id: Text) -> Ahead {
  // Each day of the week ahead sums up a plan that keeps to her limit and her reach.
  claim if succeeds {
    result.week.size == 7
      and as_saved.date(db, patio_id, now) is some(today)
      and every offset, brief in result.week {
        today.plus_days(offset) == brief.day and sums_up_suitable_plan(db, patio_id, brief)
      }
  }

  // So does the plan for the next visit.
  claim if succeeds and result.next_visit is some(plan) {
    as_saved.date(db, patio_id, now) is some(today)
      and today < plan.day
      and suits_her(db, patio_id, plan)
  }

  // That's the first visit after today, and it's left out only if there's none.
  claim if succeeds {
    as_saved.patio(db, patio_id) is some(saved)
      and result.next_visit?.day == helper_list.visit_after(saved.visits, saved.today(now))
  }

  situation = situation_of(db, access.viewer(db, user, patio_id), now)
  day = situation.today
  days = max(7, helper_list.gap_after(situation.patio.visits, day) + 1)
  plans = outlook.forecast(situation, days)
  prove every plan in plans {
    plan.listed().all(pot => as_saved.describes(db, patio_id, pot))
  }

  prove every offset, plan in plans { (plan.day == day) == (offset == 0) and day <= plan.day }
  prove every plan in plans { suits_her(db, patio_id, plan) }
  prove every plan in plans { sums_up_suitable_plan(db, patio_id, in_brief(plan)) } by {
    brief_sums_up(db, patio_id, plan)
  }

  Ahead {
    week: plans[..7].map(in_brief),
    next_visit: plans[1..].first_where(plan => plan.is_visit_day),
  }
}

// Whether a plan, for today or a later day, keeps to what her ticks leave of her saved limit, and
// to her pots as she described them.
spec fn suits_her(db: State, patio_id: Str, plan: DayPlan) -> Bool {
  saved = as_saved.patio(db, patio_id) else return false
  plan.is_within_her_means()
    and plan.limit == as_saved.limit(saved, plan.day)
    and plan.spent == as_saved.effort_spent(db, patio_id, plan.day)
    and plan.listed().all(pot => as_saved.describes(db, patio_id, pot))
}

spec fn sums_up_suitable_plan(db: State, patio_id: Str, brief: DayInBrief) -> Bool {
  any plan: DayPlan {
    suits_her(db, patio_id, plan)
      and (brief.day, brief.limit) == (plan.day, plan.limit)
      and brief.effort == plan.spent + plan.round.sum(pot => pot.details.effort)
  }
}

proof fn brief_sums_up(db: State, patio_id: Str, plan: DayPlan) {
  require suits_her(db, patio_id, plan)

  claim sums_up_suitable_plan(db, patio_id, in_brief(plan))
}

fn in_brief(plan: DayPlan) -> DayInBrief {
  DayInBrief {
    day: plan.day,
    effort: plan.spent + plan.round.sum(pot => pot.details.effort),
    limit: plan.limit,
    left_dry: plan.left_dry().size,
    is_visit_day: plan.is_visit_day,
  }
}

export query warning(user: User, db: State, now: Now, patio_id: Text) -> Warning {
  // It's worked out from her saved limits and visits, all of her pots, and the effort she has
  // spent.
  claim if succeeds {
    any situation: Situation {
      as_saved.is_situation(db, patio_id, now, situation) and result == drought.warning(situation)
    }
  }

  drought.warning(situation_of(db, access.viewer(db, user, patio_id), now))
}
