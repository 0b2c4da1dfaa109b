// Today's plan for a patio. It's worked out afresh for each query, so it can't be out of date.
import time { Date }
import server/backend { Now, User }
import ./access
import ./helper_list
import ./helper_list { HelperList }
import ./moisture { PotState }
import ./pots
import ./round
import ./state { State }
import ./watering
import ./watering { Tick }

pub data Today {
  limit: Int,
  usual_limit: Int,
  spent: Int,
  round: List<PotState>,
  for_helper: HelperList,
  is_visit_day: Bool,
  next_visit: Date?,  // the first one after today
  done: List<Tick>,
  has_rained: Bool,
  has_pots: Bool,
}

export query today(user: User, db: State, now: Now, patio_id: Text) -> Today {
  claim if succeeds {
    result.round.is_empty()
      or result.spent + result.round.sum(pot => pot.details.effort) <= result.limit
  }

  claim if succeeds {
    every pot in result.round { not pot.details.is_out_of_reach }
  }

  viewer = access.viewer(db, user, patio_id)
  (patio, all_pots) = (viewer.patio(db), pots.states(db, viewer, now))
  day = patio.today(now)
  done = watering.ticks_since(db, viewer, day)
  (limit, spent) = (patio.limit_on(day), Size(done.sum(tick => tick.her_effort)))
  to_water = round.build(all_pots, limit, spent)
  gap = helper_list.gap_after(patio.visits, day)
  Today {
    limit,
    usual_limit: patio.usual_limit,
    spent,
    for_helper: helper_list.build(all_pots, to_water, patio.usual_limit, gap),
    is_visit_day: patio.visits.has(day),
    next_visit: helper_list.visit_after(patio.visits, day),
    round: to_water,
    done,
    has_rained: patio.rainy_days.has(day),
    has_pots: not all_pots.is_empty(),
  }
}
