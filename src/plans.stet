// Today's plan for a patio. It's worked out afresh for each query, so it can't be out of date.
import server/backend { Now, User }
import ./access
import ./moisture { PotState }
import ./pots
import ./round
import ./state { State }
import ./watering
import ./watering { Tick }

pub data Today {
  limit: Int,
  usual_limit: Int,
  spent: Int,
  round: List<PotState>,
  left_over: List<PotState>,  // dry, but not on her round
  done: List<Tick>,
  has_rained: Bool,
  has_pots: Bool,
}

export query today(user: User, db: State, now: Now, patio_id: Text) -> Today {
  claim if succeeds {
    result.round.is_empty()
      or result.spent + result.round.sum(pot => pot.details.effort) <= result.limit
  }

  claim if succeeds {
    every pot in result.round { not pot.details.is_out_of_reach }
  }

  viewer = access.viewer(db, user, patio_id)
  (patio, all_pots) = (viewer.patio(db), pots.states(db, viewer, now))
  day = patio.today(now)
  done = watering.ticks_since(db, viewer, day)
  (limit, spent) = (patio.limit_on(day), Size(done.sum(tick => tick.her_effort)))
  to_water = round.build(all_pots, limit, spent)
  Today {
    limit,
    usual_limit: patio.usual_limit,
    spent,
    left_over: round.driest_first(all_pots).filter(pot => pot.is_dry() and not to_water.has(pot)),
    round: to_water,
    done,
    has_rained: patio.rainy_days.has(day),
    has_pots: not all_pots.is_empty(),
  }
}
