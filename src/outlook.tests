import ./daily_limits
import ./garden { Patio }
import ./spending { Spending }
import ./testing/samples {
  DrawnPot, day, names, out_of_reach, pot, pots_from, wilting, with_days_left,
}

// A patio with a limit chosen for each of those days.
fn with_limits(usual_limit: Int, chosen: [(Int, Int)] = []) -> Patio {
  var patio = Patio { zone: "UTC", usual_limit }
  for (offset, limit) in chosen { daily_limits.choose(edit patio, day(offset), limit) }
  patio
}

fn on_day_0(patio: Patio, pots: [PotState], spent: Size = 0) -> Situation {
  var spending = Spending {}
  spending.by_day[day(0)] = spent
  Situation { patio, pots, today: day(0), spending }
}

test "a pot comes round again when it has dried, and today's limit is only for today" {
  patio = with_limits(3, [(0, 0)])
  pots = [
    with_days_left(0, pot("Basil", moist_days: 2)),
    with_days_left(1, pot("Sage", moist_days: 4)),
  ]
  rounds = forecast(on_day_0(patio, pots), 7).map(plan => names(plan.round).join(" "))
  expect rounds == ["", "Basil", "Sage", "Basil", "", "Basil", "Sage"]
}

test "a pot that's out of reach stays dry until a visit" {
  patio = Patio { zone: "UTC", usual_limit: 9, visits: [day(2)] }
  pots = [with_days_left(1, out_of_reach(pot("Basket", moist_days: 3)))]
  expect forecast(on_day_0(patio, pots), 6).map(plan => plan.for_helper.dry.size)
    == [0, 1, 1, 0, 0, 1]
}

test "a pot stays first until the forecast waters it, and is then like any other" {
  patio = with_limits(2, [(0, 0)])
  pots = [wilting(0, pot("Basil", moist_days: 1)), with_days_left(-3, pot("Sage", moist_days: 9))]
  rounds = forecast(on_day_0(patio, pots), 4).map(plan => names(plan.round).join(" "))
  expect rounds == ["", "Basil", "Sage", "Basil"]
}

type SmallLimit = Int where 0 <= it <= 12

test "ticking off any pot on the round, dry or early, leaves both lists as they were otherwise" (
  drawn: List<DrawnPot>,
  limits: (SmallLimit, SmallLimit, SmallLimit, SmallLimit),
) {
  patio = with_limits(4, [(0, limits.0), (1, limits.1), (2, limits.2), (3, limits.3)])
  pots = pots_from(drawn).map(it => PotState { ..it, days_left: min(it.days_left, 3) })
  plan = plan_for(on_day_0(patio, pots))
  for ticked in plan.round {
    afterward = pots.map(it => {
      if it == ticked { with_days_left(it.details.moist_days, it.details) } else { it }
    })

    next = plan_for(on_day_0(patio, afterward, spent: ticked.details.effort))
    expect next.round == plan.round.filter(other => other != ticked)
    expect next.for_helper == plan.for_helper
  }
}

type Gap = Int where 1 <= it <= 9

test "after a visit, no pot that she can't reach dries before the next, if any watering could prevent it" (
  drawn: List<DrawnPot>,
  gap: Gap,
) {
  patio = Patio { zone: "UTC", usual_limit: 6, visits: [day(0), day(gap)] }
  for plan in forecast(on_day_0(patio, pots_from(drawn)), gap)[1..] {
    for dry in plan.for_helper.dry {
      expect not dry.details.is_out_of_reach or dry.details.moist_days < gap
    }
  }
}

test "a rest day doesn't send the helper to water her moist pots early" {
  patio = with_limits(3, [(0, 0)])
  expect plan_for(on_day_0(patio, [with_days_left(1, pot("Sage"))])).for_helper.early.is_empty()
}
