// Compares the planner with the model. With no server, it's quick enough to try on many more patios
// than src/season.tests can.
import random
import ./daily_limits
import ./drought
import ./garden { Patio }
import ./moisture { PotState }
import ./outlook
import ./situation { Situation }
import ./spending { Spending }
import ./testing/model { Model, ModelPot, ModelTick }
import ./testing/samples { day, pot }

// A crowded patio with some days off and few visits, as the model and the planner each take it.
fn random_patio(seed: u64) -> (Model, Situation) {
  var dice = random.new(seed)
  var model = Model { pots: [], usual_limit: 2 + dice.below(8) }
  for number in 0..dice.below(8) {
    var details = pot("Pot {9 - number}", moist_days: 1 + dice.below(9), effort: 1 + dice.below(5))
    details.is_out_of_reach = dice.below(6) == 0
    model.pots.push(ModelPot { id: details.name, details, watered_before: -dice.below(5) })
  }

  var patio = Patio { zone: "UTC", usual_limit: model.usual_limit }
  for _ in 0..dice.below(5) {
    (first, limit) = (dice.below(12), if dice.below(2) == 0 { 0 } else { dice.below(11) })
    for on in first..=first + dice.below(6) {
      model.choose(on, limit)
      daily_limits.choose(edit patio, day(on), limit)
    }
  }

  for _ in 0..dice.below(4) { model.visits.push(dice.below(16)) }
  patio.visits = model.visits.map(day)
  for edit it in model.pots {
    if dice.below(4) == 0 { it.marks.push(-dice.below(3)) }
  }

  // She has watered pots that are now gone, perhaps before a move back by a day or two.
  for _ in 0..dice.below(3) {
    (on, effort) = (dice.below(3), 1 + dice.below(5))
    model.ticks.push(ModelTick { day: on, pot_id: "gone", who: :gardener, effort })
  }

  pots = model.pots.map(it => {
    PotState {
      id: it.id,
      details: it.details,
      days_left: model.days_left(it),
      is_wilting: model.is_wilting(it),
    }
  })

  spending = Spending { by_day: Map.of([0, 1, 2], on => (day(on), Size(model.spent_on(on)))) }
  (model, Situation { patio, pots, today: day(0), spending })
}

test "each day of a fortnight's forecast matches the model" {
  set_time_limit(2m)
  for seed in 0..500 {
    var (model, situation) = random_patio(u64(seed))
    for plan in outlook.forecast(situation, 14) {
      model.expect_plan(plan)
      model.follow_plan()
      model.start_next_day()
    }
  }
}

test "the warning and its suggested visit match the model" {
  set_time_limit(2m)
  for seed in 0..150 {
    (model, situation) = random_patio(u64(seed))
    expect drought.warning(situation) == model.warning()
  }
}
