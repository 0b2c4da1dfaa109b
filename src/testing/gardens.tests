// Patios that are ready planted. Each comes with Maya, its gardener.
import server/scenarios { TestClient }
import ../garden { PotDetails }
import ./people { gardener }
import ./readings { round_of }
import ./samples { out_of_reach, pot, sheltered }
import ./steps { add_pot, enter_rain, plan_limits }

// Maya's limit is 6, so on day 0 her round is Tomato (3) and Mint (2), and Lemon (4) doesn't fit.
pub fn planted_patio() -> (TestClient, Text) {
  (maya, patio) = gardener(usual_limit: 6)
  _ = add_pot(maya, patio, sheltered(pot("Mint", moist_days: 2, effort: 2)), watered: -2)
  _ = add_pot(maya, patio, pot("Lemon", moist_days: 5, effort: 4), watered: -6)
  _ = add_pot(maya, patio, pot("Tomato", moist_days: 2, effort: 3), watered: -4)
  _ = add_pot(maya, patio, out_of_reach(pot("Basket", moist_days: 3, effort: 1)), watered: -6)
  _ = add_pot(maya, patio, pot("Aloe", moist_days: 14, effort: 1), watered: -1)
  (maya, patio)
}

// Tomato has been dry since Saturday. Mint dries today, Fern on Thursday, and Aloe on March 10.
pub fn four_pots() -> (TestClient, Text) {
  (maya, patio) = gardener(usual_limit: 10)
  _ = add_pot(maya, patio, pot("Tomato", 2, 3), watered: -4)
  _ = add_pot(maya, patio, pot("Mint", 3, 2), watered: -3)
  _ = add_pot(maya, patio, pot("Fern", 5, 2), watered: -2)
  _ = add_pot(maya, patio, pot("Aloe", 14, 1), watered: -5)
  expect round_of(maya, patio) == ["Tomato", "Mint"]
  (maya, patio)
}

// Ivy stays moist for 4 days, and has had only the rain of Friday, February 26.
pub fn rained_on_ivy() -> (TestClient, Text) {
  (maya, patio) = gardener()
  _ = add_pot(maya, patio, pot("Ivy", 4, 2), watered: -20)
  enter_rain(maya, patio, on: -3)
  (maya, patio)
}

// Maya's usual limit is 6. Each pot comes with the day that it next dries.
pub fn patio_with(pots: [(PotDetails, Int)]) -> (TestClient, Text) {
  (maya, patio) = gardener(usual_limit: 6)
  for (details, dries_on) in pots {
    _ = add_pot(maya, patio, details, watered: dries_on - details.moist_days)
  }

  (maya, patio)
}

pub fn resting_wednesday_to_friday() -> (TestClient, Text) {
  (maya, patio) =
    patio_with([(pot("Rose", 5, 2), 3), (pot("Basil", 3, 2), 2), (pot("Bay", 10, 2), 4)])
  plan_limits(maya, patio, 2, 4, 0)
  (maya, patio)
}
