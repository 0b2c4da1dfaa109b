// All that the planner goes by. A forecast makes one of these for each day to come.
import time { Date }
import ./garden { Patio }
import ./moisture { PotState }
import ./spending { Spending }

// `pots` has all of the patio's pots, as they are on `today`.
pub data Situation { patio: Patio, pots: List<PotState>, today: Date, spending: Spending }
