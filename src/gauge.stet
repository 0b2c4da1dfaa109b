// Reads how moist a patio's pots are, from what's saved.
import time { Date }
import ./access { Viewer }
import ./garden { Pot }
import ./moisture { PotState }
import ./state { State }

// This holds what all of a patio's pots share, so that it's looked up once for any number of them.
pub type Gauge { viewer: Viewer, rainy_days: List<Date>, pub readonly today: Date }

pub fn Gauge.new(db: State, viewer: Viewer, now: Moment) -> Gauge {
  patio = viewer.patio(db)
  today = patio.today(now)
  Gauge { viewer, rainy_days: patio.rainy_days, today }
}

pub fn Gauge.read(self, db: State, pot_id: Str, pot: Pot) -> PotState {
  moisture.state_of(pot_id, pot, @viewer.last_ticked(db, pot_id), @rainy_days, @today)
}
