// What her ticks have taken out of the limits of today and the days after it.
import time { Date }

// Later days have something spent only if a move to an earlier time zone has put ticks ahead.
pub data Spending { by_day: Map<Date, Size> = Map() }

pub fn Spending.on(self, day: Date) -> Size { @by_day.get(day) else 0 }
