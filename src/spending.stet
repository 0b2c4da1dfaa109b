// What her ticks have taken out of the limits of today and the days after it.
import time { Date }

// A day's figure is the effort of her ticks for that day and for every later one. There are later
// ones only if a move to an earlier time zone has put ticks ahead of today.
pub data Spending { by_day: Map<Date, Size> = Map() }

pub fn Spending.on(self, day: Date) -> Size { @by_day.get(day) else 0 }
