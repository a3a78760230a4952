// Short ways to write times in March 2027, when the tests are set.
import time { Date }

pub fn on(day: Int) -> Date { Date.of(2027, 3, day) else panic("March has no such day") }
pub fn at(day: Int, hour: Int) -> Moment { on(day).start_of_day() + 1h * hour }
