// Short ways to write times in March 2027, when the tests are set. Today is the 1st. The count runs
// on past either end of the month, so day 32 is April 1, and day 0 is yesterday.
import time { Date }

pub fn at(day: Int, hour: Int) -> Moment {
  first = Date.of(2027, 3, 1) else panic("that's a date")
  first.start_of_day() + 24h * (day - 1) + 1h * hour
}

pub fn on(day: Int) -> Date { time.date(at(day, 0)) }
