// Dates, and the clock. A scene starts on Monday, March 1, 2027, just after 09:00 UTC.
import time { Date }
import server/scenarios { checkpoint, move_clock }

pub fn march(day: Int) -> Date { Date.of(2027, 3, day) else panic("there's no such day") }

pub fn skip_days(count: Int) { move_clock(24h * count) }

// Sets the clock to this day of March, and this time in UTC.
pub fn jump_to(day: Int, time_of_day: Duration) {
  move_clock(Duration.from_ms((march(day).start_of_day() + time_of_day).ms() - checkpoint().at))
}
