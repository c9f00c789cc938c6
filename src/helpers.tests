// Dates for tests. A scene starts on Monday, March 1, 2027, just after 09:00 UTC.
import time { Date }

pub fn february(day: Int) -> Date { Date.of(2027, 2, day) else panic("no such day") }
pub fn march(day: Int) -> Date { Date.of(2027, 3, day) else panic("no such day") }
