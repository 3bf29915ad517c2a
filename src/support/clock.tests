// Times for tests. A scene starts on March 1, just after 9:00.
import time

// For a test with no server.
pub fn minute(n: Int) -> Moment { Moment.epoch() + 1m * n }

// A time in UTC, such as "09:01" or "09:00:40".
pub fn march(clock: Str) -> Moment {
  seconds = if clock.size == 5 { ":00" } else { "" }
  time.parse("2027-03-01T{clock}{seconds}Z") else panic("that isn't a time")
}

pub fn until(clock: Str) -> Duration { march(clock) - Clock.now() }
