// The lab's days, which end at midnight UTC.
import error
import time { Date }

pub fn today() -> Date { time.date(Clock.now()) }

// Returns the day on which something happened. It may be recorded late, but not ahead of time.
pub fn day_of_event(given: Date?) -> Date {
  day = given else return today()
  error.check(day <= today(), "That day hasn't come yet.", code: "in_the_future")
  day
}
