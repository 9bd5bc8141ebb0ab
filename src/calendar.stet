// The lab's days, which end at midnight UTC, and which of them are in closed months.
import error
import time { Date, YearMonth }
import server/db { Tx }
import ./access

pub fn today() -> Date { time.date(Clock.now()) }

// Returns the day on which something happened. It may be recorded late, but not ahead of time.
pub fn day_of_event(given: Date?) -> Date {
  day = given else return today()
  error.check(day <= today(), "That day hasn't come yet.", code: "in_the_future")
  day
}

// Every earlier month counts as closed too.
pub fn last_closed_month(edit tx: Tx) -> YearMonth? {
  tx.one<YearMonth>("select month from {access.month_details()} order by month desc limit 1")
}

// Call this before changing anything that a day's bills depend on.
pub fn check_open(edit tx: Tx, day: Date) {
  if last_closed_month(edit tx) is some(last) and day <= last.last_day() {
    fail error.conflict("That day's month has been closed.", code: "month_closed")
  }
}
