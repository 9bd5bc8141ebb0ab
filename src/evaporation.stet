// How much a flask will hold on a later day.
import sql { Row }
import time { Date }
import ./units { Level, Volume }

// A flask's last measured level. Heat leaks in at a steady rate, so the flask loses the same litres
// each day, however full it is.
pub data Reading { litres: Level, measured_on: Date, boil_off_per_day: Level }
pub Reading is Row

pub fn Reading.litres_on(self, day: Date) -> Level {
  claim result <= @litres
  spec days = day.day_number() - @measured_on.day_number()
  claim if days >= 0 { result == max(@litres - @boil_off_per_day * days, 0) }

  days_since = day.day_number() - @measured_on.day_number()
  if days_since <= 0 { return @litres }
  left: Volume = @litres - @boil_off_per_day * days_since
  max(left, 0)
}

// A flask is never expected to gain helium by waiting.
pub proof fn never_rises(reading: Reading, earlier: Date, later: Date) {
  require earlier.day_number() <= later.day_number()
  claim reading.litres_on(later) <= reading.litres_on(earlier)
}
