fn date(text: Str) -> Date { Date.parse(text) else panic("that's a date") }

test "a flask loses its daily boil-off until it's empty" {
  reading = Reading { litres: 100, measured_on: date("2028-02-27"), boil_off_per_day: 1.25 }
  expect reading.litres_on(date("2028-02-01")) == 100
  expect reading.litres_on(date("2028-02-27")) == 100
  expect reading.litres_on(date("2028-03-01")) == 96.25
  expect reading.litres_on(date("9999-12-31")) == 0
}
