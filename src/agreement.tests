import time

test "a quarter of an hour is exact, before 1970 as after it" (quarters: i16) {
  exact = Moment.epoch() + 15m * quarters
  expect QuarterHour.of(exact) == exact
  expect QuarterHour.of(exact + each(1us, 1s, 1m, 5m, 15m - 1us)) is none
}

test "it's the time in UTC that has to be on a quarter of an hour" {
  (written, is_accepted) =
    each(("00:00:00+05:45", true), ("00:00:00-06:36", false), ("00:09:00-06:36", true))
  moment = time.parse("2027-01-01T{written}") else panic("that's a time")
  expect (QuarterHour.of(moment) is not none) == is_accepted
}
