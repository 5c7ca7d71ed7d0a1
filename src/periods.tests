// Settles each period with only the taps, passes and classes that README.md says to supply for it.

import random
import ./agreement { Agreement, Period }
import ./city { minute, one_day, pass, settled, tap_in, tap_out, terms }
import ./classes { CardClass }
import ./clearinghouse { Tap }
import ./passes { Pass }
import ./statement { Statement }

data Records { taps: List<Tap>, passes: List<Pass>, classes: List<CardClass> = [] }

// Keep this in step with README.md.
fn Records.supplied_for(self, period: Period) -> Records {
  ending = @passes.filter(pass => period.from < pass.valid_until <= period.until)
  from = min(period.from, ending.map(pass => pass.valid_from).min() else period.from) - 24h
  until = period.until + 24h
  Records {
    taps: @taps.filter(tap => from <= tap.time < until),
    passes: @passes.filter(pass => from < pass.valid_until and pass.valid_from < until),
    classes: @classes.filter(row => from < row.valid_until and row.valid_from < until),
  }
}

fn Records.settle(self, period: Period) -> Statement {
  agreement = Agreement { ..terms, period, subsidy_limit: 5.00 }
  settled(@taps, @passes, @classes, agreement).statement
}

fn midnight(day: Int) -> Int { day * one_day }

fn days(from: Int, until: Int) -> Period {
  Period { from: minute(midnight(from)), until: minute(midnight(until)) }
}

test "a fare just after last month's pass ended is collected" {
  taps = [tap_in(midnight(30) - 10, "feeder"), tap_in(midnight(30) + 10, "bus")]
  records = Records { taps, passes: [pass("old", 30.00, midnight(0), midnight(30))] }
  month = days(30, 60)
  expect records.supplied_for(month).settle(month).collected == 8.00
}

test "a ride on next month's pass isn't charged this month too" {
  taps = [tap_in(midnight(30) - 10, "feeder"), tap_in(midnight(30) + 10, "bus")]
  records = Records { taps, passes: [pass("new", 30.00, midnight(30), midnight(60))] }
  month = days(0, 30)
  expect records.supplied_for(month).settle(month).collected == 4.01
}

test "a ride on last month's pass earns nothing from its renewal" {
  passes = [
    pass("old", 30.00, midnight(0), midnight(28)),
    pass("new", 30.00, midnight(25), midnight(55)),
  ]
  records = Records { taps: [tap_in(midnight(26), "bus")], passes }
  month = days(30, 60)
  expect records.supplied_for(month).settle(month).reserve.added == 30.00
}

// Twelve nights of rides within three hours of midnight, when passes and periods begin and end.
fn late_nights(seed: Int) -> Records {
  var rng = random.new(u64(seed)), taps = List<Tap>()
  for _ in 0..60 {
    at = midnight(rng.below(12)) + rng.between(-180, 180)
    route = city.fares[rng.below(city.fares.size)].route
    taps.push(tap_in(at, route, "A"))
    if rng.chance(0.3) { taps.push(tap_in(at + 1, route, "A")) }
    if rng.chance(0.3) {
      taps.push(Tap { ..tap_out(at, route, "A"), time: minute(at) + 20s })
    }

    if rng.chance(0.8) { taps.push(tap_out(at + 15, route, "C")) }
  }

  passes = List.filled_by(rng.below(5), at => {
    from = rng.below(12)
    pass("P{at}", 30.00, midnight(from), midnight(from + rng.between(1, 5)))
  })

  classes = List.filled_by(12, day => CardClass {
    card: "ana",
    class: if rng.chance(0.5) { "student" } else { "senior" },
    valid_from: minute(midnight(day)),
    valid_until: minute(midnight(day + 1)),
  })

  Records { taps, passes, classes: classes.filter(_ => rng.chance(0.5)) }
}

test "a period settles as it would with every tap, pass and class that there ever was" {
  records = late_nights(each(0..100))
  from = each(0..12)
  period = days(from, from + each(1, 3))
  expect records.supplied_for(period).settle(period) == records.settle(period)
}
