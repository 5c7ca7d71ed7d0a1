// Settles each period with only the taps, passes and classes that README.md says to supply for it.

import random
import ./agreement { Agreement, Period }
import ./city { minute, terms }
import ./classes { CardClass }
import ./clearinghouse { Clearinghouse, Tap }
import ./ids { Id, Name }
import ./passes { Pass }
import ./statement { Statement }

data Records { taps: List<Tap>, passes: List<Pass>, classes: List<CardClass> = [] }

// Keep this in step with README.md.
fn Records.supplied_for(self, period: Period) -> Records {
  ending = @passes.filter(pass => period.from < pass.valid_until <= period.until)
  from = min(period.from, ending.map(pass => pass.valid_from).min() else period.from) - 24h
  until = period.until + 24h
  Records {
    taps: @taps.filter(tap => from <= tap.time < until),
    passes: @passes.filter(pass => from < pass.valid_until and pass.valid_from < until),
    classes: @classes.filter(row => from < row.valid_until and row.valid_from < until),
  }
}

fn Records.settle(self, period: Period) -> Statement {
  agreement = Agreement { ..terms, period, subsidy_limit: 5.00 }
  var house = Clearinghouse.new(agreement, city.routes(), city.fares + city.reduced_fares)
  for row in @classes { house.add_card_class(row) }
  for tap in @taps { house.add_tap(tap) }
  for pass in @passes { house.add_pass(pass) }
  house.settle().statement
}

fn midnight(day: Int) -> Moment { minute(day * 24 * 60) }
fn days(from: Int, until: Int) -> Period { Period { from: midnight(from), until: midnight(until) } }

fn tap_in(time: Moment, route: Name) -> Tap {
  Tap { card: "ana", time, route, stop: "A", direction: :entry }
}

fn sale(id: Id, valid: Period) -> Pass {
  Pass {
    id,
    card: "ana",
    seller: "Cable",
    price: 30.00,
    valid_from: valid.from,
    valid_until: valid.until,
  }
}

test "a fare just after last month's pass ended is collected" {
  taps = [tap_in(midnight(30) - 10m, "feeder"), tap_in(midnight(30) + 10m, "bus")]
  records = Records { taps, passes: [sale("old", days(0, 30))] }
  month = days(30, 60)
  expect records.supplied_for(month).settle(month).collected == 8.00
}

test "a ride on next month's pass isn't charged this month too" {
  taps = [tap_in(midnight(30) - 10m, "feeder"), tap_in(midnight(30) + 10m, "bus")]
  records = Records { taps, passes: [sale("new", days(30, 60))] }
  month = days(0, 30)
  expect records.supplied_for(month).settle(month).collected == 4.01
}

test "a ride on last month's pass earns nothing from its renewal" {
  passes = [sale("old", days(0, 28)), sale("new", days(25, 55))]
  records = Records { taps: [tap_in(midnight(26), "bus")], passes }
  month = days(30, 60)
  expect records.supplied_for(month).settle(month).reserve.added == 30.00
}

// Twelve nights of rides within three hours of midnight, when passes and periods begin and end.
fn late_nights(seed: Int) -> Records {
  var rng = random.new(u64(seed)), taps = List<Tap>()
  for _ in 0..60 {
    time = midnight(rng.below(12)) + 1m * rng.between(-180, 180)
    entry = tap_in(time, city.fares[rng.below(city.fares.size)].route)
    taps.push(entry)
    if rng.chance(0.3) { taps.push(Tap { ..entry, time: time + 1m }) }
    if rng.chance(0.3) {
      taps.push(Tap { ..entry, time: time + 20s, direction: :exit })
    }

    if rng.chance(0.8) {
      taps.push(Tap { ..entry, time: time + 15m, stop: "C", direction: :exit })
    }
  }

  passes = List.filled_by(rng.below(5), at => {
    from = rng.below(12)
    sale("P{at}", days(from, from + rng.between(1, 5)))
  })

  classes = List.filled_by(12, day => CardClass {
    card: "ana",
    class: if rng.chance(0.5) { "student" } else { "senior" },
    valid_from: midnight(day),
    valid_until: midnight(day + 1),
  })

  Records { taps, passes, classes: classes.filter(_ => rng.chance(0.5)) }
}

test "a period settles as it would with every tap, pass and class that there ever was" {
  records = late_nights(each(0..100))
  from = each(0..12)
  period = days(from, from + each(1, 3))
  expect records.supplied_for(period).settle(period) == records.settle(period)
}
