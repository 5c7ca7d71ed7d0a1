// Settles generated taps and passes both with the library, and with a slow model that's written
// from the rules in README.md and NOTES.md and calls none of the library's code.

import ./agreement { Agreement, Operator, Period }
import ./city { minute, terms }
import ./clearinghouse { Clearinghouse, Tap }
import ./money { Pesos }
import ./passes { Pass }
import ./statement { Statement }

// The routes of city.tests, in centavos and meters. One with a typical length has no stops.
table Way | operator: Int | fare: Int | transfer_fare: Int | typical: Int? | stops: [Int; 3] {
  bus     | 0             | 800       | 300                | 2000          | [0, 0, 0]
  metro   | 1             | 500       | 200                | none          | [0, 3000, 8000]
  cable   | 2             | 700       | 350                | none          | [0, 1000, 2500]
  feeder  | 0             | 401       | 0                  | 700           | [0, 0, 0]
}

type Rider = ana | beto
type Stop = Int where 0 <= it <= 2

// Times are multiples of 15 minutes, so that they often fall exactly on a limit.
type Quarter = Int where 0 <= it <= 16

// A boarding, and the exit if there is one.
data Trip { rider: Rider, start: Quarter, way: Way, from: Stop, exit: (Quarter, Stop)? }
data Sale { rider: Rider, seller: Stop, price: u16, start: Quarter, more: Quarter }

data Day {
  trips: List<Trip>,
  sales: List<Sale>,
  boarding_percent: Percent,
  minimums: [u16; 3],
  reserve: u16,
  transfer_time: Quarter,
  max_transfers: Transfers,
  max_ride: Quarter,
}

type Percent = Int where 0 <= it <= 100
type Transfers = Int where 0 <= it <= 4

data Event { rider: Rider, minute: Int, is_entry: Bool, way: Way, stop: Int }

fn Day.events(self) -> List<Event> {
  var events = List<Event>()
  for trip in @trips {
    entry = Event {
      rider: trip.rider,
      minute: trip.start * 15,
      is_entry: true,
      way: trip.way,
      stop: trip.from,
    }

    events.push(entry)
    if trip.exit is some((length, stop)) {
      events.push(Event { ..entry, minute: entry.minute + length * 15, is_entry: false, stop })
    }
  }

  events
}

fn Sale.from(self) -> Int { @start * 15 }
fn Sale.until(self) -> Int { (@start + 1 + @more) * 15 }

// The library

fn Day.taps(self) -> List<Tap> {
  @events().map(event => Tap {
    card: event.rider.name,
    time: minute(event.minute),
    route: event.way.name,
    stop: ["A", "B", "C"][event.stop],
    direction: if event.is_entry { :entry } else { :exit },
  })
}

fn Day.settle(self, taps: [Tap], period: Period? = none) -> Statement {
  agreement = Agreement {
    ..terms,
    period,
    operators: List.filled_by(3, at => Operator {
      name: terms.operators[at].name,
      minimum: Pesos.units(@minimums[at]),
    }),
    opening_reserve: Pesos.units(@reserve),
    boarding_percent: @boarding_percent,
    transfer_minutes: u32(@transfer_time * 15),
    max_transfers: @max_transfers,
    max_ride_minutes: u32(@max_ride * 15),
  }

  var house = Clearinghouse.new(agreement, city.routes(), city.fares)
  for tap in taps { house.add_tap(tap) }
  for at, sale in @sales {
    house.add_pass(Pass {
      id: at.zero_pad(6),
      card: sale.rider.name,
      seller: terms.operators[sale.seller].name,
      price: Pesos.units(sale.price),
      valid_from: minute(sale.from()),
      valid_until: minute(sale.until()),
    })
  }

  house.settle().statement
}

// The model

data Leg { minute: Int, way: Way, meters: Int? }
data Books { collected: [Int; 3] = [0; 3], earned: [Int; 3] = [0; 3], to_reserve: Int = 0 }

fn Day.legs(self, events: [Event]) -> List<Leg> {
  // On this grid, only taps in the same minute are close enough to be repeats.
  var taps = events.sorted_by(event => (event.minute, event.is_entry, Int(event.way), event.stop))
  taps.dedup_by(event => (event.minute, event.is_entry, Int(event.way)))

  var found = List<Leg>()
  for at, tap in taps {
    if tap.is_entry {
      found.push(Leg { minute: tap.minute, way: tap.way, meters: tap.way.typical })
    } else if at > 0 and tap.way.typical is none {
      before = taps[at - 1]
      if before.is_entry
          and before.way == tap.way
          and tap.minute <= before.minute + @max_ride * 15 {
        found[found.size - 1].meters = (tap.way.stops[tap.stop] - tap.way.stops[before.stop]).abs()
      }
    }
  }

  found
}

fn Day.chains(self, all_legs: [Leg]) -> List<List<Leg>> {
  first = all_legs.first() else return []
  var size = 1
  while size < min(@max_transfers + 1, all_legs.size)
      and all_legs[size].minute <= first.minute + @transfer_time * 15
      and not all_legs[..size].any(leg => leg.way == all_legs[size].way) {
    size += 1
  }

  var found: List<List<Leg>> = [copy all_legs[..size]]
  found + @chains(all_legs[size..])
}

// Rounds the exact parts `numerators / denominator` down, and hands out the rest a centavo at a
// time.
fn rounded(total: Int, numerators: [Int], denominator: Int) -> List<Int> {
  var parts = numerators.map(numerator => numerator / denominator)
  while parts.sum() < total {
    var neediest = 0
    for at in 0..parts.size {
      if numerators[at] - parts[at] * denominator
          > numerators[neediest] - parts[neediest] * denominator {
        neediest = at
      }
    }

    parts[neediest] += 1
  }

  parts
}

fn Books.share(edit self, amount: Int, paid_for: [List<Leg>], percent: Int) {
  all_rides = paid_for.sum(chain => chain.size)
  known =
    paid_for.filter(chain => chain.all(leg => leg.meters is not none)).flat_map(chain => chain)
  if known.is_empty() {
    @to_reserve += amount
    return
  }

  // Where nobody went anywhere, counting each ride as a meter leaves only the boardings.
  is_still = known.all(leg => leg.meters == 0)
  lengths = known.map(leg => if is_still { 1 } else { leg.meters else panic("it's known") })
  var operators = List<Int>(), numerators = List<Int>()
  for at, leg in known {
    operators.push_unique(leg.way.operator)
    numerators.grow_to(operators.size, 0)
    by_boarding = amount * percent * lengths.sum()
    by_distance = amount * (100 - percent) * known.size * lengths[at]
    numerators[operators.find(leg.way.operator) else panic("it was added")] += by_boarding
      + by_distance
  }

  denominator = 100 * all_rides * lengths.sum()
  numerators.push(amount * denominator - numerators.sum())
  parts = rounded(amount, numerators, denominator)
  for at, operator in operators { @earned[operator] += parts[at] }
  @to_reserve += parts[operators.size]
}

fn Day.books(self) -> Books {
  var books = Books {}
  for rider in Rider.all {
    var unpaid = @legs(@events().filter(event => event.rider == rider))
    for sale in @sales
        .filter(held => held.rider == rider)
        .sorted_by(held => (held.until(), held.from())) {
      covered = unpaid.filter(leg => sale.from() <= leg.minute < sale.until())
      unpaid.retain(leg => not covered.has(leg))
      books.collected[sale.seller] += sale.price
      books.share(sale.price, @chains(covered), @boarding_percent)
    }

    for chain in @chains(unpaid) {
      books.collected[chain[0].way.operator] += chain[0].way.fare
      for leg in chain[1..] { books.collected[leg.way.operator] += leg.way.transfer_fare }
      books.share(
        chain[0].way.fare + chain[1..].sum(leg => leg.way.transfer_fare),
        [chain],
        @boarding_percent,
      )
    }
  }

  books
}

test "a settlement matches the model to the centavo" (day: Day) {
  books = day.books()
  lacking = List.filled_by(3, at => max(day.minimums[at] - books.earned[at], 0))
  available = day.reserve + books.to_reserve
  top_ups = if lacking.sum() <= available {
    lacking
  } else {
    rounded(available, lacking.map(amount => amount * available), lacking.sum())
  }

  statement = day.settle(day.taps())
  expect statement.lines.map(line => line.collected.units) == books.collected[..]
  expect statement.lines.map(line => line.earned.units) == books.earned[..]
  expect statement.lines.map(line => line.top_up.units) == top_ups
  expect statement.reserve.closing.units == available - top_ups.sum()
}

type Delay = Int where 0 <= it <= 60

test "repeating any taps, in any order, changes nothing" (day: Day, repeated: List<(u8, Delay)>) {
  taps = day.taps()
  if taps.is_empty() { return }
  var with_repeats = copy taps
  for (which, delay) in repeated {
    tap = taps[Int(which) % taps.size]
    with_repeats.push(Tap { ..tap, time: tap.time + 1s * delay })
  }

  expect day.settle(with_repeats.reversed()) == day.settle(taps)
}

test "two periods add up to the whole" (day: Day, cut: Quarter) {
  whole = day.settle(day.taps())
  first = day.settle(day.taps(), Period { from: minute(-1), until: minute(cut * 15) })
  second = day.settle(day.taps(), Period { from: minute(cut * 15), until: minute(1000) })
  expect first.reserve.added + second.reserve.added == whole.reserve.added
  for at, line in whole.lines {
    expect first.lines[at].collected + second.lines[at].collected == line.collected
    expect first.lines[at].earned + second.lines[at].earned == line.earned
  }
}
