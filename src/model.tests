// Settles generated taps and passes both with the library, and with a slow model that's written
// from the rules in README.md and NOTES.md and calls none of the library's code.

import json
import random
import ./agreement { Agreement, Operator, Period }
import ./city { minute, terms }
import ./classes { CardClass, ClassLine }
import ./clearinghouse { Clearinghouse, Settlement, Tap }
import ./counts { Counts }
import ./money { Pesos }
import ./network { Fare, Route }
import ./passes { Pass }
import ./report
import ./statement { Statement }

// The routes of city.tests and a tram, in centavos and meters. One with a typical length has no
// stops. For the others, `apart` is the shortest way from A to B, from A to C and from B to C.
table Way | operator: Int | fare: Int | transfer_fare: Int | typical: Int? | apart: [Int; 3] {
  bus     | 0             | 800       | 300                | 2000          | [0, 0, 0]
  metro   | 1             | 500       | 200                | none          | [3000, 8000, 5000]
  cable   | 2             | 700       | 350                | none          | [1000, 2500, 1500]
  feeder  | 0             | 401       | 0                  | 700           | [0, 0, 0]
  tram    | 1             | 650       | 125                | none          | [7000, 5500, 3500]
}

// From A to B, the third line is a short cut. To reach C, riders change at the hub.
const tram_json = `
  {"name": "tram", "operator": "Metro", "lines": [
    {"A": 0, "Hub": 5, "B": 8}, {"C": 2.5, "Hub": 2}, {"B": 1, "Park": 4, "A": 8}
  ]}
  `

fn Way.meters(self, from: Int, to: Int) -> Int {
  if from == to { 0 } else { @apart[from + to - 1] }
}

// The classes, in the order in which the reduced fares of city.tests first name them.
type Class = student | senior

// A class's fare and transfer fare, where it has its own.
table reduced(way: Way, class: Class?) -> (Int, Int)? {
  :bus   | some(:student) => (401, 150)
  :bus   | some(:senior)  => (233, 300)
  :metro | some(:student) => (250, 100)
  :metro | some(:senior)  => (0, 0)
  :cable | some(:senior)  => (700, 7)
  _      | _              => none
}

fn Way.price(self, class: Class?, is_first: Bool) -> Int {
  (fare, transfer_fare) = reduced(self, class) else (@fare, @transfer_fare)
  if is_first { fare } else { transfer_fare }
}

type Rider = ana | beto
type Stop = Int where 0 <= it <= 2

// Most times are multiples of 15 minutes, so that they often fall exactly on a limit.
type Quarter = Int where 0 <= it <= 16

const quarter_seconds = 15 * 60
const day_seconds = 24 * 60 * 60

table Window | seconds: Int {
  instant    | 0
  brief      | 10
  usual      | 60
  wide       | 450
  quarter    | 900
  longest    | 2000
}

// How long after a tap it's made again, as against the window for repeats.
type Gap = no_time | a_second | half | whole | just_over

fn Gap.seconds(self, window: Window) -> Int {
  match self {
    :no_time => 0
    :a_second => 1
    :half => window.seconds / 2
    :whole => window.seconds
    :just_over => window.seconds + 1
  }
}

// One of the taps so far is made again, and again, each time after a gap and at any stop.
data Burst { which: u8, again: List<(Gap, Stop)> }

// A boarding, and the exit if there is one. The rider may also tap out soon after boarding.
data Trip {
  rider: Rider,
  start: Quarter,
  way: Way,
  from: Stop,
  early_exit: (Gap, Stop)?,
  exit: (Quarter, Stop)?,
}

data Span { start: Quarter, more: Quarter }
data Enrollment { rider: Rider, class: Class, valid: Span }

// An early pass begins a day before its span does.
data Sale { rider: Rider, seller: Stop, price: u16, valid: Span, is_early: Bool }

data Day {
  trips: List<Trip>,
  bursts: List<Burst>,
  sales: List<Sale>,
  enrollments: List<Enrollment>,
  boarding_percent: Percent,
  minimums: [u16; 3],
  reserve: u16,
  // Each operator in turn is advanced this much of what the reserve has left.
  advanced: [Percent; 3],
  subsidy_limit: u32,
  transfer_time: Quarter,
  max_transfers: Transfers,
  max_ride: Quarter,
  window: Window,
  period: Span?,
}

type Percent = Int where 0 <= it <= 100
type Transfers = Int where 0 <= it <= 4

fn Day.advances(self) -> List<Int> {
  var advances = List<Int>()
  for percent in @advanced { advances.push((@reserve - advances.sum()) * percent / 100) }
  advances
}

data Event { rider: Rider, second: Int, is_entry: Bool, way: Way, stop: Int }

fn Day.events(self) -> List<Event> {
  var events = List<Event>()
  for trip in @trips {
    entry = Event {
      rider: trip.rider,
      second: trip.start * quarter_seconds,
      is_entry: true,
      way: trip.way,
      stop: trip.from,
    }

    events.push(entry)
    if trip.early_exit is some((gap, stop)) {
      second = entry.second + gap.seconds(@window)
      events.push(Event { ..entry, second, is_entry: false, stop })
    }

    if trip.exit is some((length, stop)) {
      second = entry.second + length * quarter_seconds
      events.push(Event { ..entry, second, is_entry: false, stop })
    }
  }

  if events.is_empty() { return events }
  for burst in @bursts {
    var event = copy events[Int(burst.which) % events.size]
    for (gap, stop) in burst.again {
      event = Event { ..event, second: event.second + gap.seconds(@window), stop }
      events.push(event)
    }
  }

  events
}

fn Span.from(self) -> Int { @start * quarter_seconds }
fn Span.until(self) -> Int { (@start + 1 + @more) * quarter_seconds }
fn Span.has(self, second: Int) -> Bool { @from() <= second < @until() }

fn Sale.from(self) -> Int {
  @valid.from() - (if @is_early { day_seconds } else { 0 })
}

// An enrollment is refused if an earlier one has the rider in another class in any of its quarters.
fn Enrollment.is_refused(self, earlier: [Enrollment]) -> Bool {
  for quarter in @valid.start..=@valid.start + @valid.more {
    if class_of(@rider, quarter * quarter_seconds, earlier) is some(class) and class != @class {
      return true
    }
  }

  false
}

fn class_of(rider: Rider, second: Int, enrollments: [Enrollment]) -> Class? {
  enrollments.last_where(held => held.rider == rider and held.valid.has(second))?.class
}

fn Day.accepted_enrollments(self) -> List<Enrollment> {
  var accepted = List<Enrollment>()
  for enrollment in @enrollments {
    if not enrollment.is_refused(accepted) { accepted.push(enrollment) }
  }

  accepted
}

// The library

fn Event.tap(self) -> Tap {
  Tap {
    card: @rider.name,
    time: Moment.from_seconds(@second),
    route: @way.name,
    stop: ["A", "B", "C"][@stop],
    direction: if @is_entry { :entry } else { :exit },
  }
}

fn Day.taps(self) -> List<Tap> { @events().map(event => event.tap()) }

fn Span.period(self) -> Period {
  Period { from: Moment.from_seconds(@from()), until: Moment.from_seconds(@until()) }
}

fn Day.settlement(self, taps: [Tap], period: Period?) -> Settlement {
  agreement = Agreement {
    ..terms,
    period,
    operators: List.filled_by(3, at => Operator {
      name: terms.operators[at].name,
      minimum: Pesos.units(@minimums[at]),
      advance: Pesos.units(@advances()[at]),
    }),
    opening_reserve: Pesos.units(@reserve),
    subsidy_limit: Pesos.units(@subsidy_limit),
    boarding_percent: @boarding_percent,
    transfer_minutes: u32(@transfer_time * 15),
    max_transfers: @max_transfers,
    max_ride_minutes: u32(@max_ride * 15),
    repeat_seconds: u32(@window.seconds),
  }

  routes = city.routes() + [json.decode_strict<Route>(tram_json)]
  fares = city.fares + [Fare { route: "tram", fare: 6.50, transfer_fare: 1.25 }]
  var house = Clearinghouse.new(agreement, routes, fares + city.reduced_fares)
  for tap in taps { house.add_tap(tap) }
  for at, sale in @sales {
    house.add_pass(Pass {
      id: at.zero_pad(6),
      card: sale.rider.name,
      seller: terms.operators[sale.seller].name,
      price: Pesos.units(sale.price),
      valid_from: Moment.from_seconds(sale.from()),
      valid_until: Moment.from_seconds(sale.valid.until()),
    })
  }

  accepted = @accepted_enrollments()
  for enrollment in @enrollments {
    row = CardClass {
      card: enrollment.rider.name,
      class: enrollment.class.name,
      valid_from: Moment.from_seconds(enrollment.valid.from()),
      valid_until: Moment.from_seconds(enrollment.valid.until()),
    }

    if accepted.has(enrollment) {
      house.add_card_class(row)
    } else {
      expect house.add_card_class(row) fails :two_classes(_, _, _)
    }
  }

  house.settle()
}

fn Day.settle(self, taps: [Tap], period: Period? = none) -> Statement {
  @settlement(taps, period).statement
}

// The model

data Leg { second: Int, way: Way, from: Int, meters: Int?, exits: Int = 0 }

// What each party has of some amounts: the operators, and then the reserve.
type Parts = [Int; 4]

const the_reserve = 3

data Books {
  collected: [Int; 3] = [0; 3],
  earned: Parts = [0; 4],
  discounts: Parts = [0; 4],
  savings: List<(Class?, Int)> = [],  // What was taken off each boarding that paid less.
  counts: Counts = Counts {},
  doubtful: Int? = none,  // The price of the passes that may lack taps.
}

// A rider's taps on one route and in one direction fall into runs, which a gap of more than the
// window ends.
fn Day.runs(self, rider: Rider) -> List<List<Event>> {
  own = @events().filter(event => event.rider == rider)
  var runs = List<List<Event>>()
  for _, alike in own.group_by(event => (Int(event.way), event.is_entry)) {
    in_order = alike.sorted_by(event => (event.second, event.stop))
    for at, event in in_order {
      if at == 0 or event.second > in_order[at - 1].second + @window.seconds { runs.push([]) }
      runs[runs.size - 1].push(event)
    }
  }

  runs
}

fn Day.counted_taps(self, rider: Rider) -> List<Event> {
  @runs(rider).map(run => run[0]).sorted_by(tap => (tap.second, tap.is_entry, Int(tap.way)))
}

fn Day.legs(self, counted: [Event]) -> List<Leg> {
  taps = counted.filter(tap => tap.is_entry or tap.way.typical is none)
  var found = List<Leg>()
  var on_board: Event? = none
  for tap in taps {
    if tap.is_entry {
      found.push(Leg { second: tap.second, way: tap.way, from: tap.stop, meters: tap.way.typical })
      on_board = tap
      continue
    }

    boarding = on_board.take() else continue
    waited = tap.second - boarding.second
    if tap.way != boarding.way or waited > @max_ride * quarter_seconds { continue }
    edit leg = found[found.size - 1]
    leg.meters = tap.way.meters(boarding.stop, tap.stop)
    leg.exits += 1

    // After a false start, the rider may still be on board.
    if tap.stop == boarding.stop and waited <= @window.seconds { on_board = boarding }
  }

  found
}

fn Day.chains(self, all_legs: [Leg]) -> List<List<Leg>> {
  first = all_legs.first() else return []
  var size = 1
  while size < min(@max_transfers + 1, all_legs.size)
      and all_legs[size].second <= first.second + @transfer_time * quarter_seconds
      and not all_legs[..size].any(leg => leg.way == all_legs[size].way) {
    size += 1
  }

  var found: List<List<Leg>> = [copy all_legs[..size]]
  found + @chains(all_legs[size..])
}

// Rounds the exact parts `numerators / denominator` down, and hands out the rest a centavo at a
// time.
fn rounded(total: Int, numerators: [Int], denominator: Int) -> List<Int> {
  var parts = numerators.map(numerator => numerator / denominator)
  while parts.sum() < total {
    var neediest = 0
    for at in 0..parts.size {
      if numerators[at] - parts[at] * denominator
          > numerators[neediest] - parts[neediest] * denominator {
        neediest = at
      }
    }

    parts[neediest] += 1
  }

  parts
}

fn Books.share(edit self, amount: Int, paid_for: [List<Leg>], percent: Int) {
  @counts.journeys += paid_for.size
  @counts.incomplete_journeys += paid_for.count(chain => chain.any(leg => leg.meters is none))
  add_parts(edit @earned, amount, paid_for, percent)
}

// Pays what's owed in full, or else all that's available in one proportion.
fn rationed(owed: [Int], available: Int) -> List<Int> {
  if owed.sum() <= available { return copy owed }
  rounded(available, owed.map(amount => amount * available), owed.sum())
}

fn add_parts(edit totals: Parts, amount: Int, paid_for: [List<Leg>], percent: Int) {
  all_rides = paid_for.sum(chain => chain.size)
  known = paid_for.flat_map(chain => chain).filter(leg => leg.meters is not none)
  if known.is_empty() {
    totals[the_reserve] += amount
    return
  }

  // Where nobody went anywhere, counting each ride as a meter leaves only the boardings.
  is_still = known.all(leg => leg.meters == 0)
  lengths = known.map(leg => if is_still { 1 } else { leg.meters else panic("it's known") })
  var operators = List<Int>(), numerators = List<Int>()
  for at, leg in known {
    operators.push_unique(leg.way.operator)
    numerators.grow_to(operators.size, 0)
    by_boarding = amount * percent * lengths.sum()
    by_distance = amount * (100 - percent) * known.size * lengths[at]
    numerators[operators.find(leg.way.operator) else panic("it was added")] += by_boarding
      + by_distance
  }

  denominator = 100 * all_rides * lengths.sum()
  numerators.push(amount * denominator - numerators.sum())
  parts = rounded(amount, numerators, denominator)
  for at, operator in operators { totals[operator] += parts[at] }
  totals[the_reserve] += parts[operators.size]
}

fn Day.settles(self, second: Int) -> Bool {
  if @period is some(span) { span.has(second) } else { true }
}

fn Day.books(self) -> Books {
  var books = Books {}
  books.counts.taps = @events().size
  enrollments = @accepted_enrollments()
  for rider in Rider.all {
    taps = @counted_taps(rider)
    var unpaid = @legs(taps)
    books.counts.repeated_taps += @runs(rider).sum(run => run.size - 1)

    exits = taps.count(tap => tap.way.typical is none and not tap.is_entry)
    books.counts.stray_exits += exits - unpaid.sum(leg => leg.exits)

    for sale in @sales
        .filter(held => held.rider == rider)
        .sorted_by(held => (held.valid.until(), held.from())) {
      covered = unpaid.filter(leg => sale.from() <= leg.second < sale.valid.until())
      unpaid.retain(leg => not covered.has(leg))
      if not @settles(sale.valid.until() - 1) {
        books.counts.other_passes += 1
        continue
      }

      if @period is not none and @events().all(tap => tap.second > sale.from() + day_seconds) {
        books.doubtful = (books.doubtful else 0) + sale.price
      }

      books.counts.passes += 1
      if covered.is_empty() { books.counts.unused_passes += 1 }
      books.collected[sale.seller] += sale.price
      books.share(sale.price, @chains(covered), @boarding_percent)
    }

    // The first boarding after a pass ends pays the full fare.
    stretches = unpaid.group_by(leg => {
      @sales.count(sale => sale.rider == rider and sale.valid.until() <= leg.second)
    })

    for chain in stretches.values().flat_map(stretch => @chains(stretch)) {
      if not @settles(chain[0].second) {
        books.counts.other_journeys += 1
        continue
      }

      var paid = 0, ordinary = 0
      for at, leg in chain {
        class = class_of(rider, leg.second, enrollments)
        price = leg.way.price(class, is_first: at == 0)
        full_price = leg.way.price(none, is_first: at == 0)
        if price < full_price { books.savings.push((class, full_price - price)) }
        books.collected[leg.way.operator] += price
        paid += price
        ordinary += full_price
      }

      books.share(paid, [chain], @boarding_percent)
      add_parts(edit books.discounts, ordinary - paid, [chain], @boarding_percent)
    }
  }

  books
}

fn count_lines(counts: Counts) -> List<Text> {
  var lines: List<Text> = [
    "Taps {counts.taps}",
    "repeated {counts.repeated_taps}",
    "exits with no boarding {counts.stray_exits}",
    "Journeys {counts.journeys}",
    "incomplete {counts.incomplete_journeys}",
    "Passes {counts.passes}",
    "never used {counts.unused_passes}",
  ]
  if counts.other_journeys + counts.other_passes > 0 {
    lines.push("Journeys left to other periods {counts.other_journeys}")
    lines.push("Passes left to other periods {counts.other_passes}")
  }

  lines
}

fn Books.warning_lines(self) -> List<Text> {
  worth = @doubtful else return []
  ["Warning: taps may be missing for passes worth {worth / 100}.{(worth % 100).zero_pad(2)}.", ""]
}

fn Books.class_lines(self) -> List<ClassLine> {
  lines = Class.all.map(class => {
    saved = @savings.filter(saving => saving.0 == class).map(saving => saving.1)
    ClassLine { name: class.name, boardings: saved.size, discounts: Pesos.units(saved.sum()) }
  })

  lines.filter(line => line.discounts > 0)
}

// The comparison

// The report's lines above the operators' table, without their padding or commas.
fn printed_opening(settlement: Settlement) -> List<Text> {
  printed = report.text(settlement).replace(",", "")
  printed.cut_text("\n\nOperator ").0.lines().map(line => line.words().list().join(" "))
}

fn expect_to_match_the_model(day: Day) {
  books = day.books()
  subsidies = rationed(books.discounts, day.subsidy_limit)
  earned = List.filled_by(4, party => books.earned[party] + subsidies[party])
  lacking = List.filled_by(3, at => max(day.minimums[at] - earned[at], 0))
  available = day.reserve + earned[the_reserve]
  top_ups = rationed(lacking, available)

  settlement = day.settlement(day.taps(), day.period.map(span => span.period()))
  statement = settlement.statement
  expect statement.collected.units == books.collected.sum() + subsidies.sum()
  expect statement.lines.map(line => line.collected.units) == books.collected[..]
  expect statement.lines.map(line => line.earned.units) == earned[..3]
  expect statement.lines.map(line => line.discounts.units) == books.discounts[..3]
  expect statement.reserve.discounts.units == books.discounts[the_reserve]
  expect statement.discounts.units == books.discounts.sum()
  expect statement.lines.map(line => line.subsidy.units) == subsidies[..3]
  expect statement.reserve.subsidy.units == subsidies[the_reserve]
  expect statement.subsidy.units == subsidies.sum()
  expect statement.lines.map(line => line.top_up.units) == top_ups
  expect statement.reserve.closing.units == available - top_ups.sum()
  expect settlement.counts == books.counts
  expect settlement.classes == books.class_lines()
  expect settlement.doubtful_passes.map(worth => worth.units) == books.doubtful
  expect printed_opening(settlement) == books.warning_lines() + count_lines(books.counts)

  // This follows the cash of the operators, the reserve and the city through the payments.
  advances = day.advances()
  var cash = List.filled_by(3, at => books.collected[at] + advances[at])
  cash += [day.reserve - advances.sum(), subsidies.sum()]
  for payment in statement.payments {
    cash[payment.from] -= payment.amount.units
    cash[payment.to] += payment.amount.units
  }

  shares = List.filled_by(3, at => earned[at] + top_ups[at])
  expect cash == shares + [available - top_ups.sum(), 0]
  expect statement.lines.map(line => line.advance.units) == advances
}

test "a settlement matches the model to the centavo" (day: Day) { expect_to_match_the_model(day) }

// A generated Day is often nearly empty. These are full enough for the rules to meet each other.
fn busy_day(seed: Int) -> Day {
  var rng = random.new(u64(seed))
  trips = List.filled_by(rng.between(4, 16), _ => Trip {
    rider: Rider.all[rng.below(Rider.all.size)],
    start: rng.below(17),
    way: Way.all[rng.below(Way.all.size)],
    from: rng.below(3),
    early_exit: if rng.chance(0.6) {
      (Gap.all[rng.below(Gap.all.size)], rng.below(3))
    } else {
      none
    },
    exit: if rng.chance(0.8) { (rng.between(1, 2), rng.below(3)) } else { none },
  })

  bursts = List.filled_by(rng.below(4), _ => Burst {
    which: u8(rng.below(256)),
    again: List.filled_by(rng.between(1, 4), _ => (Gap.all[rng.below(Gap.all.size)], rng.below(3))),
  })

  sales = List.filled_by(rng.below(4), _ => Sale {
    rider: Rider.all[rng.below(Rider.all.size)],
    seller: rng.below(3),
    price: u16(rng.below(5000)),
    valid: Span { start: rng.below(17), more: rng.below(8) },
    is_early: false,
  })

  Day {
    trips,
    bursts,
    sales,
    boarding_percent: rng.below(101),
    minimums: [u16(rng.below(4000)), u16(rng.below(4000)), u16(rng.below(4000))],
    reserve: u16(rng.below(2000)),
    transfer_time: rng.below(17),
    max_transfers: rng.below(5),
    max_ride: rng.below(5),
    window: Window.all[rng.below(Window.all.size)],
    period: if rng.chance(0.5) { Span { start: rng.below(9), more: rng.below(17) } } else { none },
    enrollments: List.filled_by(rng.below(6), _ => Enrollment {
      rider: Rider.all[rng.below(Rider.all.size)],
      class: Class.all[rng.below(Class.all.size)],
      valid: Span { start: rng.below(17), more: rng.below(12) },
    }),
    subsidy_limit: u32(rng.below(800)),
    advanced: if rng.chance(0.5) {
      [rng.below(101), rng.below(101), rng.below(101)]
    } else {
      [0; 3]
    },
  }
}

const busy_days = 500

test "busy days match the model" { expect_to_match_the_model(busy_day(each(0..busy_days))) }

// The passes begin on both sides of 24 hours before the first tap, and exactly then.
test "days with a late first tap and early passes match the model" {
  var warned = 0, spared = 0
  for seed in 0..busy_days {
    var day = busy_day(seed)
    day.trips.retain(trip => trip.start >= 6)
    for edit sale in day.sales { sale.is_early = true }
    expect_to_match_the_model(day)

    books = day.books()
    if day.period is none or books.counts.passes == 0 { continue }
    if books.doubtful is none { spared += 1 } else { warned += 1 }
  }

  expect warned >= 30 and spared >= 30
}

test "the busy days have chains of repeats, and repeats with another tap in between" {
  var chains = 0, interrupted = 0
  for seed in 0..busy_days {
    day = busy_day(seed)
    counted = day.counted_taps(:ana)
    for run in day.runs(:ana) {
      (first, last) = (run[0].second, run[run.size - 1].second)
      if last - first > day.window.seconds { chains += 1 }
      if counted.any(tap => first < tap.second < last) { interrupted += 1 }
    }
  }

  expect chains >= 50 and interrupted >= 50
}

test "the busy days have false starts that a later exit follows" {
  var resumed = 0
  for seed in 0..busy_days {
    day = busy_day(seed)
    for rider in Rider.all {
      resumed += day.legs(day.counted_taps(rider)).count(leg => leg.exits == 2)
    }
  }

  expect resumed >= 50
}

test "the busy days have discounts that the limit covers, and others that it doesn't" {
  var covered = 0, uncovered = 0
  for seed in 0..busy_days {
    day = busy_day(seed)
    discounts = day.books().discounts.sum()
    if 0 < discounts <= day.subsidy_limit { covered += 1 }
    if discounts > day.subsidy_limit { uncovered += 1 }
  }

  expect covered >= 50 and uncovered >= 50
}

test "the busy days have advances within a top-up, above one, and above a whole shortfall" {
  var within = 0, above_top_up = 0, above_shortfall = 0
  for seed in 0..busy_days {
    day = busy_day(seed)
    for line in day.settle(day.taps(), day.period.map(span => span.period())).lines {
      if 0 < line.advance <= line.top_up { within += 1 }
      if line.top_up < line.advance <= line.shortfall() { above_top_up += 1 }
      if line.advance > line.shortfall() { above_shortfall += 1 }
    }
  }

  expect within >= 50 and above_top_up >= 50 and above_shortfall >= 50
}

// Trips are a quarter of an hour apart, so a repeat this soon can't join one to the next.
type Delay = Int where 0 <= it <= 60

fn Day.on_the_quarters(self) -> Day {
  trips = @trips.map(trip => Trip { ..trip, early_exit: none })
  Day { ..self, trips, bursts: [], window: :usual }
}

test "repeating any taps, in any order, changes nothing" (drawn: Day, repeated: List<(u8, Delay)>) {
  day = drawn.on_the_quarters()
  taps = day.taps()
  if taps.is_empty() { return }
  var with_repeats = copy taps
  for (which, delay) in repeated {
    tap = taps[Int(which) % taps.size]
    with_repeats.push(Tap { ..tap, time: tap.time + 1s * delay })
  }

  expect day.settle(with_repeats.reversed()) == day.settle(taps)
}

test "a busy day settles as it would with no repeats, and in any order" (seed: u32) {
  day = busy_day(seed)
  var shuffled = day.taps(), rng = random.new(seed)
  rng.shuffle(edit shuffled)
  counted = Rider.all.flat_map(rider => day.counted_taps(rider))
  expect day.settle(shuffled) == day.settle(counted.map(event => event.tap()))
}

test "exits where riders needn't tap out move no money" (seed: u32) {
  day = busy_day(seed)
  needed = day.events().filter(event => event.is_entry or event.way.typical is none)
  var taps = needed.map(event => event.tap()), rng = random.new(seed)
  without = day.settle(taps)
  expect day.settle(day.taps()) == without

  // One falls at or near each other tap, sometimes on a card that has nothing else.
  for event in needed {
    way = if rng.chance(0.5) { Way.bus } else { :feeder }
    exit = Event { ..event, second: event.second + rng.between(-2, 2), is_entry: false, way }.tap()
    taps.push(if rng.chance(0.1) { Tap { ..exit, card: "carla" } } else { exit })
  }

  expect day.settle(taps) == without
}

test "a false start before any ride that has its exit moves no money" (seed: u32) {
  day = busy_day(seed).on_the_quarters()
  var taps = day.taps(), rng = random.new(seed)
  for rider in Rider.all {
    for leg in day.legs(day.counted_taps(rider)).filter(leg => leg.exits == 1) {
      boarding = Event { rider, second: leg.second, is_entry: true, way: leg.way, stop: leg.from }
      delay = rng.between(1, 60)
      taps.push(Event { ..boarding, second: leg.second + delay, is_entry: false }.tap())
      again = Event { ..boarding, second: leg.second + rng.between(delay, 60) }
      if rng.chance(0.5) { taps.push(again.tap()) }
    }
  }

  expect day.settle(taps) == day.settle(day.taps())
}

test "classes change no journey, and a full subsidy leaves the fares collected alone" (seed: u32) {
  day = Day { ..busy_day(seed), subsidy_limit: u32.max_value() }
  reduced_day = day.settlement(day.taps(), none)
  ordinary_day = Day { ..day, enrollments: [] }.settlement(day.taps(), none)
  expect reduced_day.counts == ordinary_day.counts
  expect reduced_day.statement.collected == ordinary_day.statement.collected
}

// Each settlement has a limit of its own, so subsidies add up only if it's never reached, or is 0.
test "two periods add up to the whole" (drawn: Day, cut: Quarter) {
  day = Day { ..drawn, subsidy_limit: each(0, u32.max_value()) }
  last = day.events().map(event => event.second).max() else 0
  end = Moment.from_seconds(last.round_up(quarter_seconds) + day_seconds)
  whole = day.settle(day.taps())
  first = day.settle(day.taps(), Period { from: minute(-15), until: minute(cut * 15) })
  second = day.settle(day.taps(), Period { from: minute(cut * 15), until: end })
  expect first.reserve.added + second.reserve.added == whole.reserve.added
  expect first.reserve.discounts + second.reserve.discounts == whole.reserve.discounts
  for at, line in whole.lines {
    expect first.lines[at].collected + second.lines[at].collected == line.collected
    expect first.lines[at].earned + second.lines[at].earned == line.earned
    expect first.lines[at].discounts + second.lines[at].discounts == line.discounts
  }
}
