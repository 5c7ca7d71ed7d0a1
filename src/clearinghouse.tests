import ./agreement { Operator, Period }
import ./city { house_with, largest_amount, minute, pass, settled, tap_in, tap_out, terms }
import ./money { Amount, Pesos }

fn Settlement.collected(self) -> List<Amount> { @statement.lines.map(line => line.collected) }
fn Settlement.earned(self) -> List<Amount> { @statement.lines.map(line => line.earned) }

// That's 2 km by bus and 8 km by metro.
fn commute() -> List<Tap> {
  [tap_in(0, "bus"), tap_in(20, "metro", "A"), tap_out(40, "metro", "C")]
}

test "a discounted transfer is divided by boardings and distance" {
  settlement = settled(commute())
  expect settlement.collected() == [8.00, 2.00, 0]
  expect settlement.earned() == [3.20, 6.80, 0]
  expect settlement.counts == Counts { taps: 3, journeys: 1 }
}

test "a repeated tap earns nothing more" {
  settlement = settled(commute() + commute() + [tap_in(1, "bus"), tap_in(21, "metro", "A")])
  expect settlement.statement == settled(commute()).statement
  expect settlement.counts == Counts { taps: 8, repeated_taps: 5, journeys: 1 }
}

test "a chain of repeats earns nothing more, even with other taps in between" {
  chain = List.filled_by(45, at => tap_in(at + 1, "bus"))
  settlement = settled(chain + commute())
  expect settlement.statement == settled(commute()).statement
  expect settlement.counts == Counts { taps: 48, repeated_taps: 45, journeys: 1 }
}

test "a repeat that joins two boardings into one chain leaves one fare" {
  apart = [tap_in(0, "bus"), tap_in(2, "bus")]
  expect settled(apart).earned() == [16.00, 0, 0]
  expect settled(apart + [tap_in(1, "bus")]).earned() == [8.00, 0, 0]
}

test "two cards at one reader are two fares" {
  expect settled([tap_in(0, "bus"), tap_in(0, "bus", card: "beto")]).earned() == [16.00, 0, 0]
}

test "the reserve takes a fare's part for a ride that lacks its exit" {
  settlement = settled([tap_in(0, "bus"), tap_in(20, "metro", "A")])
  expect settlement.earned() == [5.00, 0, 0]
  expect settlement.statement.reserve.closing == 5.00
  expect settlement.counts == Counts { taps: 2, journeys: 1, incomplete_journeys: 1 }
}

test "a tie goes to the operator of the first ride that earns, and to the reserve last" {
  // The cable car was boarded first, but that ride earns nothing.
  taps = [
    tap_in(0, "cable", "A"),
    tap_in(10, "bus"),
    tap_in(500, "cable", "A"),
    tap_out(510, "cable", "B"),
  ]
  (price, earned) = each((1, [1, 0, 0]), (2, [1, 0, 1]))
  sales = [pass("p", Pesos.units(price), 0, 1000)]
  settlement = settled(taps, sales, agreement: Agreement { ..terms, boarding_percent: 100 })
  expect settlement.earned().map(amount => amount.units) == earned[..]
}

test "an exit with no boarding is counted, and not charged" {
  settlement = settled([tap_out(0, "metro", "A"), tap_out(5, "bus", "")])
  expect settlement.statement.collected == 0
  expect settlement.counts == Counts { taps: 2, stray_exits: 1 }
}

test "a tap at an unknown place is refused, and changes nothing" {
  var house = house_with([])
  expect house.add_tap(tap_in(0, "tram")) fails Problem.unknown_route("tram")
  expect house.add_tap(tap_in(0, "metro", "Z")) fails Problem.unknown_stop("metro", "Z")
  expect house == house_with([])
}

test "a pass is spread over the rides that were taken on it" {
  // The buses have 2 of the 3 boardings, and 4 of the 12 km.
  settlement = settled(commute() + [tap_in(500, "bus")], [pass("p", 300.00, 0, 1000)])
  expect settlement.collected() == [0, 0, 300.00]
  expect settlement.earned() == [140.00, 160.00, 0]
  expect settlement.counts == Counts { taps: 4, journeys: 2, passes: 1 }
}

test "the reserve takes a pass's part for a ride that lacks its exit" {
  settlement = settled(commute() + [tap_in(500, "cable", "A")], [pass("p", 30.00, 0, 1000)])
  expect settlement.earned() == [6.40, 13.60, 0]
  expect settlement.statement.reserve.added == 10.00
}

test "a pass that's never used goes to the reserve" {
  settlement = settled([], [pass("p", 30.00, 0, 1000)])
  expect settlement.statement.reserve.added == 30.00
  expect settlement.counts == Counts { passes: 1, unused_passes: 1 }
}

test "a boarding as the pass ends pays a full fare" {
  settlement = settled(commute(), [pass("p", 30.00, 0, 20)])
  expect settlement.collected() == [0, 5.00, 30.00]
  expect settlement.earned() == [30.00, 5.00, 0]
}

test "the first boarding after a pass pays a full fare, even soon after one that was paid for" {
  sales = [pass("p", 30.00, 10, 30)]
  paid_for = [tap_in(0, "bus"), tap_in(each(30, 50), "metro", "A")]
  expect settled(paid_for + [tap_in(20, "feeder")], sales).collected() == [8.00, 5.00, 30.00]
  expect settled(paid_for, sales).collected() == [8.00, 5.00, 30.00]
}

test "a journey that begins as a pass ends has its transfers" {
  expect settled(commute(), [pass("p", 30.00, -10, 0)]).collected() == [8.00, 2.00, 30.00]
}

test "where passes overlap, a ride counts only for the one that ends first" {
  sales = [pass("long", 100.00, 0, 1000), pass("short", 30.00, 0, 10)]
  expect settled(commute(), sales).earned() == [30.00, 100.00, 0]
  expect settled(commute(), sales.reversed()).earned() == [30.00, 100.00, 0]
}

test "a sale that's reported twice counts once, and a reused id or unknown seller is refused" {
  sale = pass("p", 30.00, 0, 1000)
  expect settled([], [sale, sale]) == settled([], [sale])
  expect settled([], [sale, Pass { ..sale, price: 31.00 }]) fails Problem.two_passes("p")
  expect settled([], [Pass { ..sale, seller: "Shop" }]) fails Problem.unknown_operator("Shop")
}

fn between(from: Int, until: Int) -> Agreement {
  Agreement { ..terms, period: Period { from: minute(from), until: minute(until) } }
}

test "a journey is settled whole, in the period in which it begins" {
  expect settled(commute(), agreement: between(0, 15)).earned() == [3.20, 6.80, 0]
  for (from, until) in [(-15, 0), (15, 105)] {
    settlement = settled(commute(), agreement: between(from, until))
    expect settlement.statement.collected == 0
    expect settlement.counts == Counts { taps: 3, other_journeys: 1 }
  }
}

test "a pass is settled whole when it ends, and its rides are never charged as fares" {
  sales = [pass("p", 30.00, 0, 1200)]
  expect settled(commute(), sales, agreement: between(600, 1200)).earned() == [9.60, 20.40, 0]
  for (from, until) in [(0, 600), (1200, 1800)] {
    settlement = settled(commute(), sales, agreement: between(from, until))
    expect settlement.statement.collected == 0
    expect settlement.counts == Counts { taps: 3, other_passes: 1 }
  }
}

fn Tap.later(self, delay: Duration) -> Tap { Tap { ..self, time: @time + delay } }

// From nothing to the most that an agreement can say, on both sides of the usual figures.
const limits: List<u32> = [0, 1, 45, 61, 91, 121, 1440, 100_000, u32.max_value()]

test "a tap is a repeat for exactly the agreed time" {
  limit = each(limits)
  agreement = Agreement { ..terms, repeat_seconds: limit }
  first = tap_in(0, "bus")
  again = first.later(1s * limit)
  expect settled([first, again], agreement: agreement).earned() == [8.00, 0, 0]
  expect settled([first, again.later(1us)], agreement: agreement).earned() == [16.00, 0, 0]
}

test "a rider may transfer for exactly the agreed time" {
  limit = each(limits)
  agreement = Agreement { ..terms, transfer_minutes: limit }
  first = tap_in(0, "bus")
  second = tap_in(limit, "feeder")
  expect settled([first, second], agreement: agreement).collected() == [8.00, 0, 0]
  expect settled([first, second.later(1us)], agreement: agreement).collected() == [12.01, 0, 0]
}

test "a ride may last for exactly the agreed time" {
  limit = each(limits)
  agreement = Agreement { ..terms, max_ride_minutes: limit }
  entry = tap_in(0, "metro", "A")
  exit = tap_out(limit, "metro", "B")

  // An exit in the same instant comes before the boarding, so a limit of 0 allows no ride.
  earned: Amount = if limit == 0 { 0 } else { 5.00 }
  expect settled([entry, exit], agreement: agreement).earned() == [0, earned, 0]
  expect settled([entry, exit.later(1us)], agreement: agreement).counts
    == Counts { taps: 2, stray_exits: 1, journeys: 1, incomplete_journeys: 1 }
}

test "stepping out is a false start for exactly the agreed time" {
  limit = each(limits[1..])
  agreement = Agreement { ..terms, repeat_seconds: limit, max_ride_minutes: u32.max_value() }
  entry = tap_in(0, "metro", "A")
  stepped_out = tap_out(0, "metro", "A").later(1s * limit)
  exit = tap_out(1, "metro", "C").later(2s * limit)
  expect settled([entry, stepped_out, exit], agreement: agreement).counts.stray_exits == 0
  expect settled([entry, stepped_out.later(1us), exit], agreement: agreement).counts.stray_exits
    == 1
}

test "an exit that repeats a false start's doesn't end the ride" {
  taps = [
    tap_in(0, "bus"),
    tap_in(20, "metro", "A"),
    tap_out(21, "metro", "A"),
    tap_out(22, "metro", "C"),
  ]
  settlement = settled(taps)
  expect settlement.earned() == [8.00, 2.00, 0]
  expect settlement.counts == Counts { taps: 4, repeated_taps: 1, journeys: 1 }
}

test "a journey has as many transfers as were agreed" {
  (max_transfers, centavos) = each((0, 2401), (1, 1700), (2, 1751), (3, 1350), (1 << 56, 1350))
  taps = [tap_in(0, "bus"), tap_in(5, "metro", "A"), tap_in(10, "cable", "A"), tap_in(15, "feeder")]
  settlement = settled(taps, agreement: Agreement { ..terms, max_transfers })
  expect settlement.statement.collected.units == centavos
}

test "an agreement that has an operator named as the reserve is refused" {
  operators = terms.operators + [Operator { name: "(reserve)" }]
  expect house_with([], agreement: Agreement { ..terms, operators }) fails Problem.name_taken(
    "(reserve)"
  )
}

test "only exactly the reserve's name is taken" {
  operators = terms.operators + [Operator { name: each("reserve", "(Reserve)", "(reserve) 2") }]
  expect settled([], agreement: Agreement { ..terms, operators }).statement.lines.size == 4
}

fn in_class(class: Name, from: Int, until: Int, card: Id = "ana") -> CardClass {
  CardClass { card, class, valid_from: minute(from), valid_until: minute(until) }
}

test "a card can't be in two classes at one instant, and a refusal changes nothing" {
  var house = house_with([])
  house.add_card_class(in_class("student", 10, 20))
  before = copy house
  (from, until) = each((0, 11), (19, 30), (12, 13), (10, 20), (0, 30))
  expect house.add_card_class(in_class("senior", from, until)) fails Problem.two_classes(
    "ana",
    "student",
    "senior",
  )
  expect house.add_card_class(in_class("studnet", 0, 5, "carla")) fails Problem.unknown_class(
    "studnet"
  )
  expect house == before
}

test "rows of one class may overlap, and rows of two may touch or be on other cards" {
  var house = house_with([])
  house.add_card_class(in_class("student", 10, 20))
  house.add_card_class(in_class("student", 15, 25))
  house.add_card_class(in_class("senior", 0, 10))
  house.add_card_class(in_class("senior", 25, 30))
  house.add_card_class(in_class("senior", 10, 20, "beto"))
  expect house.cards.values().map(card => card.classes.size) == [4, 1]
}

test "each boarding is priced by the card's class at that instant" {
  expect settled(commute(), rows: [in_class("student", 0, 21)]).collected() == [4.01, 1.00, 0]
  expect settled(commute(), rows: [in_class("student", 0, 20)]).collected() == [4.01, 2.00, 0]
  expect settled(commute(), rows: [in_class("student", 20, 21)]).collected() == [8.00, 1.00, 0]
  expect settled(commute(), rows: [in_class("student", 0, 21, "beto")]).collected()
    == [8.00, 2.00, 0]

  both = settled(commute(), rows: [in_class("senior", 20, 30), in_class("student", 0, 20)])
  expect both.collected() == [4.01, 0, 0]
  expect both.counts.journeys == 1
}

test "a class pays the ordinary fare where it has none of its own" {
  expect settled([tap_in(0, "feeder")], rows: [in_class("student", 0, 9)]).collected()
    == [4.01, 0, 0]
}

test "a repeat after a class begins doesn't reduce the fare" {
  taps = [tap_in(0, "bus"), tap_in(1, "bus")]
  expect settled(taps, rows: [in_class("senior", 1, 9)]).collected() == [8.00, 0, 0]
}

// The operators' discounts, and then the reserve's.
fn Settlement.discounts(self) -> List<Amount> {
  @statement.lines.map(line => line.discounts) + [@statement.reserve.discounts]
}

test "a discount is divided as a fare is, and rounded by itself" {
  // 5.01 is paid and 4.99 is taken off, of which the bus has 32%.
  settlement = settled(commute(), rows: [in_class("student", 0, 99)])
  expect settlement.earned() == [1.60, 3.41, 0]
  expect settlement.discounts() == [1.60, 3.39, 0, 0]
  expect settlement.statement.discounts == 4.99
}

test "the reserve has a discount's part for a ride that lacks its exit" {
  settlement = settled(commute()[..2], rows: [in_class("student", 0, 99)])
  expect settlement.discounts() == [2.50, 0, 0, 2.49]
}

test "a ride on a pass has no discount" {
  sales = [pass("p", 30.00, 0, 99)]
  expect settled(commute(), sales, rows: [in_class("student", 0, 99)]) == settled(commute(), sales)
}

test "discounts that can't be added up are refused" {
  free = Fare { route: "bus", fare: 0, transfer_fare: 0, class: "senior" }
  fares = [free, Fare { ..free, fare: largest_amount, class: "" }]
  var house = Clearinghouse.new(terms, city.routes()[..1], fares)
  house.add_card_class(in_class("senior", 0, 99))
  house.add_tap(tap_in(0, "bus"))
  expect house.settle().statement.discounts == largest_amount
  house.add_tap(tap_in(9, "bus"))
  expect house.settle() fails TooLarge {}
}

fn with_advances(opening_reserve: Amount, advances: [Amount]) -> Clearinghouse {
  var agreement = Agreement { ..terms, opening_reserve }
  for at, advance in advances { agreement.operators[at].advance = advance }
  house_with([], agreement: agreement)
}

test "the advances may add up to the opening reserve, and no more" {
  lines = with_advances(10.00, [0, 4.00, 6.00]).settle().statement.lines
  expect lines.map(line => line.advance) == [0, 4.00, 6.00]
  expect with_advances(10.00, [0, 4.01, 6.00]) fails Problem.advances_above_reserve
}

test "advances that add up to more than an amount can hold are refused alike" {
  expect with_advances(largest_amount, [
    largest_amount,
    largest_amount,
    largest_amount,
  ]) fails Problem.advances_above_reserve
}
