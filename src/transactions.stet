// The fares, passes and discounts that a settlement has to account for, and what they add up to.
// Only claims use this module, so keep it apart from the code that it judges.

import ./agreement { Agreement }
import ./bookings
import ./classes { CardClass }
import ./dues
import ./journeys { Journey, Ride }
import ./ledger { Booking, Ledger, Posting }
import ./network { Network, Service }
import ./passes { Pass }
import ./sharing { Percent }
import ./travel { max_items }

// `rows` are the classes of the card that made the journey. Nobody has paid for a discount, but
// it's divided just as the others are.
pub type Transaction =
  | fare(journey: Journey, rows: List<CardClass>)
  | discount(journey: Journey, rows: List<CardClass>)
  | pass(sale: Posting, taken: List<Journey>)

// Fares and passes go in one ledger, and discounts in another.
pub type LedgerKind = paid | discounts

// The journeys that no pass pays for.
pub spec fn paid_journeys(rides: [Ride], passes: [Pass], terms: Agreement) -> [Journey] {
  require rides.size <= max_items

  pass_ends = passes.map(pass => pass.valid_until)
  travel.journeys_in(travel.paid_by(none, rides, passes), terms, pass_ends)
}

// A fare for each journey that begins in the period.
pub spec fn fares_in_period(
  journeys: [Journey],
  rows: List<CardClass>,
  terms: Agreement,
) -> [Transaction] {
  journeys.flat_map(journey => fare_in_period(journey, rows, terms))
}

spec fn fare_in_period(journey: Journey, rows: List<CardClass>, terms: Agreement) -> [Transaction] {
  if begins_in_period(journey, terms) { [Transaction.fare(journey, rows)] } else { [] }
}

// A discount for each journey that begins in the period, and cost less than its ordinary price.
pub spec fn discounts_in_period(
  journeys: [Journey],
  rows: List<CardClass>,
  terms: Agreement,
  services: [Service],
) -> [Transaction] {
  journeys.flat_map(journey => discount_in_period(journey, rows, terms, services))
}

spec fn discount_in_period(
  journey: Journey,
  rows: List<CardClass>,
  terms: Agreement,
  services: [Service],
) -> [Transaction] {
  if not begins_in_period(journey, terms) { return [] }
  if dues.total(dues.discounts_for(journey, services, rows)) == 0 { return [] }
  [Transaction.discount(journey, rows)]
}

spec fn begins_in_period(journey: Journey, terms: Agreement) -> Bool {
  period = terms.period else return true
  period.from <= journey.rides[0].at and journey.rides[0].at < period.until
}

// Each pass that ends in the period, with the journeys that were taken on it.
pub spec fn passes_bought(
  rides: [Ride],
  passes: [Pass],
  terms: Agreement,
  network: Network,
) -> [Transaction] {
  require rides.size <= max_items

  range_list(0, passes.size).flat_map(at => pass_in_period(at, rides, passes, terms, network))
}

// A Clearinghouse claims that it has no pass from an unknown seller.
pub spec fn pass_in_period(
  at: Int,
  rides: [Ride],
  passes: [Pass],
  terms: Agreement,
  network: Network,
) -> [Transaction] {
  require rides.size <= max_items

  pass = passes.get(at) else return []
  end = pass.valid_until
  if terms.period is some(period) and (end <= period.from or end > period.until) { return [] }
  sale = Posting { operator: network.find_operator(pass.seller) else 0, amount: pass.price }
  [Transaction.pass(sale, travel.journeys_in(travel.paid_by(at, rides, passes), terms, []))]
}

pub spec fn Transaction.postings(self, services: [Service]) -> [Posting] {
  match self {
    :fare(journey, rows) => dues.fares_for(journey, services, rows)
    :discount(journey, rows) => dues.discounts_for(journey, services, rows)
    :pass(sale, _) => [sale]
  }
}

pub spec fn Transaction.journeys(self) -> [Journey] {
  match self {
    :fare(journey, _) | :discount(journey, _) => [journey]
    :pass(_, taken) => taken
  }
}

// One of a ledger's totals.
pub type Figure = total | posted_to(operator: Size) | share_of(operator: Size) | to_reserve

pub spec fn Figure.in_ledger(self, ledger: Ledger) -> Int? {
  match self {
    :total => ledger.total.units
    :posted_to(operator) => (try ledger.accounts.get(operator)).posted.units
    :share_of(operator) => (try ledger.accounts.get(operator)).share.units
    :to_reserve => ledger.to_reserve.units
  }
}

// The centavos that a transaction adds to a figure. A share is rounded by the real code, so this
// only names it, and `is_divided_fairly` is what says that it's right.
pub spec fn Transaction.adds_to(self, figure: Figure, network: Network, percent: Percent) -> Int {
  booking = @booking(network.services)
  match figure {
    :total => dues.total(@postings(network.services))
    :posted_to(operator) => dues.posted_to(@postings(network.services), operator)
    :share_of(operator) => if booking is some(made) { made.share_of(operator, percent) } else { 0 }
    :to_reserve => if booking is some(made) { made.reserve_share(percent) } else { 0 }
  }
}

// To a proof, this is none if the call doesn't return.
pub fn Transaction.booking(self, services: [Service]) -> Booking? {
  match self {
    :fare(journey, rows) => bookings.for_fare(journey, services, rows)
    :discount(journey, rows) => bookings.for_discount(journey, services, rows)
    :pass(sale, taken) => bookings.for_pass(sale, taken, services)
  }
}

// Each operator gets its due for the rides on its own routes, and the reserve for the rides that
// lack an exit.
pub spec fn Transaction.is_divided_fairly(self, network: Network, percent: Percent) -> Bool {
  opaque

  amount = dues.total(@postings(network.services))
  rides = dues.complete_rides(@journeys())
  incomplete = dues.count_incomplete_rides(@journeys())
  dues.is_due_to_reserve(
    @adds_to(:to_reserve, network, percent),
    amount,
    dues.load(rides),
    incomplete,
  )
    and every operator: Size {
      dues.is_due(
        @adds_to(:share_of(operator), network, percent),
        amount,
        dues.load_of(operator, rides, network.services),
        dues.load(rides),
        incomplete,
        percent,
      )
    }
}
