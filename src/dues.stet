// What each party is due from one fare, pass or discount, in exact centavos. Only claims use this
// module, so keep it apart from the code that it judges.

import ./classes { CardClass }
import ./journeys { Journey, Ride }
import ./ledger { Posting }
import ./money { is_within_a_centavo }
import ./network { Fare, Service }

pub spec fn total(postings: [Posting]) -> Int { postings.sum(posting => posting.amount.units) }

pub spec fn posted_to(postings: [Posting], operator: Int) -> Int {
  postings.sum(posting => if posting.operator == operator { posting.amount.units } else { 0 })
}

// The route's fare for the card's class at the instant of boarding, if there's such a fare. A
// Clearinghouse claims that the rows that cover one instant all have the same class.
spec fn reduced_fare(service: Service, boarded: Moment, rows: [CardClass]) -> Fare? {
  row = try rows.first_where(row => row.valid_from <= boarded and boarded < row.valid_until)
  service.reduced.first_where(fare => fare.class == row.class)
}

// What the reader takes for a boarding. A Clearinghouse claims that each tap's route has a service.
spec fn fare_for(ride: Ride, is_transfer: Bool, services: [Service], rows: [CardClass]) -> Posting {
  service = services.get(ride.route) else return Posting { operator: 0, amount: 0 }
  if reduced_fare(service, ride.at, rows) is some(reduced) {
    amount = if is_transfer { reduced.transfer_fare } else { reduced.fare }
    return Posting { operator: service.operator, amount }
  }

  Posting {
    operator: service.operator,
    amount: if is_transfer { service.transfer_fare } else { service.fare },
  }
}

pub spec fn fares_for(journey: Journey, services: [Service], rows: [CardClass]) -> [Posting] {
  [fare_for(journey.rides[0], false, services, rows)]
    + journey.rides[1..].map(ride => fare_for(ride, true, services, rows))
}

// How much less each reader took than it would have from a card with no class.
pub spec fn discounts_for(journey: Journey, services: [Service], rows: [CardClass]) -> [Posting] {
  [discount_for(journey.rides[0], false, services, rows)]
    + journey.rides[1..].map(ride => discount_for(ride, true, services, rows))
}

spec fn discount_for(
  ride: Ride,
  is_transfer: Bool,
  services: [Service],
  rows: [CardClass],
) -> Posting {
  ordinary = fare_for(ride, is_transfer, services, [])
  paid = fare_for(ride, is_transfer, services, rows)
  Posting { operator: paid.operator, amount: ordinary.amount - paid.amount }
}

// A class never costs a rider more, and the city is never asked for more than the rider was spared.
pub proof fn a_discount_makes_up_the_ordinary_price(
  journey: Journey,
  services: [Service],
  rows: [CardClass],
) {
  spec paid = total(fares_for(journey, services, rows))
  spec ordinary = total(fares_for(journey, services, []))

  claim paid <= ordinary
  claim paid + total(discounts_for(journey, services, rows)) == ordinary
}

// What one operator carried in complete rides, or what they all did.
pub spec data Load { boardings: Int, meters: Int }

pub spec fn Load.plus(self, other: Load) -> Load {
  Load { boardings: @boardings + other.boardings, meters: @meters + other.meters }
}

// A ride is complete unless it lacks its own exit, whatever the journey's other rides lack.
pub spec fn complete(rides: [Ride]) -> [Ride] { rides.filter(ride => ride.meters is not none) }

pub spec fn complete_rides(journeys: [Journey]) -> [Ride] {
  journeys.flat_map(journey => complete(journey.rides))
}

pub spec fn count_incomplete_rides(journeys: [Journey]) -> Int {
  journeys.sum(journey => journey.rides.count(ride => ride.meters is none))
}

pub spec fn load(rides: [Ride]) -> Load {
  Load { boardings: rides.size, meters: rides.sum(ride => ride.meters else 0) }
}

pub spec fn load_of(operator: Int, rides: [Ride], services: [Service]) -> Load {
  load(
    rides.filter(ride => services.get(ride.route) is some(service) and service.operator == operator)
  )
}

// Whether `share` is within a centavo of what's due for carrying `own` out of `all`.
pub spec fn is_due(
  share: Int,
  amount: Int,
  own: Load,
  all: Load,
  incomplete_rides: Int,
  percent: Int,
) -> Bool {
  rides = all.boardings + incomplete_rides
  if own.boardings == 0 { return share == 0 }
  if all.meters == 0 {
    return is_within_a_centavo(share, amount, own.boardings, rides)
  }

  weight = percent * own.boardings * all.meters + (100 - percent) * own.meters * all.boardings
  is_within_a_centavo(share, amount, weight, 100 * rides * all.meters)
}

// The reserve is due an equal part for each ride that lacks its exit, or everything if no ride was
// complete.
pub spec fn is_due_to_reserve(share: Int, amount: Int, all: Load, incomplete_rides: Int) -> Bool {
  if all.boardings == 0 { return share == amount }
  is_within_a_centavo(share, amount, incomplete_rides, all.boardings + incomplete_rides)
}
