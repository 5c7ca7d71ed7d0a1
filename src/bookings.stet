// Says how much a fare, a pass or a discount is, and what each operator carried for it.

import ./classes { CardClass }
import ./dues
import ./journeys { Journey }
import ./ledger { Booking, Posting }
import ./money { Amount }
import ./network { Service }
import ./sharing { Usage }

// The first reader takes its route's full fare, and each later one its transfer fare. `rows` are
// the card's classes.
pub fn for_fare(journey: Journey, services: [Service], rows: [CardClass]) -> Booking {
  claim result.lists_operators_once()
  claim result.postings == dues.fares_for(journey, services, rows)
  claim credits_the_carriers(result, [journey], services)

  for_journey(journey, services, (service, boarded, is_transfer) => {
    price(service, boarded, rows, is_transfer)
  })
}

// A discount is divided as a fare is. Its postings are what each reader took off the ordinary
// price.
pub fn for_discount(journey: Journey, services: [Service], rows: [CardClass]) -> Booking {
  claim result.lists_operators_once()
  claim result.postings == dues.discounts_for(journey, services, rows)
  claim credits_the_carriers(result, [journey], services)

  for_journey(journey, services, (service, boarded, is_transfer) => {
    discount(service, boarded, rows, is_transfer)
  })
}

// Posts an amount for each boarding to the operator of its route.
fn for_journey(
  journey: Journey,
  services: [Service],
  amount_for: pure fn(Service, Moment, Bool) -> Amount,
) -> Booking {
  postings = List.filled_by(journey.rides.size, at => {
    ride = journey.rides[at]
    service = services[ride.route]
    Posting { operator: service.operator, amount: amount_for(service, ride.at, at > 0) }
  })

  var booking = Booking { postings, usages: [], incomplete_rides: 0 }
  add_rides(edit booking, journey, services)
  booking
}

pub fn has_discount(journey: Journey, services: [Service], rows: [CardClass]) -> Bool {
  claim result == (dues.total(dues.discounts_for(journey, services, rows)) > 0)

  for at, ride in journey.rides {
    if discount(services[ride.route], ride.at, rows, is_transfer: at > 0) > 0 { return true }
  }

  false
}

fn discount(service: Service, boarded: Moment, rows: [CardClass], is_transfer: Bool) -> Amount {
  price(service, boarded, [], is_transfer) - price(service, boarded, rows, is_transfer)
}

// A card pays the ordinary fare unless the route has one for its class at that instant.
fn price(service: Service, boarded: Moment, rows: [CardClass], is_transfer: Bool) -> Amount {
  if classes.in_force(rows, boarded) is some(row)
      and service.reduced.first_where(fare => fare.class == row.class) is some(reduced) {
    return if is_transfer { reduced.transfer_fare } else { reduced.fare }
  }

  if is_transfer { service.transfer_fare } else { service.fare }
}

// A pass is one fare for all the rides that were taken on it.
pub fn for_pass(sale: Posting, journeys: [Journey], services: [Service]) -> Booking {
  claim result.postings == [sale]
  claim result.lists_operators_once()
  claim credits_the_carriers(result, journeys, services)

  var booking = Booking { postings: [sale], usages: [], incomplete_rides: 0 }
  for at, journey in journeys {
    invariant credits_the_carriers(booking, journeys[..at], services)

    add_rides(edit booking, journey, services)
    prove dues.complete_rides(journeys[..at + 1])
      == dues.complete_rides(journeys[..at]) + dues.complete_rides([journey])
  }

  booking
}

// Each operator is credited with the boardings and meters on its own routes, and no others.
pub spec fn credits_the_carriers(
  booking: Booking,
  journeys: [Journey],
  services: [Service],
) -> Bool {
  rides = dues.complete_rides(journeys)
  booking.incomplete_rides == dues.count_incomplete_rides(journeys)
    and booking.load() == dues.load(rides)
    and every operator: Size {
      booking.load_of(operator) == dues.load_of(operator, rides, services)
    }
}

// An operator has one Usage however often it's boarded, so that its share is rounded only once.
fn add_rides(edit booking: Booking, journey: Journey, services: [Service]) {
  spec rides = dues.complete_rides([journey])

  claim booking.postings == old booking.postings
  claim if (old booking).lists_operators_once() { booking.lists_operators_once() }

  // Each ride counts once, for the operator of its route, unless it lacks its exit.
  claim booking.incomplete_rides
    == old booking.incomplete_rides + dues.count_incomplete_rides([journey])
  claim booking.load() == (old booking).load().plus(dues.load(rides))
  claim every carrier: Size {
    booking.load_of(carrier)
      == (old booking).load_of(carrier).plus(dues.load_of(carrier, rides, services))
  }

  for at, ride in journey.rides {
    invariant booking.incomplete_rides
      == old booking.incomplete_rides + journey.rides[..at].count(done => done.meters is none)
    invariant booking.load()
      == (old booking).load().plus(dues.load(dues.complete(journey.rides[..at])))
    invariant every carrier: Size {
      booking.load_of(carrier) == (old booking).load_of(carrier)
        .plus(dues.load_of(carrier, dues.complete(journey.rides[..at]), services))
    }

    meters = ride.meters else {
      booking.incomplete_rides += 1
      continue
    }

    operator = services[ride.route].operator
    if edit booking.usages.first_where(usage => usage.operator == operator) is some(usage) {
      usage.boardings += 1
      usage.meters += meters
    } else {
      booking.usages.push(Usage { operator, boardings: 1, meters })
    }
  }
}
