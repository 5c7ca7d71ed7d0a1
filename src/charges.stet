// Says what was paid for a journey or a pass, and what each operator carried for that money.

import ./classes { CardClass }
import ./dues
import ./journeys { Journey }
import ./ledger { Charge, Receipt }
import ./money { Amount }
import ./network { Service }
import ./sharing { Usage }

// The first reader takes its route's full fare, and each later one its transfer fare. `rows` are
// the card's classes.
pub fn for_journey(journey: Journey, services: [Service], rows: [CardClass]) -> Charge {
  claim result.lists_operators_once()
  claim result.receipts == dues.fares_for(journey, services, rows)
  claim credits_the_carriers(result, [journey], services)

  var charge = Charge { receipts: [], usages: [], incomplete_rides: 0 }
  for at, ride in journey.rides {
    invariant charge.receipts == dues.fares_for(journey, services, rows)[..at]

    service = services[ride.route]
    amount = price(service, ride.at, rows, is_transfer: at > 0)
    charge.receipts.push(Receipt { operator: service.operator, amount })
  }

  add_rides(edit charge, journey, services)
  charge
}

// A discount is divided as a fare is. Its receipts are what each reader took off the ordinary
// price.
pub fn for_discount(journey: Journey, services: [Service], rows: [CardClass]) -> Charge {
  claim result.lists_operators_once()
  claim result.receipts == dues.discounts_for(journey, services, rows)
  claim credits_the_carriers(result, [journey], services)

  var charge = Charge { receipts: [], usages: [], incomplete_rides: 0 }
  for at, ride in journey.rides {
    invariant charge.receipts == dues.discounts_for(journey, services, rows)[..at]

    service = services[ride.route]
    amount = discount(service, ride.at, rows, is_transfer: at > 0)
    charge.receipts.push(Receipt { operator: service.operator, amount })
  }

  add_rides(edit charge, journey, services)
  charge
}

pub fn has_discount(journey: Journey, services: [Service], rows: [CardClass]) -> Bool {
  claim result == (dues.price(dues.discounts_for(journey, services, rows)) > 0)

  for at, ride in journey.rides {
    if discount(services[ride.route], ride.at, rows, is_transfer: at > 0) > 0 { return true }
  }

  false
}

fn discount(service: Service, boarded: Moment, rows: [CardClass], is_transfer: Bool) -> Amount {
  price(service, boarded, [], is_transfer) - price(service, boarded, rows, is_transfer)
}

// A card pays the ordinary fare unless the route has one for its class at that instant.
fn price(service: Service, boarded: Moment, rows: [CardClass], is_transfer: Bool) -> Amount {
  if classes.in_force(rows, boarded) is some(row)
      and service.reduced.first_where(fare => fare.class == row.class) is some(reduced) {
    return if is_transfer { reduced.transfer_fare } else { reduced.fare }
  }

  if is_transfer { service.transfer_fare } else { service.fare }
}

// A pass is one fare for all the rides that were taken on it.
pub fn for_pass(sale: Receipt, journeys: [Journey], services: [Service]) -> Charge {
  claim result.receipts == [sale]
  claim result.lists_operators_once()
  claim credits_the_carriers(result, journeys, services)

  var charge = Charge { receipts: [sale], usages: [], incomplete_rides: 0 }
  for at, journey in journeys {
    invariant credits_the_carriers(charge, journeys[..at], services)

    add_rides(edit charge, journey, services)
    prove dues.complete_rides(journeys[..at + 1])
      == dues.complete_rides(journeys[..at]) + dues.complete_rides([journey])
  }

  charge
}

// Each operator is credited with the boardings and meters on its own routes, and no others.
pub spec fn credits_the_carriers(charge: Charge, journeys: [Journey], services: [Service]) -> Bool {
  rides = dues.complete_rides(journeys)
  charge.incomplete_rides == dues.count_incomplete_rides(journeys)
    and charge.load() == dues.load(rides)
    and every operator: Size {
      charge.load_of(operator) == dues.load_of(operator, rides, services)
    }
}

// An operator has one Usage however often it's boarded, so that its share is rounded only once.
fn add_rides(edit charge: Charge, journey: Journey, services: [Service]) {
  spec rides = dues.complete_rides([journey])

  claim charge.receipts == old charge.receipts
  claim if (old charge).lists_operators_once() { charge.lists_operators_once() }

  // Each ride counts once, for the operator of its route, unless it lacks its exit.
  claim charge.incomplete_rides
    == old charge.incomplete_rides + dues.count_incomplete_rides([journey])
  claim charge.load() == (old charge).load().plus(dues.load(rides))
  claim every carrier: Size {
    charge.load_of(carrier)
      == (old charge).load_of(carrier).plus(dues.load_of(carrier, rides, services))
  }

  for at, ride in journey.rides {
    invariant charge.incomplete_rides
      == old charge.incomplete_rides + journey.rides[..at].count(done => done.meters is none)
    invariant charge.load()
      == (old charge).load().plus(dues.load(dues.complete(journey.rides[..at])))
    invariant every carrier: Size {
      charge.load_of(carrier) == (old charge).load_of(carrier)
        .plus(dues.load_of(carrier, dues.complete(journey.rides[..at]), services))
    }

    meters = ride.meters else {
      charge.incomplete_rides += 1
      continue
    }

    operator = services[ride.route].operator
    if edit charge.usages.first_where(usage => usage.operator == operator) is some(usage) {
      usage.boardings += 1
      usage.meters += meters
    } else {
      charge.usages.push(Usage { operator, boardings: 1, meters })
    }
  }
}
