// Says what was paid for a journey or a pass, and what each operator carried for that money.

import ./journeys { Journey }
import ./ledger { Charge, Receipt }
import ./network { Service }
import ./sharing { Usage }

// The first reader takes its route's full fare, and each later one its transfer fare.
pub fn for_journey(journey: Journey, services: [Service]) -> Charge {
  claim result.receipts.size == journey.rides.size
  claim rides_paid_for(result) == journey.rides.size
  claim result.lists_operators_once()

  var charge = Charge { receipts: [], usages: [], incomplete_rides: 0 }
  for at, ride in journey.rides {
    service = services[ride.route]
    amount = if at == 0 { service.fare } else { service.transfer_fare }
    charge.receipts.push(Receipt { operator: service.operator, amount })
  }

  add_rides(edit charge, journey, services)
  charge
}

// A pass is one fare for all the rides that were taken on it.
pub fn for_pass(sale: Receipt, journeys: [Journey], services: [Service]) -> Charge {
  claim result.receipts == [sale]
  claim rides_paid_for(result) == journeys.sum(journey => journey.rides.size)
  claim result.lists_operators_once()

  var charge = Charge { receipts: [sale], usages: [], incomplete_rides: 0 }
  for journey in journeys { add_rides(edit charge, journey, services) }
  charge
}

spec fn rides_paid_for(charge: Charge) -> Int {
  charge.usages.sum(usage => usage.boardings) + charge.incomplete_rides
}

// An operator has one Usage however often it's boarded, so that its share is rounded only once.
fn add_rides(edit charge: Charge, journey: Journey, services: [Service]) {
  // Each ride counts once.
  claim rides_paid_for(charge) == rides_paid_for(old charge) + journey.rides.size
  claim charge.receipts == old charge.receipts
  claim if (old charge).lists_operators_once() { charge.lists_operators_once() }

  if not journey.is_complete() {
    charge.incomplete_rides += journey.rides.size
    return
  }

  for ride in journey.rides {
    operator = services[ride.route].operator
    meters = ride.meters else panic("the journey is complete")
    if edit charge.usages.first_where(usage => usage.operator == operator) is some(usage) {
      usage.boardings += 1
      usage.meters += meters
    } else {
      charge.usages.push(Usage { operator, boardings: 1, meters })
    }
  }
}
