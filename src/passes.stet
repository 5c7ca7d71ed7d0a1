// Travel passes, and which of a card's rides each one pays for.

import csv
import ./ids { Id, Name }
import ./journeys { Ride }
import ./money { Amount }
import ./travel

// A pass pays for every boarding from `valid_from`, up to but not including `valid_until`.
pub data Pass {
  id: Id,
  card: Id,
  seller: Name,
  price: Amount,
  valid_from: Moment,
  valid_until: Moment,
} where valid_from < valid_until, "valid_until has to be later than valid_from"

pub Pass is csv.Csv

// `by_pass` has a list for each pass, in the same order.
pub data RidesByPayment { by_fare: List<Ride>, by_pass: List<List<Ride>> }

pub fn assign(rides: [Ride], passes: [Pass]) -> RidesByPayment {
  // Each ride goes to its one payer, so nobody who has a valid pass is charged a fare.
  claim result.by_fare == travel.paid_by(none, rides, passes)
  claim every at, paid_for in result.by_pass { paid_for == travel.paid_by(at, rides, passes) }

  // Those two would still hold if a pass's list were left off the end.
  claim result.by_pass.size == passes.size

  var by_fare = List<Ride>(), by_pass = List.filled(passes.size, List<Ride>())
  for done, ride in rides {
    invariant by_fare == travel.paid_by(none, rides[..done], passes)

    if paying_pass(passes, ride.at) is some(at) {
      by_pass[at].push(ride)
    } else {
      by_fare.push(ride)
    }
  }

  RidesByPayment { by_fare, by_pass }
}

// Where passes overlap, the one that ends first is used.
fn paying_pass(passes: [Pass], boarded: Moment) -> Size? {
  claim result == travel.payer(passes, boarded)

  var chosen: Size? = none
  for at, pass in passes {
    invariant chosen == travel.payer(passes[..at], boarded)

    if not (pass.valid_from <= boarded < pass.valid_until) { continue }
    if chosen is some(best) and not pass.is_used_before(passes[best]) { continue }
    chosen = at
  }

  chosen
}

fn Pass.is_used_before(self, other: Pass) -> Bool {
  (@valid_until, @valid_from, @id[..]) < (other.valid_until, other.valid_from, other.id[..])
}
