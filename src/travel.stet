// The rides and journeys that a card's taps make, and what pays for each. Only claims use this
// module, so keep it apart from the code that it judges.

import ./agreement { Agreement }
import ./journeys { Journey, Ride }
import ./network { Service }
import ./passes { Pass }
import ./repeats { Touch }

// An exit on a route where riders needn't tap out.
pub spec fn is_needless(touch: Touch, services: [Service]) -> Bool {
  touch.direction is :exit
    and services.get(touch.route) is some(service)
    and service.measure is :typical(_)
}

pub spec fn needed(touches: [Touch], services: [Service]) -> [Touch] {
  touches.filter(touch => not is_needless(touch, services))
}

// A ride for each boarding.
pub spec fn rides_in(touches: [Touch], services: [Service], terms: Agreement) -> [Ride] {
  claim result.size <= touches.size

  rides_before(touches.size, touches, services, terms)
}

spec fn rides_before(end: Int, touches: [Touch], services: [Service], terms: Agreement) -> [Ride] {
  require 0 <= end <= touches.size
  claim result.size <= end

  if end == 0 { return [] }
  earlier = rides_before(end - 1, touches, services, terms)
  touch = touches[end - 1]
  if touch.direction is :exit { return earlier }
  meters = length_of(touch, touches[end..], services, terms)
  earlier + [Ride { at: touch.at, route: touch.route, meters }]
}

// Where riders tap out, the card's next tap has to be an exit that can end the ride. If it's a
// false start, and the tap after it can end the ride too, that one does.
spec fn length_of(boarding: Touch, later: [Touch], services: [Service], terms: Agreement) -> Size? {
  match (try services.get(boarding.route)).measure {
    :typical(meters) => meters
    :along(track) => {
      exit = try later.get(0)
      if not can_end(boarding, exit, terms) { return none }
      is_false_start =
        exit.stop == boarding.stop and exit.at - boarding.at <= 1s * terms.repeat_seconds
      if is_false_start and later.get(1) is some(next) and can_end(boarding, next, terms) {
        return track.distance(boarding.stop, next.stop)
      }

      track.distance(boarding.stop, exit.stop)
    }
  }
}

spec fn can_end(boarding: Touch, touch: Touch, terms: Agreement) -> Bool {
  touch.direction is :exit
    and touch.route == boarding.route
    and touch.at - boarding.at <= 1m * terms.max_ride_minutes
}

// The most items that a list can hold.
pub const max_items = 1 << 48

// Each ride continues the journey before it, if it may.
pub spec fn journeys_in(rides: [Ride], terms: Agreement, breaks: [Moment]) -> [Journey] {
  require rides.size <= max_items
  claim result.size <= rides.size and every journey in result { journey.rides.size <= rides.size }

  ride = rides.last() else return []
  earlier = journeys_in(rides[..rides.size - 1], terms, breaks)
  if earlier.last() is some(latest) and is_transfer(ride, latest.rides, terms, breaks) {
    earlier[..earlier.size - 1] + [Journey { rides: latest.rides + [ride] }]
  } else {
    earlier + [Journey { rides: [ride] }]
  }
}

pub spec fn is_transfer(ride: Ride, before: [Ride], terms: Agreement, breaks: [Moment]) -> Bool {
  first = before.first() else return false
  ride.at - first.at <= 1m * terms.transfer_minutes
    and before.size <= terms.max_transfers
    and (every earlier in before { earlier.route != ride.route })
    and every moment in breaks { moment <= first.at or ride.at < moment }
}

spec fn covers(pass: Pass, moment: Moment) -> Bool { pass.valid_from <= moment < pass.valid_until }

spec fn goes_first(pass: Pass, other: Pass) -> Bool {
  if pass.valid_until != other.valid_until { return pass.valid_until < other.valid_until }
  if pass.valid_from != other.valid_from { return pass.valid_from < other.valid_from }
  pass.id < other.id
}

// The position of the pass that pays for a boarding, or none if the rider pays a fare.
pub spec fn payer(passes: [Pass], boarded: Moment) -> Int? {
  claim (result is none) == every pass in passes { not covers(pass, boarded) }
  claim if result is some(at) {
    0 <= at < passes.size and covers(passes[at], boarded) and every other in passes {
      not (covers(other, boarded) and goes_first(other, passes[at]))
    }
  }

  last = passes.last() else return none
  chosen = payer(passes[..passes.size - 1], boarded)
  if not covers(last, boarded) { return chosen }
  if chosen is some(at) and not goes_first(last, passes[at]) { chosen } else { passes.size - 1 }
}

pub spec fn paid_by(pass: Int?, rides: [Ride], passes: [Pass]) -> [Ride] {
  rides.filter(ride => payer(passes, ride.at) == pass)
}
