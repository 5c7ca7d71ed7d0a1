// Links one card's taps into rides, and its rides into journeys.

import ./agreement { Agreement }
import ./network { Service }
import ./repeats { Touch }
import ./travel

// `meters` is none if the rider should have tapped out, and didn't.
pub data Ride { at: Moment, route: Size, meters: Size? }

// A first ride, and the transfers that followed it.
pub data Journey { rides: List<Ride> } where rides.size > 0

pub fn Journey.start(self) -> Moment { @rides[0].at }
pub fn Journey.is_complete(self) -> Bool { @rides.all(ride => ride.meters is not none) }

// An exit on a route where riders needn't tap out means nothing, and could interrupt another ride.
pub fn without_needless_exits(take touches: List<Touch>, services: [Service]) -> List<Touch> {
  claim result == travel.needed(old touches, services)

  touches.retain(touch => touch.direction is :entry or services[touch.route].measure is :along(_))
  touches
}

// `touches` are in time order, with no repeats or needless exits. An exit that ends no ride is
// passed over, as nothing was paid for it.
pub fn rides_of(touches: [Touch], services: [Service], agreement: Agreement) -> List<Ride> {
  // Each boarding is one ride.
  claim result.size == touches.count(touch => touch.direction is :entry)
  claim result == travel.rides_in(touches, services, agreement)

  max_ride = agreement.max_ride()
  var rides = List<Ride>()
  for at, touch in touches {
    if touch.direction is :exit { continue }
    meters: Size? = match services[touch.route].measure {
      :typical(typical) => typical
      :along(track) => if touches.get(at + 1) is some(next) and is_ride(touch, next, max_ride) {
        track.meters_between(touch.stop, next.stop)
      } else {
        none
      }
    }

    rides.push(Ride { at: touch.at, route: touch.route, meters })
  }

  rides
}

// An exit with no boarding may mean that a reader's taps are missing.
pub fn count_stray_exits(touches: [Touch], max_ride: Duration) -> Size {
  var count = 0
  for at, touch in touches {
    if touch.direction is :entry { continue }
    if at == 0 or not is_ride(touches[at - 1], touch, max_ride) { count += 1 }
  }

  count
}

fn is_ride(first: Touch, next: Touch, max_ride: Duration) -> Bool {
  first.direction is :entry
    and next.direction is :exit
    and next.route == first.route
    and next.at - first.at <= max_ride
}

// `rides` are in time order. The first boarding at or after each of `breaks` begins a new journey.
pub fn link(rides: [Ride], agreement: Agreement, breaks: [Moment] = []) -> List<Journey> {
  // Each ride is in exactly one journey.
  claim result.flat_map(journey => journey.rides) == rides
  claim result == travel.journeys_in(rides, agreement, breaks)

  var journeys = List<Journey>()
  for at, ride in rides {
    invariant journeys.flat_map(journey => journey.rides) == rides[..at]
    invariant journeys == travel.journeys_in(rides[..at], agreement, breaks)

    if edit journeys.last() is some(journey) and journey.allows_transfer(ride, agreement, breaks) {
      journey.rides.push(ride)
    } else {
      journeys.push(Journey { rides: [ride] })
    }
  }

  journeys
}

// Boarding the same route again is a new journey, or the trip home would count as a transfer.
fn Journey.allows_transfer(self, ride: Ride, agreement: Agreement, breaks: [Moment]) -> Bool {
  claim result == travel.is_transfer(ride, @rides, agreement, breaks)

  ride.at - @start() <= agreement.transfer_window()
    and @rides.size <= agreement.max_transfers
    and @rides.all(earlier => earlier.route != ride.route)
    and not breaks.any(moment => @start() < moment <= ride.at)
}
