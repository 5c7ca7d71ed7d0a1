// Links one card's taps into rides, and its rides into journeys.

import ./agreement { Agreement }
import ./network { Service }
import ./repeats { Touch }
import ./travel

// `meters` is none if the rider should have tapped out, and didn't.
pub data Ride { at: Moment, route: Size, meters: Size? }

// A first ride, and the transfers that followed it.
pub data Journey { rides: List<Ride> } where rides.size > 0

pub fn Journey.start(self) -> Moment { @rides[0].at }
pub fn Journey.is_complete(self) -> Bool { @rides.all(ride => ride.meters is not none) }

// An exit on a route where riders needn't tap out means nothing, and could interrupt another ride.
pub fn without_needless_exits(take touches: List<Touch>, services: [Service]) -> List<Touch> {
  claim result == travel.needed(old touches, services)

  touches.retain(touch => touch.direction is :entry or services[touch.route].measure is :along(_))
  touches
}

// `touches` are in time order, with no repeats or needless exits. An exit that ends no ride is
// passed over, as nothing was paid for it.
pub fn rides_of(touches: [Touch], services: [Service], agreement: Agreement) -> List<Ride> {
  claim result == travel.rides_in(touches, services, agreement)

  // Each boarding is one ride. This stays as a check on the recursion in `travel.rides_in`.
  claim result.size == touches.count(touch => touch.direction is :entry)

  var rides = List<Ride>()
  for at, touch in touches {
    if touch.direction is :exit { continue }
    meters: Size? = match services[touch.route].measure {
      :typical(typical) => typical
      :along(track) => if exits_of(touch, touches[at + 1..], agreement).last() is some(exit) {
        track.meters_between(touch.stop, exit.stop)
      } else {
        none
      }
    }

    rides.push(Ride { at: touch.at, route: touch.route, meters })
  }

  rides
}

// An exit with no boarding may mean that a reader's taps are missing.
pub fn count_stray_exits(touches: [Touch], agreement: Agreement) -> Size {
  var in_rides = 0
  for at, touch in touches {
    if touch.direction is :entry {
      in_rides += exits_of(touch, touches[at + 1..], agreement).size
    }
  }

  touches.count(touch => touch.direction is :exit) - in_rides
}

// The taps at the start of `later` that are this ride's exits. The last of them ends it.
fn exits_of(boarding: Touch, later: [Touch], agreement: Agreement) -> [Touch] {
  if later.size < 1 or not is_ride(boarding, later[0], agreement) { return later[..0] }
  is_false_start =
    later[0].stop == boarding.stop and later[0].at - boarding.at <= agreement.repeat_window()
  if is_false_start and later.size > 1 and is_ride(boarding, later[1], agreement) {
    return later[..2]
  }

  later[..1]
}

fn is_ride(boarding: Touch, next: Touch, agreement: Agreement) -> Bool {
  next.direction is :exit
    and next.route == boarding.route
    and next.at - boarding.at <= agreement.max_ride()
}

// `rides` are in time order. The first boarding at or after each of `breaks` begins a new journey.
pub fn link(rides: [Ride], agreement: Agreement, breaks: [Moment] = []) -> List<Journey> {
  // Each ride is in exactly one journey.
  claim result.flat_map(journey => journey.rides) == rides
  claim result == travel.journeys_in(rides, agreement, breaks)

  var journeys = List<Journey>()
  for at, ride in rides {
    invariant journeys.flat_map(journey => journey.rides) == rides[..at]
    invariant journeys == travel.journeys_in(rides[..at], agreement, breaks)

    if edit journeys.last() is some(journey) and journey.allows_transfer(ride, agreement, breaks) {
      journey.rides.push(ride)
    } else {
      journeys.push(Journey { rides: [ride] })
    }
  }

  journeys
}

// Boarding the same route again is a new journey, or the trip home would count as a transfer.
fn Journey.allows_transfer(self, ride: Ride, agreement: Agreement, breaks: [Moment]) -> Bool {
  claim result == travel.is_transfer(ride, @rides, agreement, breaks)

  ride.at - @start() <= agreement.transfer_window()
    and @rides.size <= agreement.max_transfers
    and @rides.all(earlier => earlier.route != ride.route)
    and not breaks.any(moment => @start() < moment <= ride.at)
}
