import ./city { bus, cable, city_network, feeder, metro, minute, terms }

fn tap_in(at: Int, route: Size, stop: Size = 0) -> Touch {
  Touch { at: minute(at), direction: :entry, route, stop }
}

fn tap_out(at: Int, route: Size, stop: Size) -> Touch {
  Touch { at: minute(at), direction: :exit, route, stop }
}

fn distances(touches: [Touch]) -> List<Size?> {
  rides_of(touches, city_network().services, terms).map(ride => ride.meters)
}

test "a ride is measured to its exit, or has its route's typical length" {
  expect distances([tap_in(0, bus), tap_in(10, metro, 2), tap_out(130, metro, 1)]) == [2000, 5000]
}

test "a ride has no length if its exit is missing, late or on another route" {
  expect distances([tap_in(0, metro)]) == [none]
  expect distances([tap_in(0, metro), tap_out(121, metro, 1)]) == [none]
  expect distances([tap_in(0, metro), tap_out(10, cable, 1)]) == [none]
  expect distances([tap_in(0, metro), tap_in(10, metro), tap_out(20, metro, 1)]) == [none, 3000]
}

test "an exit with no boarding is no ride" {
  expect distances([tap_out(0, metro, 1)]).is_empty()
  expect distances([tap_in(0, metro), tap_out(10, metro, 1), tap_out(20, metro, 2)]) == [3000]
}

test "after a false start, only the next tap can end the ride, and only in time" {
  false_start: List<Touch> = [tap_in(0, metro), tap_out(1, metro, 0)]
  expect distances(false_start + [tap_out(120, metro, 2)]) == [8000]
  expect distances(false_start + [tap_out(121, metro, 2)]) == [0]
  expect distances(false_start + [tap_out(10, metro, 1), tap_out(20, metro, 2)]) == [3000]
  expect distances(false_start + [tap_out(10, cable, 1), tap_out(20, metro, 2)]) == [0]
  expect distances(false_start + [tap_in(10, bus), tap_out(20, metro, 2)]) == [0, 2000]
}

test "a quick exit at another stop is no false start" {
  expect distances([tap_in(0, metro), tap_out(1, metro, 1), tap_out(20, metro, 2)]) == [3000]
}

// Links boardings, each a minute and a route, and returns how many rides each journey has.
fn journey_sizes(boardings: [(Int, Size)]) -> List<Int> {
  rides = boardings.map(((at, route)) => Ride { at: minute(at), route, meters: 0 })
  link(rides, terms).map(journey => journey.rides.size)
}

test "the time to transfer runs from the first boarding" {
  expect journey_sizes([(0, bus), (90, metro)]) == [2]
  expect journey_sizes([(0, bus), (60, metro), (91, cable)]) == [2, 1]
}

test "a journey has a limited number of transfers" {
  expect journey_sizes([(0, bus), (10, metro), (20, cable), (30, feeder)]) == [3, 1]
}

test "boarding a route again begins a new journey" {
  expect journey_sizes([(0, bus), (10, metro), (20, bus), (30, metro)]) == [2, 2]
}
