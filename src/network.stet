// Checks the operators, routes and fares against each other, and gives each of them a number.

import csv
import json { Json }
import ./agreement { Name, Operator, reserve_name }
import ./money { Amount }
import ./problem { Problem }
import ./track { Km, Track }

pub data Route {
  name: Name,
  operator: Name,
  typical_km: Km? = none,        // Riders only tap in, so every ride counts as this long.
  lines: List<track.Line> = [],  // Riders tap in and out, and each ride is measured.
} where (typical_km is none) != lines.is_empty(), "needs either typical_km or lines, and not both"

pub Route is Json

// `fare` is what it costs to begin a journey on the route, and `transfer_fare` to continue one.
pub data Fare { route: Name, fare: Amount, transfer_fare: Amount }

pub Fare is csv.Csv

// A route, with all that's needed to price and measure a ride on it.
pub data Service { operator: Size, fare: Amount, transfer_fare: Amount, measure: Measure }

pub type Measure = typical(meters: Size) | along(Track)

pub type Network {
  operators: Map<Text, Size>,
  routes: Map<Text, Size> = Map(),
  pub readonly services: List<Service> = [],
}

pub spec fn Network.find_operator(self, name: Str) -> Size? { @operators.get(name) }
pub spec fn Network.find_route(self, name: Str) -> Size? { @routes.get(name) }

pub spec fn Network.has_place(self, route: Size, stop: Size) -> Bool {
  service = @services.get(route) else return false
  if service.measure is :along(track) { track.has_stop(stop) } else { stop == 0 }
}

pub spec fn Network.numbers_operators(self, operators: [Operator]) -> Bool {
  has_positions(@operators, operators.map(operator => operator.name))
}

// Each name's number is its position, and no other name has one.
spec fn has_positions(numbers: Map<Text, Size>, names: [Name]) -> Bool {
  (every at, name in names { numbers.get(name) == at })
    and every name, at in numbers { at < names.size and names[at] == name }
}

// The service has the route's own operator, fares and way of measuring a ride.
spec fn is_service_for(
  service: Service,
  route: Route,
  operators: [Operator],
  fares: [Fare],
) -> Bool {
  service.operator < operators.size
    and operators[service.operator].name == route.operator
    and fares.has(Fare {
      route: route.name,
      fare: service.fare,
      transfer_fare: service.transfer_fare,
    })
    and is_measure_for(service.measure, route)
}

spec fn is_measure_for(measure: Measure, route: Route) -> Bool {
  match measure {
    :typical(meters) => route.typical_km is some(km) and km.units == meters
    :along(measured) => route.typical_km is none and Track.of(route.lines) == measured
  }
}

// Nothing is listed twice, no operator has the reserve's name, and every route can be used.
pub spec fn are_consistent(operators: [Operator], routes: [Route], fares: [Fare]) -> Bool {
  (every i in 0..operators.size, j in 0..i { operators[i].name != operators[j].name })
    and (every operator in operators { operator.name != reserve_name })
    and (every i in 0..fares.size, j in 0..i { fares[i].route != fares[j].route })
    and (every i in 0..routes.size, j in 0..i { routes[i].name != routes[j].name })
    and every route in routes { is_usable(route, operators, fares) }
}

// The route has an operator, a fare and a way to measure its rides.
spec fn is_usable(route: Route, operators: [Operator], fares: [Fare]) -> Bool {
  (any operator in operators { operator.name == route.operator })
    and (any fare in fares { fare.route == route.name })
    and (route.typical_km is not none or Track.of(route.lines) is not none)
}

pub fn Network.new(operators: [Operator], routes: [Route], fares: [Fare]) -> Network {
  claim succeeds == are_consistent(operators, routes, fares)
  claim if succeeds { result.numbers_operators(operators) }
  claim if succeeds {
    has_positions(result.routes, routes.map(route => route.name))
  }

  claim if succeeds {
    result.services.size == routes.size and every at, service in result.services {
      is_service_for(service, routes[at], operators, fares)
    }
  }

  var network = Network { operators: Map() }
  for at, operator in operators {
    invariant network.numbers_operators(operators[..at])
    invariant every done in operators[..at] { done.name != reserve_name }

    if operator.name == reserve_name { fail Problem.name_taken(operator.name) }
    if network.operators.has(operator.name) { fail Problem.operator_listed_twice(operator.name) }
    network.operators[operator.name] = at
  }

  var fare_by_route = Map<Text, Fare>()
  for at, fare in fares {
    invariant every route, known in fare_by_route {
      known.route == route and fares[..at].has(known)
    }

    invariant every done in fares[..at] { fare_by_route.has(done.route) }
    invariant every i in 0..at, j in 0..i { fares[i].route != fares[j].route }

    if fare_by_route.has(fare.route) { fail Problem.two_fares(fare.route) }
    fare_by_route[fare.route] = fare
  }

  for at, route in routes {
    invariant network.services.size == at
    invariant every i in 0..at { network.routes.get(routes[i].name) == i }
    invariant every done in routes[..at] { is_usable(done, operators, fares) }

    if network.routes.has(route.name) { fail Problem.route_listed_twice(route.name) }
    fare = fare_by_route.get(route.name) else fail Problem.no_fare(route.name)
    service = Service {
      operator: network.operator_number(route.operator),
      fare: fare.fare,
      transfer_fare: fare.transfer_fare,
      measure: measure_of(route),
    }

    network.routes[route.name] = at
    network.services.push(service)
  }

  network
}

fn measure_of(route: Route) -> Measure {
  claim fails == (route.typical_km is none and Track.of(route.lines) is none)
  claim if succeeds { is_measure_for(result, route) }

  if route.typical_km is some(km) { return :typical(km.units) }
  :along(Track.of(route.lines) else fail Problem.lines_not_joined(route.name))
}

pub fn Network.operator_number(self, name: Str) -> Size {
  @operators.get(name) else fail Problem.unknown_operator(name)
}

pub fn Network.route_number(self, name: Str) -> Size {
  @routes.get(name) else fail Problem.unknown_route(name)
}
