// Checks the operators, routes and fares against each other, and gives each of them a number.

import csv
import json { Json }
import ./agreement { Operator, city_name, reserve_name }
import ./ids { FareClass, Name }
import ./money { Amount }
import ./problem { Problem }
import ./track { Km, Track }

pub data Route {
  name: Name,
  operator: Name,
  typical_km: Km? = none,        // Riders only tap in, so every ride counts as this long.
  lines: List<track.Line> = [],  // Riders tap in and out, and each ride is measured.
} where (typical_km is none) != lines.is_empty(), "needs either typical_km or lines, and not both"

pub Route is Json

// `fare` is what it costs to begin a journey on the route, and `transfer_fare` to continue one.
// With a blank `class` it's the route's ordinary fare, and otherwise that class's reduced one.
pub data Fare { route: Name, fare: Amount, transfer_fare: Amount, class: FareClass = "" }

pub Fare is csv.Csv

fn Fare.is_ordinary(self) -> Bool { @class.is_blank() }

// A route, with all that's needed to price and measure a ride on it.
pub data Service {
  operator: Size,
  fare: Amount,
  transfer_fare: Amount,
  reduced: List<Fare> = [],
  measure: Measure,
} where every lower in reduced { lower.fare <= fare and lower.transfer_fare <= transfer_fare }

pub type Measure = typical(meters: Size) | along(Track)

pub type Network {
  operators: Map<Text, Size>,
  routes: Map<Text, Size> = Map(),
  pub readonly services: List<Service> = [],
  pub readonly classes: List<Text> = [],
}

pub spec fn Network.find_operator(self, name: Str) -> Size? { @operators.get(name) }
pub spec fn Network.find_route(self, name: Str) -> Size? { @routes.get(name) }

pub spec fn Network.has_place(self, route: Size, stop: Size) -> Bool {
  service = @services.get(route) else return false
  if service.measure is :along(track) { track.has_stop(stop) } else { stop == 0 }
}

pub spec fn Network.numbers_operators(self, operators: [Operator]) -> Bool {
  has_positions(@operators, operators.map(operator => operator.name))
}

// Each name's number is its position, and no other name has one.
spec fn has_positions(numbers: Map<Text, Size>, names: [Name]) -> Bool {
  (every at, name in names { numbers.get(name) == at })
    and every name, at in numbers { at < names.size and names[at] == name }
}

// The service has the route's own operator, fares and way of measuring a ride.
spec fn is_service_for(
  service: Service,
  route: Route,
  operators: [Operator],
  fares: [Fare],
) -> Bool {
  service.operator < operators.size
    and operators[service.operator].name == route.operator
    and (any fare in fares {
      is_ordinary_on(route, fare)
        and fare.fare == service.fare
        and fare.transfer_fare == service.transfer_fare
    })
    and (every fare: Fare {
      service.reduced.has(fare) == (fares.has(fare) and is_reduced_on(route, fare))
    })
    and is_measure_for(service.measure, route)
}

spec fn is_ordinary_on(route: Route, fare: Fare) -> Bool {
  fare.route == route.name and fare.class.is_blank()
}

spec fn is_reduced_on(route: Route, fare: Fare) -> Bool {
  fare.route == route.name and not fare.class.is_blank()
}

spec fn is_measure_for(measure: Measure, route: Route) -> Bool {
  match measure {
    :typical(meters) => route.typical_km is some(km) and km.units == meters
    :along(measured) => route.typical_km is none and Track.of(route.lines) == measured
  }
}

// Nothing is listed twice, no operator has the reserve's or the city's name, and every route can be
// used.
pub spec fn are_consistent(operators: [Operator], routes: [Route], fares: [Fare]) -> Bool {
  (every i in 0..operators.size, j in 0..i { operators[i].name != operators[j].name })
    and (every operator in operators {
      operator.name != reserve_name and operator.name != city_name
    })
    and (every i in 0..fares.size, j in 0..i { not are_rivals(fares[i], fares[j]) })
    and (every i in 0..routes.size, j in 0..i { routes[i].name != routes[j].name })
    and every route in routes { is_usable(route, operators, fares) }
}

// They price the same route for the same riders.
spec fn are_rivals(a: Fare, b: Fare) -> Bool {
  a.route == b.route and (a.class == b.class or (a.class.is_blank() and b.class.is_blank()))
}

// The route has an operator, an ordinary fare that no reduced one is above, and a way to measure
// its rides.
spec fn is_usable(route: Route, operators: [Operator], fares: [Fare]) -> Bool {
  (any operator in operators { operator.name == route.operator })
    and (any fare in fares { is_ordinary_on(route, fare) and is_highest(fare, fares) })
    and (route.typical_km is not none or Track.of(route.lines) is not none)
}

spec fn is_highest(fare: Fare, fares: [Fare]) -> Bool {
  every other in fares {
    if other.route == fare.route {
      other.fare <= fare.fare and other.transfer_fare <= fare.transfer_fare
    }
  }
}

spec fn has_a_fare(class: Text, routes: [Route], fares: [Fare]) -> Bool {
  any fare in fares, route in routes { is_reduced_on(route, fare) and fare.class == class }
}

pub fn Network.new(operators: [Operator], routes: [Route], fares: [Fare]) -> Network {
  claim succeeds == are_consistent(operators, routes, fares)
  claim if succeeds { result.numbers_operators(operators) }
  claim if succeeds {
    has_positions(result.routes, routes.map(route => route.name))
  }

  claim if succeeds {
    result.services.size == routes.size and every at, service in result.services {
      is_service_for(service, routes[at], operators, fares)
    }
  }

  claim if succeeds {
    every class: Text {
      result.classes.has(class) == has_a_fare(class, routes, fares)
    }
  }

  var network = Network { operators: Map(), classes: classes_on(routes, fares) }
  for at, operator in operators {
    invariant network.numbers_operators(operators[..at])
    invariant every done in operators[..at] { done.name != reserve_name and done.name != city_name }

    if operator.name == reserve_name or operator.name == city_name {
      fail Problem.name_taken(operator.name)
    }

    if network.operators.has(operator.name) { fail Problem.operator_listed_twice(operator.name) }
    network.operators[operator.name] = at
  }

  refuse_rivals(fares)
  fares_by_route = by_route(fares)
  for at, route in routes {
    invariant network.services.size == at
    invariant every i in 0..at { network.routes.get(routes[i].name) == i }
    invariant every name, i in network.routes { i < at and routes[i].name == name }
    invariant every i in 0..at {
      is_service_for(network.services[i], routes[i], operators, fares)
    }

    invariant every done in routes[..at] { is_usable(done, operators, fares) }

    if network.routes.has(route.name) { fail Problem.route_listed_twice(route.name) }
    own_fares = fares_by_route.get(route.name) else fail Problem.no_fare(route.name)
    ordinary = ordinary_fare(route, own_fares, proof_only(fares))
    service = Service {
      operator: network.operator_number(route.operator),
      fare: ordinary.fare,
      transfer_fare: ordinary.transfer_fare,
      reduced: own_fares.filter(fare => not fare.is_ordinary()),
      measure: measure_of(route),
    }

    network.routes[route.name] = at
    network.services.push(service)
  }

  network
}

// The classes that have a fare on any of these routes, in the order that `fares` first names them.
fn classes_on(routes: [Route], fares: [Fare]) -> List<Text> {
  claim every class: Text { result.has(class) == has_a_fare(class, routes, fares) }

  listed = Set<Text>.of(routes.map(route => route.name))
  offered = fares.filter(fare => not fare.is_ordinary() and listed.has(fare.route))
  in_use = Set.of(offered.map(fare => fare.class))
  Set.of(fares.map(fare => fare.class)).keys().filter(class => in_use.has(class))
}

fn refuse_rivals(fares: [Fare]) {
  claim succeeds == every i in 0..fares.size, j in 0..i { not are_rivals(fares[i], fares[j]) }

  var seen = Set<(Text, Text)>()
  for fare in fares {
    if fare.is_ordinary() {
      if not seen.add((fare.route, "")) { fail Problem.two_fares(fare.route) }
    } else if not seen.add((fare.route, fare.class)) {
      fail Problem.class_listed_twice(fare.route, fare.class)
    }
  }
}

fn by_route(fares: [Fare]) -> Map<Name, List<Fare>> {
  claim every fare in fares { result.has(fare.route) }
  claim every route, own in result { are_fares_of(route, own, fares) }

  fares.group_by(fare => fare.route)
}

spec fn are_fares_of(route: Name, own: [Fare], fares: [Fare]) -> Bool {
  every fare: Fare { own.has(fare) == (fares.has(fare) and fare.route == route) }
}

// Picks it out of the route's own fares, and checks that none of them is above it.
fn ordinary_fare(route: Route, own: [Fare], fares: ProofOnly<[Fare]>) -> Fare {
  proved require are_fares_of(route.name, own, fares)
  proved require every i in 0..fares.size, j in 0..i { not are_rivals(fares[i], fares[j]) }

  claim succeeds == any fare in fares { is_ordinary_on(route, fare) and is_highest(fare, fares) }
  claim if succeeds {
    fares.has(result) and is_ordinary_on(route, result) and is_highest(result, fares)
  }

  ordinary =
    own.first_where(fare => fare.is_ordinary()) else fail Problem.no_ordinary_fare(route.name)
  for fare in own {
    if fare.fare > ordinary.fare or fare.transfer_fare > ordinary.transfer_fare {
      fail Problem.above_ordinary_fare(route.name, fare.class)
    }
  }

  ordinary
}

fn measure_of(route: Route) -> Measure {
  claim fails == (route.typical_km is none and Track.of(route.lines) is none)
  claim if succeeds { is_measure_for(result, route) }

  if route.typical_km is some(km) { return :typical(km.units) }
  :along(Track.of(route.lines) else fail Problem.lines_not_joined(route.name))
}

pub fn Network.operator_number(self, name: Str) -> Size {
  @operators.get(name) else fail Problem.unknown_operator(name)
}

pub fn Network.route_number(self, name: Str) -> Size {
  @routes.get(name) else fail Problem.unknown_route(name)
}
