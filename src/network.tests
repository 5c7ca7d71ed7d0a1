const operators: List<Operator> = [Operator { name: "Buses" }, Operator { name: "Metro" }]

fn routes(text: Str) -> List<Route> { json.decode_strict<List<Route>>("[{text}]") }
fn fare(route: Name) -> Fare { Fare { route, fare: 8.00, transfer_fare: 2.00 } }

const bus = `{"name": "R1", "operator": "Buses", "typical_km": 4.5}`
const metro = `{"name": "M", "operator": "Metro", "lines": [{"A": 0, "B": 2}]}`

test "routes and operators are numbered in the order that they're listed" {
  network = Network.new(operators, routes("{metro}, {bus}"), [fare("R1"), fare("M")])
  expect network.route_number("R1") == 1
  expect network.services[1]
    == Service { operator: 0, fare: 8.00, transfer_fare: 2.00, measure: :typical(4500) }
  expect network.services[0].measure is :along(_)
  expect network.route_number("R2") fails Problem.unknown_route("R2")
}

test "data that contradicts itself is refused" {
  fares = [fare("R1")]
  expect Network.new(operators + operators, [], []) fails Problem.operator_listed_twice("Buses")
  expect Network.new([], routes(bus), fares) fails Problem.unknown_operator("Buses")
  expect Network.new(operators, routes("{bus}, {bus}"), fares) fails Problem.route_listed_twice(
    "R1"
  )
  expect Network.new(operators, routes(metro), fares) fails Problem.no_fare("M")
  expect Network.new(operators, routes(bus), [fare("R1"), fare("R1")]) fails Problem.two_fares("R1")

  apart = `{"name": "M", "operator": "Metro", "lines": [{"A": 0}, {"B": 0}]}`
  expect Network.new(operators, routes(apart), [fare("M")]) fails Problem.lines_not_joined("M")
}

test "a route has exactly one way to measure its rides" {
  expect routes(`{"name": "R1", "operator": "Buses"}`) fails json.Error { .. }
  expect routes(
    `{"name": "R1", "operator": "Buses", "typical_km": 1, "lines": [{"A": 0}]}`
  ) fails json.Error { .. }
}

fn student(route: Name, fare: Amount = 4.00, transfer_fare: Amount = 1.00) -> Fare {
  Fare { route, fare, transfer_fare, class: "student" }
}

fn bus_network(fares: [Fare]) -> Network { Network.new(operators, routes(bus), fares) }

test "a route keeps its own reduced fares apart from its ordinary one" {
  ordinary = Fare { ..fare("R1"), class: each("", " ") }
  service = bus_network([student("R1"), student("M"), ordinary]).services[0]
  expect (service.fare, service.transfer_fare) == (8.00, 2.00)
  expect service.reduced == [student("R1")]
}

test "a reduced fare may equal the ordinary one, and no more" {
  expect bus_network([fare("R1"), student("R1", 8.00, 2.00)]).services[0].reduced.size == 1
  higher = each(student("R1", 8.01, 2.00), student("R1", 8.00, 2.01))
  expect bus_network([higher, fare("R1")]) fails Problem.above_ordinary_fare("R1", "student")
}

test "a route needs one ordinary fare, and has each class once" {
  expect bus_network([student("R1")]) fails Problem.no_ordinary_fare("R1")
  expect bus_network([fare("R1"), Fare { ..fare("R1"), class: " " }]) fails Problem.two_fares("R1")

  route: Name = each("R1", "unlisted")
  twice = [student(route), fare("R1"), student(route)]
  expect bus_network(twice) fails Problem.class_listed_twice(route, "student")
}

test "a reduced fare on a route that isn't listed isn't compared with anything" {
  expect bus_network([fare("R1"), fare("M"), student("M", 9.00)]).services[0].reduced.is_empty()
}

test "the classes are those with a fare on a listed route, as the fares first name them" {
  rows = [("M", "child"), ("M", "senior"), ("R1", "student"), ("R1", "senior"), ("R1", "")]
  fares = rows.map(((route, class)) => Fare { ..fare(route), class })
  expect bus_network(fares).classes == ["senior", "student"]
}
