const operators: List<Operator> = [Operator { name: "Buses" }, Operator { name: "Metro" }]

fn routes(text: Str) -> List<Route> { json.decode_strict<List<Route>>("[{text}]") }
fn fare(route: Name) -> Fare { Fare { route, fare: 8.00, transfer_fare: 2.00 } }

const bus = `{"name": "R1", "operator": "Buses", "typical_km": 4.5}`
const metro = `{"name": "M", "operator": "Metro", "lines": [{"A": 0, "B": 2}]}`

test "routes and operators are numbered in the order that they're listed" {
  network = Network.new(operators, routes("{metro}, {bus}"), [fare("R1"), fare("M")])
  expect network.route_number("R1") == 1
  expect network.services[1]
    == Service { operator: 0, fare: 8.00, transfer_fare: 2.00, measure: :typical(4500) }
  expect network.services[0].measure is :along(_)
  expect network.route_number("R2") fails Problem.unknown_route("R2")
}

test "data that contradicts itself is refused" {
  fares = [fare("R1")]
  expect Network.new(operators + operators, [], []) fails Problem.operator_listed_twice("Buses")
  expect Network.new([], routes(bus), fares) fails Problem.unknown_operator("Buses")
  expect Network.new(operators, routes("{bus}, {bus}"), fares) fails Problem.route_listed_twice(
    "R1"
  )
  expect Network.new(operators, routes(metro), fares) fails Problem.no_fare("M")
  expect Network.new(operators, routes(bus), [fare("R1"), fare("R1")]) fails Problem.two_fares("R1")

  apart = `{"name": "M", "operator": "Metro", "lines": [{"A": 0}, {"B": 0}]}`
  expect Network.new(operators, routes(apart), [fare("M")]) fails Problem.lines_not_joined("M")
}

test "a route has exactly one way to measure its rides" {
  expect routes(`{"name": "R1", "operator": "Buses"}`) fails json.Error { .. }
  expect routes(
    `{"name": "R1", "operator": "Buses", "typical_km": 1, "lines": [{"A": 0}]}`
  ) fails json.Error { .. }
}
