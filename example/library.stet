// Settles one journey through the library, with no files.

import time
import /one_fare { Agreement, Clearinghouse, Fare, Operator, Route, Tap }

fn main() {
  agreement = Agreement {
    operators: [Operator { name: "Bus" }, Operator { name: "Metro" }],
    opening_reserve: 0,
    boarding_percent: 40,
    transfer_minutes: 90,
    max_transfers: 2,
    max_ride_minutes: 120,
    repeat_seconds: 60,
  }

  routes = [
    Route { name: "R1", operator: "Bus", typical_km: 2 },
    Route { name: "L1", operator: "Metro", typical_km: 8 },
  ]
  fares = [
    Fare { route: "R1", fare: 8.00, transfer_fare: 3.00 },
    Fare { route: "L1", fare: 5.00, transfer_fare: 2.00 },
  ]

  var house = Clearinghouse.new(agreement, routes, fares)
  start = time.parse("2027-01-04T07:00:00-06:00") else panic("that's a time")
  house.add_tap(Tap { card: "ana", time: start, route: "R1", stop: "", direction: :entry })
  house.add_tap(Tap { card: "ana", time: start + 20m, route: "L1", stop: "", direction: :entry })

  // This prints "Bus 3.20" and "Metro 6.80".
  for line in house.settle().statement.lines { Console.print("{line.name} {line.share()}") }
}
