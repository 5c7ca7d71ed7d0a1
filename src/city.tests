// A small city that several modules' tests share.

import json
import ./agreement { Agreement, Operator }
import ./classes { CardClass }
import ./clearinghouse { Clearinghouse, Settlement, Tap }
import ./ids { Id, Name }
import ./money { Amount, Pesos }
import ./network { Fare, Network, Route }
import ./passes { Pass }

pub const terms = Agreement {
  operators: [Operator { name: "Buses" }, Operator { name: "Metro" }, Operator { name: "Cable" }],
  opening_reserve: 0,
  boarding_percent: 40,
  transfer_minutes: 90,
  max_transfers: 2,
  max_ride_minutes: 120,
  repeat_seconds: 60,
}

// The routes' numbers.
pub const bus = 0
pub const metro = 1
pub const cable = 2
pub const feeder = 3

pub fn routes() -> List<Route> {
  text = `
    [
      {"name": "bus", "operator": "Buses", "typical_km": 2},
      {"name": "metro", "operator": "Metro", "lines": [{"A": 0, "B": 3, "C": 8}]},
      {"name": "cable", "operator": "Cable", "lines": [{"A": 0, "B": 1, "C": 2.5}]},
      {"name": "feeder", "operator": "Buses", "typical_km": 0.7}
    ]
    `
  json.decode_strict<List<Route>>(text)
}

pub const fares: List<Fare> = [
  Fare { route: "bus", fare: 8.00, transfer_fare: 3.00 },
  Fare { route: "metro", fare: 5.00, transfer_fare: 2.00 },
  Fare { route: "cable", fare: 7.00, transfer_fare: 3.50 },
  Fare { route: "feeder", fare: 4.01, transfer_fare: 0 },
]

// A senior's transfer to the bus is no cheaper than anyone else's.
pub const reduced_fares: List<Fare> = [
  Fare { route: "metro", fare: 2.50, transfer_fare: 1.00, class: "student" },
  Fare { route: "metro", fare: 0, transfer_fare: 0, class: "senior" },
  Fare { route: "bus", fare: 4.01, transfer_fare: 1.50, class: "student" },
  Fare { route: "bus", fare: 2.33, transfer_fare: 3.00, class: "senior" },
  Fare { route: "cable", fare: 7.00, transfer_fare: 0.07, class: "senior" },
]

pub const largest_amount = Amount(Pesos.units(Int.max_value()))

pub fn city_network() -> Network { Network.new(terms.operators, routes(), fares) }

// The helpers below take their times in minutes.
pub const one_day = 24 * 60

pub fn minute(count: Int) -> Moment { Moment.epoch() + 1m * count }

pub fn tap_in(at: Int, route: Name, stop: Text = "", card: Id = "ana") -> Tap {
  Tap { card, time: minute(at), route, stop, direction: :entry }
}

pub fn tap_out(at: Int, route: Name, stop: Text, card: Id = "ana") -> Tap {
  Tap { card, time: minute(at), route, stop, direction: :exit }
}

pub fn pass(id: Id, price: Amount, from: Int, until: Int) -> Pass {
  Pass {
    id,
    card: "ana",
    seller: "Cable",
    price,
    valid_from: minute(from),
    valid_until: minute(until),
  }
}

pub fn house_with(
  taps: [Tap],
  sales: [Pass] = [],
  rows: [CardClass] = [],
  agreement: Agreement = terms,
) -> Clearinghouse {
  var house = Clearinghouse.new(agreement, routes(), fares + reduced_fares)
  for tap in taps { house.add_tap(tap) }
  for sale in sales { house.add_pass(sale) }
  for row in rows { house.add_card_class(row) }
  house
}

pub fn settled(
  taps: [Tap],
  sales: [Pass] = [],
  rows: [CardClass] = [],
  agreement: Agreement = terms,
) -> Settlement {
  house_with(taps, sales, rows, agreement).settle()
}
