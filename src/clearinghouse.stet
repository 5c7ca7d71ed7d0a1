// The library's entry point. Give a Clearinghouse the agreement, routes and fares, add the taps in
// any order, and then call `settle`.

import csv
import ./agreement { Agreement, Name }
import ./charges
import ./journeys
import ./ledger { Ledger }
import ./network { Fare, Network, Route }
import ./problem { Problem }
import ./repeats { Direction, Touch }
import ./statement { Statement }

// `stop` is only read on a route where riders tap out.
pub data Tap { card: Name, time: Moment, route: Name, stop: Text, direction: Direction }

pub Tap is csv.Csv

pub data Counts {
  taps: Size = 0,
  repeated_taps: Size = 0,
  stray_exits: Size = 0,  // These ended no ride.
  journeys: Size = 0,
  incomplete_journeys: Size = 0,
}

pub data Settlement { statement: Statement, counts: Counts }

pub type Clearinghouse { agreement: Agreement, network: Network, cards: Map<Text, Card> = Map() }

data Card { touches: List<Touch> = [] }

pub fn Clearinghouse.new(
  take agreement: Agreement,
  routes: [Route],
  fares: [Fare],
) -> Clearinghouse {
  network = Network.new(agreement.operators, routes, fares)
  Clearinghouse { agreement, network }
}

// A tap that's refused changes nothing.
pub fn Clearinghouse.add_tap(edit self, tap: Tap) {
  route = @network.route_number(tap.route)
  stop = match @network.services[route].measure {
    :typical(_) => 0
    :along(track) => track.find_stop(tap.stop) else fail Problem.unknown_stop(tap.route, tap.stop)
  }

  edit card = @cards.get_or_insert(tap.card, Card {})
  card.touches.push(Touch { at: tap.time, direction: tap.direction, route, stop })
}

pub fn Clearinghouse.settle(self) -> Settlement {
  var ledger = Ledger.new(@agreement.operators.size), counts = Counts {}
  for _, card in @cards { @settle_card(card, edit ledger, edit counts) }

  Settlement {
    statement: statement.close(ledger, @agreement.operators, @agreement.opening_reserve),
    counts,
  }
}

fn Clearinghouse.settle_card(self, card: Card, edit ledger: Ledger, edit counts: Counts) {
  services = @network.services
  touches = repeats.without_repeats(card.touches, @agreement.repeat_window())
  rides = journeys.rides_of(touches, services, @agreement.max_ride())
  counts.taps += card.touches.size
  counts.repeated_taps += card.touches.size - touches.size
  counts.stray_exits += journeys.count_stray_exits(touches, services, @agreement.max_ride())

  for journey in journeys.link(rides, @agreement) {
    ledger.book(charges.for_journey(journey, services), @agreement.boarding_percent)
    counts.journeys += 1
    if not journey.is_complete() { counts.incomplete_journeys += 1 }
  }
}
