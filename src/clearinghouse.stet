// The library's entry point. Give a Clearinghouse the agreement, routes and fares, add the taps,
// pass sales and cards' classes in any order, and then call `settle`.
//
// This file takes in the records. `settle` is in settlement.stet.

part settlement, books, warning, totals, exit_laws, repeat_laws, proofs/clearinghouse

import csv
import ./agreement { Agreement, city_name, reserve_name }
import ./bookings
import ./classes { CardClass, ClassLine, clash }
import ./counts { Counts }
import ./ids { Id, Name }
import ./journeys { Journey, Ride }
import ./ledger { Booking, Ledger, Posting }
import ./money { Amount, TooLarge }
import ./network { Fare, Network, Route, Service, are_consistent }
import ./passes { Pass }
import ./problem { Problem }
import ./repeats { Direction, Touch }
import ./statement { Statement }
import ./transactions { Figure, LedgerKind, Transaction }
import ./travel

// `stop` is only read on a route where riders tap out.
pub data Tap { card: Id, time: Moment, route: Name, stop: Text, direction: Direction }

pub Tap is csv.Csv

pub type Clearinghouse {
  agreement: Agreement,
  network: Network,
  cards: Map<Text, Card> = Map(),
  passes_by_id: Map<Text, Pass> = Map(),
}
  claim @network.numbers_operators(@agreement.operators)
  claim every operator in @agreement.operators {
    operator.name != reserve_name and operator.name != city_name
  }
  claim @agreement.covers_advances()

  // Every tap can be priced and measured.
  claim every _, card in @cards {
    every touch in card.touches { @network.has_place(touch.route, touch.stop) }
  }

  // Each pass that was sold is on its own card, once, and was sold by one of the operators.
  claim every id, pass in @passes_by_id {
    pass.id == id and card_named(@cards, pass.card).passes.has(pass)
  }
  claim every name, card in @cards {
    every at, pass in card.passes {
      pass.card == name
        and @passes_by_id.get(pass.id) == pass
        and @network.find_operator(pass.seller) is not none
        and every earlier in 0..at { card.passes[earlier].id != pass.id }
    }
  }

  // No card is in two different classes at one instant.
  claim every _, card in @cards {
    every row in card.classes, other in card.classes { not clash(row, other) }
  }

data Card { touches: List<Touch> = [], passes: List<Pass> = [], classes: List<CardClass> = [] }

spec fn card_named(cards: Map<Text, Card>, name: Str) -> Card { cards.get(name) else Card {} }

pub fn Clearinghouse.new(take agreement: Agreement, routes: [Route], fares: [Fare]) -> Clearinghouse
    fails Problem {
  claim succeeds
    == (are_consistent(agreement.operators, routes, fares) and agreement.covers_advances())
  claim if succeeds {
    result.agreement == agreement
      and identical(result.network, Network.new(agreement.operators, routes, fares))
      and result.cards.is_empty()
  }

  network = Network.new(agreement.operators, routes, fares)
  if not agreement.covers_advances() { fail Problem.advances_above_reserve }
  Clearinghouse { agreement, network }
}

// Whether any listed route has a fare for a class.
pub fn Clearinghouse.has_reduced_fares(self) -> Bool { not @network.classes.is_empty() }

// This is none if the network doesn't have the tap's route or stop.
spec fn Tap.touch(self, network: Network) -> Touch? {
  route = try network.find_route(@route)
  service = try network.services.get(route)
  stop: Size = if service.measure is :along(track) { try track.find_stop(@stop) } else { 0 }
  Touch { at: @time, direction: @direction, route, stop }
}

spec fn Clearinghouse.has_terms_of(self, other: Clearinghouse) -> Bool {
  @agreement == other.agreement and identical(@network, other.network)
}

pub fn Clearinghouse.add_tap(edit self, tap: Tap) fails Problem {
  // Only a tap at an unknown place is refused, and that changes nothing.
  claim fails == (tap.touch(old @network) is none)
  claim if fails { identical(self, old self) } else { @has_terms_of(old self) }

  // Any other is added to its own card.
  claim if tap.touch(old @network) is some(touch) {
    every name: Text {
      card_named(@cards, name).touches
          == card_named(old @cards, name).touches + (if name == tap.card { [touch] } else { [] })
        and card_named(@cards, name).passes == card_named(old @cards, name).passes
        and card_named(@cards, name).classes == card_named(old @cards, name).classes
    }
  }

  route = @network.route_number(tap.route)
  stop = match @network.services[route].measure {
    :typical(_) => 0
    :along(track) => track.find_stop(tap.stop) else fail Problem.unknown_stop(tap.route, tap.stop)
  }

  edit card = @cards.get_or_insert(tap.card, Card {})
  card.touches.push(Touch { at: tap.time, direction: tap.direction, route, stop })
}

pub fn Clearinghouse.add_pass(edit self, pass: Pass) fails Problem {
  spec same_id = (old @passes_by_id).get(pass.id)

  // Only an unknown seller, or another pass with its id, has a sale refused.
  claim fails
    == (@network.find_operator(pass.seller) is none or (same_id is some(other) and other != pass))

  // A sale that's refused or reported again changes nothing. A new one is added to its own card.
  claim if fails or same_id == pass {
    identical(self, old self)
  } else {
    @has_terms_of(old self) and every name: Text {
      card_named(@cards, name).passes
          == card_named(old @cards, name).passes + (if name == pass.card { [pass] } else { [] })
        and card_named(@cards, name).touches == card_named(old @cards, name).touches
        and card_named(@cards, name).classes == card_named(old @cards, name).classes
    }
  }

  _ = @network.operator_number(pass.seller)
  if @passes_by_id.get(pass.id) is some(known) {
    if known != pass { fail Problem.two_passes(pass.id) }
    return
  }

  @passes_by_id[pass.id] = pass
  @cards.get_or_insert(pass.card, Card {}).passes.push(pass)
}

pub fn Clearinghouse.add_card_class(edit self, row: CardClass) fails Problem {
  // Only an unknown class, or a second one at some instant, is refused, and that changes nothing.
  claim fails
    == (not @network.classes.has(row.class)
      or any other in card_named(old @cards, row.card).classes { clash(row, other) })
  claim if fails { identical(self, old self) } else { @has_terms_of(old self) }

  // Any other is added to its own card.
  claim if succeeds {
    every name: Text {
      card_named(@cards, name).classes
          == card_named(old @cards, name).classes + (if name == row.card { [row] } else { [] })
        and card_named(@cards, name).touches == card_named(old @cards, name).touches
        and card_named(@cards, name).passes == card_named(old @cards, name).passes
    }
  }

  if not @network.classes.has(row.class) { fail Problem.unknown_class(row.class) }
  if @cards.get(row.card) is some(card)
      and card.classes.first_where(other => row.clashes_with(other)) is some(rival) {
    fail Problem.two_classes(row.card, rival.class, row.class)
  }

  @cards.get_or_insert(row.card, Card {}).classes.push(row)
}
