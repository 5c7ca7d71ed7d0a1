import ./agreement { Agreement, Operator }
import ./city { minute, terms }
import ./clearinghouse { Clearinghouse, Tap }

test "a settlement is laid out in full" {
  var operators = copy terms.operators
  operators[2] = Operator { name: "Cable", minimum: 1500.00 }
  agreement = Agreement { ..terms, operators, opening_reserve: 1200.00 }
  var house = Clearinghouse.new(agreement, city.routes(), city.fares)
  house.add_tap(Tap { card: "ana", time: minute(0), route: "bus", stop: "", direction: :entry })
  house.add_tap(Tap { card: "beto", time: minute(0), route: "metro", stop: "A", direction: :entry })

  expect text(house.settle()) == """
    Taps                      2
      repeated                0
      exits with no boarding  0
    Journeys                  2
      incomplete              1
    Passes                    0
      never used              0

    Operator  Collected  Earned   Minimum  Shortfall    Top-up     Share
    Buses          8.00    8.00      0.00       0.00      0.00      8.00
    Metro          5.00    0.00      0.00       0.00      0.00      0.00
    Cable          0.00    0.00  1,500.00   1,500.00  1,205.00  1,205.00

    Opening reserve                                1,200.00
      from incomplete journeys and unused passes       5.00
      to guarantees                               -1,205.00
    Closing reserve                                    0.00

    Operator shares         1,213.00
    Change in the reserve  -1,200.00
    Fares collected            13.00

    From       To     Net payment
    Metro      Cable         5.00
    (reserve)  Cable     1,200.00

    """
}

test "with no taps, nothing is due" {
  settlement = Clearinghouse.new(terms, city.routes(), city.fares).settle()
  expect text(settlement).ends_with("\n\nNo payments are due.\n")
}
