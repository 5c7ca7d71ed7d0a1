import ./agreement { Agreement, Operator }
import ./city { minute, terms }
import ./classes { CardClass }
import ./clearinghouse { Clearinghouse, Tap }
import ./ids { Id, Name }

test "a settlement is laid out in full" {
  var operators = copy terms.operators
  operators[2] = Operator { name: "Cable", minimum: 1500.00 }
  agreement = Agreement { ..terms, operators, opening_reserve: 1200.00 }
  var house = Clearinghouse.new(agreement, city.routes(), city.fares)
  house.add_tap(Tap { card: "ana", time: minute(0), route: "bus", stop: "", direction: :entry })
  house.add_tap(Tap { card: "beto", time: minute(0), route: "metro", stop: "A", direction: :entry })

  expect text(house.settle()) == """
    Taps                      2
      repeated                0
      exits with no boarding  0
    Journeys                  2
      incomplete              1
    Passes                    0
      never used              0

    Operator  Collected  Earned   Minimum  Shortfall    Top-up     Share
    Buses          8.00    8.00      0.00       0.00      0.00      8.00
    Metro          5.00    0.00      0.00       0.00      0.00      0.00
    Cable          0.00    0.00  1,500.00   1,500.00  1,205.00  1,205.00

    Opening reserve                                1,200.00
      from incomplete journeys and unused passes       5.00
      to guarantees                               -1,205.00
    Closing reserve                                    0.00

    Operator shares         1,213.00
    Change in the reserve  -1,200.00
    Fares collected            13.00

    From       To     Net payment
    Metro      Cable         5.00
    (reserve)  Cable     1,200.00

    """
}

test "with no taps, nothing is due" {
  settlement = Clearinghouse.new(terms, city.routes(), city.fares).settle()
  expect text(settlement).ends_with("\n\nNo payments are due.\n")
}

test "a warning comes first, with its amount written as the others are" {
  settlement = Clearinghouse.new(terms, city.routes(), city.fares).settle()
  expect text(Settlement { ..settlement, doubtful_passes: 1234567.80 })
    == "Warning: taps may be missing for passes worth 1,234,567.80.\n\n{text(settlement)}"
}

test "discounts add two tables and a line" {
  agreement = Agreement { ..terms, subsidy_limit: 1.00 }
  var house = Clearinghouse.new(agreement, city.routes(), city.fares + city.reduced_fares)
  taps: List<(Id, Name, Name)> = [
    ("ana", "senior", "metro"),
    ("beto", "student", "bus"),
    ("carla", "senior", "cable"),
  ]
  for (card, class, route) in taps {
    house.add_card_class(CardClass { card, class, valid_from: minute(0), valid_until: minute(1) })
    house.add_tap(Tap { card, time: minute(0), route, stop: "A", direction: :entry })
  }

  // A senior pays the ordinary price on the cable car, so that boarding isn't counted.
  expect text(house.settle()).ends_with("""
    Operator  Collected  Earned  Minimum  Shortfall  Top-up  Share
    Buses          4.01    4.45     0.00       0.00    0.00   4.45
    Metro          0.00    0.00     0.00       0.00    0.00   0.00
    Cable          7.00    0.00     0.00       0.00    0.00   0.00

    Class    Boardings  Discounts
    student          1       3.99
    senior           1       5.00

    Party      Discounts  Subsidy
    Buses           3.99     0.44
    Metro           0.00     0.00
    Cable           0.00     0.00
    (reserve)       5.00     0.56

    Opening reserve                               0.00
      from incomplete journeys and unused passes  7.56
      to guarantees                               0.00
    Closing reserve                               7.56

    Operator shares         4.45
    Change in the reserve   7.56
    Fares collected        12.01
      from the city         1.00

    From    To         Net payment
    Cable   Buses             0.44
    Cable   (reserve)         6.56
    (city)  (reserve)         1.00

    """)
}
