// What the reserve has paid an operator early.

import server/scenarios
import ../main {
  Folder, example, example_outcome, operators_header, reduced_example, refused, tables_in,
}

// The example, with these operators' advances.
fn with_advances(advances: [(Str, Str)], opening_reserve: Str = "10.00") -> Folder {
  var folder = example.replacing(:agreement, "10.00", opening_reserve)
  for (name, advance) in advances {
    folder = folder.replacing(:agreement, "\"{name}\"", "\"{name}\", \"advance\": {advance}")
  }

  folder
}

test "an advance has a column, and comes off what the reserve pays" with scenarios {
  expect with_advances([("Teleférico", "6.00")]).report().ends_with("""
    Operator    Collected  Earned  Minimum  Shortfall  Top-up  Share  Advance
    Autobuses        9.00   49.80    50.00       0.20    0.07  49.87     0.00
    Metro          131.00   51.30    80.00      28.70    9.39  60.69     0.00
    Teleférico       3.00   33.90    60.00      26.10    8.54  42.44     6.00

    Opening reserve                                10.00
      from incomplete journeys and unused passes    8.00
      to guarantees                               -18.00
    Closing reserve                                 0.00

    Operator shares        153.00
    Change in the reserve  -10.00
    Fares collected        143.00

    From       To          Net payment
    Metro      Autobuses         40.87
    Metro      Teleférico        29.44
    (reserve)  Teleférico         4.00

    """)
}

test "advances of 0.00 leave the report as it was" with scenarios {
  expect with_advances([("Autobuses", "0.00"), ("Metro", "0.00"), ("Teleférico", "0.00")]).run()
    == example_outcome
}

test "a reserve that has advanced all it had pays nothing more" with scenarios {
  tables = tables_in(with_advances([("Metro", "4.00"), ("Teleférico", "6.00")]).report())
  expect tables[0]
    == "{operators_header} Advance; "
      + "Autobuses 9.00 49.80 50.00 0.20 0.07 49.87 0.00; "
      + "Metro 131.00 51.30 80.00 28.70 9.39 60.69 4.00; "
      + "Teleférico 3.00 33.90 60.00 26.10 8.54 42.44 6.00"
  expect tables[3] == "From To Net payment; Metro Autobuses 40.87; Metro Teleférico 33.44"
}

test "an advance of the whole top-up doesn't lessen the shortfall" with scenarios {
  tables = tables_in(with_advances([("Teleférico", "26.10")], "100.00").report())
  expect tables[0].ends_with("Teleférico 3.00 33.90 60.00 26.10 26.10 60.00 26.10")
  expect tables[1].ends_with("to guarantees -55.00; Closing reserve 53.00")
  expect tables[3]
    == "From To Net payment; "
      + "Metro Autobuses 41.00; Metro Teleférico 10.00; (reserve) Teleférico 20.90"
}

test "a reserve that shrinks is paid, if its advances left it short" with scenarios {
  outcome = with_advances([("Metro", "28.70"), ("Teleférico", "26.10")], "54.80").run()
  expect tables_in(outcome.stdout) == [
    "{operators_header} Advance; Autobuses 9.00 49.80 50.00 0.20 0.20 50.00 0.00; "
      + "Metro 131.00 51.30 80.00 28.70 28.70 80.00 28.70; "
      + "Teleférico 3.00 33.90 60.00 26.10 26.10 60.00 26.10",
    "Opening reserve 54.80; from incomplete journeys and unused passes 8.00; "
      + "to guarantees -55.00; Closing reserve 7.80",
    "Operator shares 190.00; Change in the reserve -47.00; Fares collected 143.00",
    "From To Net payment; Metro Autobuses 41.00; Metro Teleférico 30.90; Metro (reserve) 7.80",
  ]
}

test "the city pays after the reserve has paid the rest of a top-up" with scenarios {
  folder = reduced_example
    .replacing(:agreement, `"opening_reserve": 0.00`, `"opening_reserve": 5.00`)
    .replacing(:agreement, `"Teleférico"`, `"Teleférico", "minimum": 4.00, "advance": 1.50`)
  tables = tables_in(folder.report())
  expect tables[0].ends_with("Teleférico 0.00 0.00 4.00 4.00 4.00 4.00 1.50")
  expect tables[3].ends_with("to guarantees -4.00; Closing reserve 1.00")
  expect tables[4].ends_with("Fares collected 20.01; from the city 5.01")
  expect tables[5]
    == "From To Net payment; "
      + "Autobuses Metro 4.70; (reserve) Metro 2.50; (city) Metro 2.51; (city) Teleférico 2.50"
}

test "an advance above its top-up is shown in full, and the excess is netted" with scenarios {
  tables = tables_in(with_advances([("Teleférico", "10.00")]).report())
  expect tables[0].ends_with("Teleférico 3.00 33.90 60.00 26.10 8.54 42.44 10.00")
  expect tables[3] == "From To Net payment; Metro Autobuses 40.87; Metro Teleférico 29.44"
}

test "an advance above the whole minimum is accepted, and the excess is given back" with scenarios {
  tables = tables_in(with_advances([("Teleférico", "600.00")], "1000.00").report())
  expect tables[0].ends_with("Teleférico 3.00 33.90 60.00 26.10 26.10 60.00 600.00")
  expect tables[1].ends_with("Closing reserve 953.00")
  expect tables[3]
    == "From To Net payment; "
      + "Metro Autobuses 41.00; Metro (reserve) 10.00; Teleférico (reserve) 543.00"
}

test "a negative advance, or more than the reserve opened with, is refused" with scenarios {
  expect with_advances([("Metro", "4.01"), ("Teleférico", "6.00")]).run()
    == refused("the advances add up to more than the opening reserve")
  expect with_advances([("Metro", "-0.01")]).run()
    == refused(`agreement.json: "operators[1].advance": can't be negative`)
}
