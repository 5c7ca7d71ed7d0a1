// How discounts are divided, and what the city pays toward them.

import server/scenarios
import ../main {
  Folder, by_bus, count, example, example_outcome, into_metro, january, operators_header,
  reduced_example, refused, tables_in, taps_of,
}

// The reduced example with just these taps. In it, ana is a student and beto a senior.
fn with_taps(taps: Str, subsidy_limit: Str = "100.00") -> Folder {
  reduced_example.with_rows(:taps, taps).replacing(:agreement, "5.01", subsidy_limit)
}

const idle_cable_car = "Teleférico 0.00 0.00 0.00 0.00 0.00 0.00"
const no_other_discounts = "Teleférico 0.00 0.00; (reserve) 0.00 0.00"

const idle_reserve = "Opening reserve 0.00; from incomplete journeys and unused passes 0.00; "
  + "to guarantees 0.00; Closing reserve 0.00"

test "a subsidy limit moves nothing without a discount, and can't be negative" with scenarios {
  expect example.with_term("subsidy_limit", "100.00").run() == example_outcome
  expect example.with_term("subsidy_limit", "-0.01").run()
    == refused(`agreement.json: "subsidy_limit": can't be negative`)
}

test "the city makes up a student's discount once, however many taps and rows" with scenarios {
  second_row = each("", "ana,student,2027-01-03T00:00:00-06:00,2027-02-28T00:00:00-06:00")
  taps = taps_of("ana") + taps_of("ana", ["07:00:04,Ruta 12,,entry"])
  expect tables_in(with_taps(taps).adding(:cards, second_row).report()) == [
    "{operators_header}; Autobuses 4.50 5.28 0.00 0.00 0.00 5.28; "
      + "Metro 1.50 6.72 0.00 0.00 0.00 6.72; {idle_cable_car}",
    "Class Boardings Discounts; student 2 6.00",
    "Party Discounts Subsidy; Autobuses 2.64 2.64; Metro 3.36 3.36; {no_other_discounts}",
    idle_reserve,
    "Operator shares 12.00; Change in the reserve 0.00; Fares collected 12.00; from the city 6.00",
    "From To Net payment; (city) Autobuses 0.78; (city) Metro 5.22",
  ]
}

test "with no subsidy limit, the operators bear the discount" with scenarios {
  folder = with_taps(taps_of("beto")).replacing(:agreement, `"subsidy_limit": 100.00,`, "")
  expect tables_in(folder.report()) == [
    "{operators_header}; Autobuses 9.00 3.96 0.00 0.00 0.00 3.96; "
      + "Metro 0.00 5.04 0.00 0.00 0.00 5.04; {idle_cable_car}",
    "Class Boardings Discounts; senior 1 3.00",
    "Party Discounts Subsidy; Autobuses 1.32 0.00; Metro 1.68 0.00; {no_other_discounts}",
    idle_reserve,
    "Operator shares 9.00; Change in the reserve 0.00; Fares collected 9.00; from the city 0.00",
    "From To Net payment; Autobuses Metro 5.04",
  ]
}

test "a limit below the discounts is shared in proportion to them" with scenarios {
  folder = with_taps(taps_of("beto") + taps_of("ana"), subsidy_limit: "5.01")
  expect tables_in(folder.report()) == [
    "{operators_header}; Autobuses 13.50 8.80 0.00 0.00 0.00 8.80; "
      + "Metro 1.50 11.21 0.00 0.00 0.00 11.21; {idle_cable_car}",
    "Class Boardings Discounts; student 2 6.00; senior 1 3.00",
    "Party Discounts Subsidy; Autobuses 3.96 2.20; Metro 5.04 2.81; {no_other_discounts}",
    idle_reserve,
    "Operator shares 20.01; Change in the reserve 0.00; Fares collected 20.01; from the city 5.01",
    "From To Net payment; Autobuses Metro 4.70; (city) Metro 5.01",
  ]
}

test "a subsidy counts toward a minimum, and the reserve's funds a guarantee" with scenarios {
  folder = with_taps(taps_of("ana", [by_bus, into_metro]), subsidy_limit: "3.01")
    .replacing(:agreement, `"Autobuses"`, `"Autobuses", "minimum": 4.00`)
    .replacing(:agreement, `"Teleférico"`, `"Teleférico", "minimum": 4.00`)
  expect tables_in(folder.report()) == [
    "{operators_header}; Autobuses 4.50 4.51 4.00 0.00 0.00 4.51; "
      + "Metro 1.50 0.00 0.00 0.00 0.00 0.00; Teleférico 0.00 0.00 4.00 4.00 4.00 4.00",
    "Class Boardings Discounts; student 2 6.00",
    "Party Discounts Subsidy; Autobuses 3.00 1.51; Metro 0.00 0.00; Teleférico 0.00 0.00; "
      + "(reserve) 3.00 1.50",
    "Opening reserve 0.00; from incomplete journeys and unused passes 4.50; "
      + "to guarantees -4.00; Closing reserve 0.50",
    "Operator shares 8.51; Change in the reserve 0.50; Fares collected 9.01; from the city 3.01",
    "From To Net payment; Metro Autobuses 0.01; Metro Teleférico 1.49; "
      + "(city) Teleférico 2.51; (city) (reserve) 0.50",
  ]
}

test "a class that ends during a journey reduces only the boardings before then" with scenarios {
  row = "ana,student,2027-01-01T00:00:00-06:00,2027-01-04T07:15:00-06:00"
  report = with_taps(taps_of("ana")).with_rows(:cards, row).report()
  expect count(report, "Journeys") == 1
  expect tables_in(report)[..3] == [
    "{operators_header}; Autobuses 4.50 5.28 0.00 0.00 0.00 5.28; "
      + "Metro 3.00 6.72 0.00 0.00 0.00 6.72; {idle_cable_car}",
    "Class Boardings Discounts; student 1 4.50",
    "Party Discounts Subsidy; Autobuses 1.98 1.98; Metro 2.52 2.52; {no_other_discounts}",
  ]
}

test "a student's journey on a pass adds nothing to the report" with scenarios {
  folder = with_taps(taps_of("ana")).adding(:passes, "P,ana,Metro,100.00,{january}")
  expect tables_in(folder.report()) == [
    "{operators_header}; Autobuses 0.00 44.00 0.00 0.00 0.00 44.00; "
      + "Metro 100.00 56.00 0.00 0.00 0.00 56.00; {idle_cable_car}",
    idle_reserve,
    "Operator shares 100.00; Change in the reserve 0.00; Fares collected 100.00",
    "From To Net payment; Metro Autobuses 44.00",
  ]
}

test "a discount is left to the period in which its journey begins" with scenarios {
  folder = with_taps(taps_of("ana")).with_period("01-04T07:15:00", "02-01T00:00:00")
  expect tables_in(folder.report())[1..] == [
    idle_reserve,
    "Operator shares 0.00; Change in the reserve 0.00; Fares collected 0.00",
    "No payments are due.",
  ]
}
