// What a period settles, where it may begin and end, and the warning that taps may be missing.

import server/scenarios { CommandResult }
import ../main { count, earnings, example, example_outcome, figure, refused, tables_in }

// What a period settles

test "a period leaves out the pass that's still running, and says so" with scenarios {
  report = example.with_period("01-04T00:00:00", "01-05T00:00:00").report()
  expect report.contains("Journeys left to other periods   0\nPasses left to other periods     1\n")
  expect report.contains("Fares collected         23.00\n")
}

test "a period with no journeys still pays guarantees" with scenarios {
  report = example.in_february().report()
  expect count(report, "Journeys") == 0
  expect figure(report, "to guarantees") == "-10.00"
}

test "a pass counts toward no minimum until it's settled" with scenarios {
  report = example.replacing(:passes, "01-11", "02-03").in_january().report()
  expect tables_in(report)[0].contains("Metro 11.00 6.50 80.00 73.50 ")
}

// The ends of a period

fn off_the_quarter(end: Str) -> CommandResult {
  refused("agreement.json: \"period.{end}\": has to be exactly on a quarter of an hour, in UTC")
}

test "a period that stops just short of midnight is refused" with scenarios {
  until = each("01-31T23:59:59", "01-31T23:59:00", "01-31T23:59:59.999999")
  folder = example.replacing(:passes, "01-11", "02-01")
  expect folder.in_january().run() == example_outcome
  expect folder.with_period("01-01T00:00:00", until).run() == off_the_quarter("until")
}

test "a period may begin on any quarter of an hour, and at no other time" with scenarios {
  folder = example.replacing(:passes, "01-11", "02-01")
  expect folder.with_period("01-01T03:45:00", "02-01T00:00:00").run() == example_outcome
  expect folder.with_period("01-01T00:00:01", "02-01T00:00:00").run() == off_the_quarter("from")
}

test "a period's end is read to the microsecond, and finer digits are dropped" with scenarios {
  expect example.with_period("01-01T00:00:00", "02-01T00:00:00.0000001").run() == example_outcome
  expect example.with_period("01-01T00:00:00", "02-01T00:00:00.000001").run()
    == off_the_quarter("until")
}

// Missing taps

const warning = "Warning: taps may be missing for passes worth 120.00.\n\n"

test "a pass that's settled with only the month's taps has a warning" with scenarios {
  february = example.replacing(:passes, "01-11", "02-03").in_february()
  tap = "carla,2027-02-01T08:00:00-06:00,Ruta 12,,entry\n"

  partial = february.with_rows(:taps, tap).report()
  expect partial.starts_with("{warning}Taps ")
  expect earnings(partial) == ["120.00", "0.00", "0.00"]

  whole = february.adding(:taps, tap).report()
  expect whole.starts_with("Taps ")
  expect earnings(whole) == ["65.14", "32.57", "22.29"]

  empty = february.with_rows(:taps, "").report()
  expect empty.starts_with("{warning}Taps ")
  expect count(empty, "never used") == 1
}

test "the warning is for a period's pass that began over a day before any tap" with scenarios {
  a_day_before = example.replacing(:passes, "01-04T00:00:00", "01-03T07:00:00")
  expect a_day_before.in_january().run() == example_outcome

  earlier = a_day_before.replacing(:passes, "07:00:00", "06:59:59")
  warned = CommandResult { stdout: warning + example_outcome.stdout }
  expect earlier.in_january().run() == warned

  listed_twice = earlier.adding(:passes, earlier.lines(:passes)[1] + "\n")
  expect listed_twice.in_january().run() == warned
  expect listed_twice.run() == example_outcome
  expect listed_twice.replacing(:passes, "01-11", "02-03")
    .in_january()
    .report()
    .starts_with("Taps ")
}
