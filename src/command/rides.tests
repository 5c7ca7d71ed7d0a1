// Which rides a card's taps make, and who earns from them.

import server/scenarios
import ../main { by_bus, count, earnings, example, figure, into_metro, out_of_metro, taps_of }

// What a report says. The amounts are what was earned, and what the reserve got before guarantees.
data Outcome {
  autobuses: Text = "0.00",
  metro: Text = "0.00",
  teleferico: Text = "0.00",
  reserve: Text = "0.00",
  taps: Int,
  repeated: Int = 0,
  stray_exits: Int = 0,
  journeys: Int = 1,
  incomplete: Int = 0,
}

// Settles one card's day in the example city.
fn day_of(taps: [Str], passes: Str = "") -> Outcome {
  report = example.with_rows(:taps, taps_of("ana", taps)).with_rows(:passes, passes).report()
  Outcome {
    autobuses: figure(report, "Autobuses", 1),
    metro: figure(report, "Metro", 1),
    teleferico: figure(report, "Teleférico", 1),
    reserve: figure(report, "from incomplete journeys and unused passes"),
    taps: count(report, "Taps"),
    repeated: count(report, "repeated"),
    stray_exits: count(report, "exits with no boarding"),
    journeys: count(report, "Journeys"),
    incomplete: count(report, "incomplete"),
  }
}

// Missed exits

test "a missed metro exit doesn't cost the bus its part" with scenarios {
  expect day_of([by_bus, into_metro])
    == Outcome { autobuses: "6.00", reserve: "6.00", taps: 2, incomplete: 1 }
}

test "the rides on both sides of a missed exit share the rest of the fare" with scenarios {
  taps = [by_bus, into_metro, "07:40:00,Cable 1,Mercado,entry", "07:50:00,Cable 1,Mirador,exit"]
  expect day_of(taps)
    == Outcome { autobuses: "6.00", teleferico: "4.00", reserve: "5.00", taps: 4, incomplete: 1 }
}

test "a missed exit takes only its own ride's part of a pass" with scenarios {
  taps = [by_bus, into_metro, "18:00:00,Cable 1,Mercado,entry", "18:10:00,Cable 1,Mirador,exit"]
  pass = "P,ana,Metro,100.00,2027-01-04T00:00:00-06:00,2027-01-05T00:00:00-06:00\n"
  expect day_of(taps, pass) == Outcome {
    autobuses: "40.00",
    teleferico: "26.67",
    reserve: "33.33",
    taps: 4,
    journeys: 2,
    incomplete: 1,
  }
}

// Needless exits

test "a bus exit just after a metro boarding doesn't spoil the metro ride" with scenarios {
  expect day_of([by_bus, into_metro, "07:15:30,Ruta 12,,exit", out_of_metro])
    == Outcome { autobuses: "5.28", metro: "6.72", taps: 4 }
}

test "a bus exit that's made again still counts as a repeated tap" with scenarios {
  taps = [by_bus, into_metro, "07:15:30,Ruta 12,,exit", "07:15:35,Ruta 12,,exit", out_of_metro]
  expect day_of(taps) == Outcome { autobuses: "5.28", metro: "6.72", taps: 5, repeated: 1 }
}

// False starts

const steps_out = "07:15:20,Metro,Estadio,exit"

test "a false start doesn't wipe out the real ride, with or without a second entry" with scenarios {
  expect day_of([by_bus, into_metro, steps_out, "07:15:50,Metro,Estadio,entry", out_of_metro])
    == Outcome { autobuses: "5.28", metro: "6.72", taps: 5, repeated: 1 }
  expect day_of([by_bus, into_metro, steps_out, out_of_metro])
    == Outcome { autobuses: "5.28", metro: "6.72", taps: 4 }
}

test "stepping out after a minute is a false start, and a second later it isn't" with scenarios {
  expect day_of([by_bus, into_metro, "07:16:00,Metro,Estadio,exit", out_of_metro])
    == Outcome { autobuses: "5.28", metro: "6.72", taps: 4 }
  expect day_of([by_bus, into_metro, "07:16:01,Metro,Estadio,exit", out_of_metro])
    == Outcome { autobuses: "9.60", metro: "2.40", taps: 4, stray_exits: 1 }
}

test "a false start is timed from the boarding that counts, and not from a repeat" with scenarios {
  taps = [
    by_bus,
    into_metro,
    "07:15:30,Metro,Estadio,entry",
    "07:16:10,Metro,Estadio,exit",
    out_of_metro,
  ]
  expect day_of(taps)
    == Outcome { autobuses: "9.60", metro: "2.40", taps: 5, repeated: 1, stray_exits: 1 }
}

test "an entry after a false start begins a second journey if it's no repeat" with scenarios {
  expect day_of([by_bus, into_metro, steps_out, "07:16:01,Metro,Estadio,entry", out_of_metro])
    == Outcome { autobuses: "9.60", metro: "10.40", taps: 5, journeys: 2 }
}

test "a false start with no later exit is a ride of no distance" with scenarios {
  expect day_of([by_bus, into_metro, steps_out, "07:15:50,Metro,Estadio,entry"])
    == Outcome { autobuses: "9.60", metro: "2.40", taps: 4, repeated: 1 }
}

// Passes that overlap

test "of two passes for the same times, the id that sorts first as text has the rides"
    with scenarios {
  second = "P-10,carla,Autobuses,60.00,2027-01-04T00:00:00-06:00,2027-01-11T00:00:00-06:00\n"
  report = example.replacing(:passes, "P-1", "P-9").adding(:passes, second).report()
  expect count(report, "never used") == 1
  expect earnings(report) == ["27.40", "28.90", "18.70"]
  expect figure(report, "from incomplete journeys and unused passes") == "128.00"
  expect figure(report, "Closing reserve") == "23.00"
}
