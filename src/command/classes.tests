// What fares.csv and cards.csv may say of classes, and when cards.csv is needed.

import server/scenarios
import ../main {
  File, example, example_outcome, example_with_classes, figure, january, not_found, reduced_example,
  refused, tables_in,
}

// Reduced fares

test "reduced fares change nothing unless a card that has the class is tapped" with scenarios {
  expect example_with_classes().run() == example_outcome
  expect example_with_classes().adding(:cards, "dora,student,{january}").run() == example_outcome
}

test "a reduced fare that's too high, or given twice, is refused" with scenarios {
  expect reduced_example.adding(:fares, "Cable 1,7.00,3.01,student").run()
    == refused(`the route "Cable 1" has a "student" fare that's above its ordinary one`)
  expect reduced_example.adding(:fares, "Metro,1.00,1.00,senior").run()
    == refused(`the route "Metro" has two "senior" fares`)
}

// Fares for routes that aren't listed

test "a fare for a route that isn't listed is ignored" with scenarios {
  expect example.replacing(:fares, "Metro,", "Tranvía,1.00,1.00\nMetro,").run() == example_outcome
}

test "a fare is ignored even if its route differs from a listed one only by a space"
    with scenarios {
  report = reduced_example.replacing(:fares, "Metro,4.00", "Metro ,4.00").report()
  expect figure(report, "Fares collected") == "21.51"
  expect tables_in(report)[1] == "Class Boardings Discounts; student 1 4.50; senior 1 3.00"
}

// The rows of cards.csv

test "an unknown class, or a second one at some instant, is refused" with scenarios {
  expect reduced_example.adding(:cards, "carla,studnet,{january}").run()
    == refused(`cards.csv: line 4: the class "studnet" has no fare on any listed route`)

  overlap =
    reduced_example.adding(:cards, "ana,senior,2027-01-31T00:00:00-06:00,2027-02-28T00:00:00-06:00")
  expect overlap.run() == refused(
    `cards.csv: line 4: the card "ana" is in the classes "student" and "senior" at the same time`
  )
  expect overlap.replacing(:cards, "01-31", "02-01").run().exit_code == 0
}

test "cards.csv is checked as passes.csv is" with scenarios {
  expect reduced_example.with_file(:cards, "").run()
    == refused(`cards.csv: the header has no column "card"`)
  expect reduced_example.replacing(:cards, "senior", "").run()
    == refused("cards.csv: class: can't be blank, on line 3")
  expect reduced_example.replacing(:cards, "02-01", "01-01").run()
    == refused("cards.csv: valid_until has to be later than valid_from, on line 2")
}

// A file that's forgotten

test "reduced fares need cards.csv, though it may have just the header" with scenarios {
  expect figure(reduced_example.with_rows(:cards, "").report(), "Fares collected") == "24.00"
  expect reduced_example.without(:cards).run() == not_found("cards.csv")
}

test "a reduced fare on a route that isn't listed needs no cards.csv" with scenarios {
  folder = reduced_example.with_file(:fares, ordinary_fares())
    .adding(:fares, "Tranvía,1.00,1.00,student\n")
  expect figure(folder.without(:cards).report(), "Fares collected") == "24.00"

  // One that's there is read all the same.
  expect folder.run()
    == refused(`cards.csv: line 2: the class "student" has no fare on any listed route`)
}

// Any of the routes, listed or not, may have a reduced fare, even one that takes nothing off.
test "only a cards.csv that could give no card a class may be left out" with scenarios {
  forgotten = each(File.all)
  var folder = example_with_classes().with_file(:fares, ordinary_fares()), has_class = false
  for route in ["Tranvía", "Ruta 12", "Metro", "Cable 1"] {
    if each(false, true) {
      folder = folder.adding(:fares, "{route},7.00,3.00,student\n")
      if route != "Tranvía" { has_class = true }
    }
  }

  is_needed = has_class or forgotten != :cards
  expect folder.without(forgotten).run()
    == if is_needed { not_found(forgotten.file_name) } else { example_outcome }
}

// The reduced example's header, and its three rows with no class.
fn ordinary_fares() -> Text { reduced_example.lines(:fares)[..4].join("\n") + "\n" }
