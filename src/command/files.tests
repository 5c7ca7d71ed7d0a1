// How the command reads the planners' files, and what it says of a mistake in them.

import csv
import server/scenarios
import ../main {
  File, count, example, example_outcome, figure, reduced_example, reduced_outcome, refused,
}

test "a spreadsheet's line endings, mark and quotes change nothing" with scenarios {
  expect example.replacing(:taps, "\n", "\r\n").run() == example_outcome
  expect example.replacing(:taps, "card,", "\u{feff}card,").run() == example_outcome
  expect example.replacing(:taps, "Ruta 12", `"Ruta 12"`).run() == example_outcome
  expect example.replacing(:taps, "07:20:00-06:00", "13:20:00Z").run() == example_outcome
}

test "the columns may come in any order" with scenarios {
  var folder = reduced_example
  for file in [File.fares, :cards, :passes, :taps] {
    rows = folder.lines(file).map(line => line.split(',').list().reversed().join(",") + "\n")
    folder = folder.with_file(file, rows.join(""))
  }

  expect folder.lines(:taps)[0] == "direction,stop,route,time,card"
  expect folder.run() == reduced_outcome
}

test "a mistake is refused with its place, and nothing is printed" with scenarios {
  expect example.replacing(:taps, "Estadio", "Stadium").run()
    == refused(`taps.csv: line 4: the route "Metro" has no stop "Stadium"`)
  expect example.replacing(:taps, "08:10:00-06:00", "08:10:00").run()
    == refused(`taps.csv: time: must be a date and time, such as 2026-01-02T03:04:05Z, on line 8`)
  expect example.replacing(:taps, "beto", "").run()
    == refused(`taps.csv: card: can't be blank, on line 8`)
  expect example.replacing(:taps, "beto", `"beto`).run()
    == refused(`taps.csv: line 8: a quote isn't closed`)
  expect example.replacing(:taps, "Centro,entry", "Centro").run()
    == refused(`taps.csv: line 8: a row has a different number of cells than the header`)
  expect example.replacing(:fares, "9.00", "9.005").run()
    == refused(`fares.csv: fare: must be a number with at most 2 decimal places, on line 2`)
  expect example.replacing(:fares, "9.00", "-9.00").run()
    == refused(`fares.csv: fare: can't be negative, on line 2`)
  expect example.replacing(:fares, "Ruta 12", "Ruta 21").run()
    == refused(`the route "Ruta 12" has no fare`)
  expect example.replacing(:passes, "01-11", "01-04").run()
    == refused(`passes.csv: valid_until has to be later than valid_from, on line 2`)
  expect example.replacing(:passes, "id,card,seller,price,valid_from,valid_until\n", "").run()
    == refused(`passes.csv: the header has no column "id"`)
  expect example.replacing(:passes, "120.00", "92233720368547758.07").run()
    == refused("the amounts or distances are too large to add up")
  expect example.replacing(:agreement, ": 40", ": 101").run()
    == refused(`agreement.json: "boarding_percent": must be 0 to 100`)
  expect example.replacing(:agreement, `"minimum": 80`, `"minimun": 80`).run() == refused(
    `agreement.json: "operators[1]": line 4: minimun isn't allowed here. Did you mean minimum?`
  )
  expect example.replacing(:routes, `, "typical_km": 4`, "").run()
    == refused(`routes.json: "[0]": needs either typical_km or lines, and not both`)
}

test "only the first mistake is reported, and the passes are read before the taps" with scenarios {
  expect example.replacing(:taps, "Estadio", "Stadium").replacing(:passes, "Metro", "Tienda").run()
    == refused(`passes.csv: line 2: the agreement has no operator "Tienda"`)
}

test "a mistake in the fares is reported before a missing cards.csv" with scenarios {
  expect reduced_example.without(:cards).replacing(:fares, "Metro,4.00", "Metro,8.01").run()
    == refused(`the route "Metro" has a "student" fare that's above its ordinary one`)
}

test "a distance may be 40,000 km, and no more" with scenarios {
  expect example.replacing(:routes, `"Mercado": 6`, `"Mercado": 40000`).run().exit_code == 0
  expect example.replacing(:routes, `"Mercado": 6`, `"Mercado": 40000.001`).run()
    == refused(`routes.json: "[1].lines[0].*, line 4": must be 0 to 40000`)
  expect example.replacing(:routes, `"typical_km": 4`, `"typical_km": 40000.001`).run()
    == refused(`routes.json: "[0].typical_km": must be 0 to 40000`)
}

test "two stray quotes don't swallow the taps between them" with scenarios {
  opened = example.replacing(:taps, "ana,2027-01-04T07:20", `"ana,2027-01-04T07:20`)
  expect opened.replacing(:taps, "beto", `beto"`).run()
    == refused("taps.csv: line 4: a quote isn't closed")
}

test "no cell of any file takes in the lines below it" with scenarios {
  file = each(File.fares, File.passes, File.taps)

  // A column that the command doesn't read could hide rows too.
  var rows = example.lines(file).map(line => csv.rows("{line},note", ',')[0])
  column = each(0..rows[0].size)
  opened = each(0..rows.size)
  closed = each(opened..rows.size)
  rows[opened][column].insert(0, `"`)
  rows[closed][column].add(`"`)

  outcome = example.with_file(file, rows.map(row => row.join(",")).join("\n")).run()
  unclosed = refused("{file.file_name}: line {opened + 1}: a quote isn't closed")
  expect outcome == if closed == opened { example_outcome } else { unclosed }
}

test "a file that's cut off between two rows passes for a whole one" with scenarios {
  only_ana = example.lines(:taps)[..7].join("\n") + "\n"
  report = example.with_file(:taps, only_ana).report()
  expect report.starts_with("Taps ")
  expect (count(report, "Taps"), count(report, "never used")) == (6, 1)
  expect figure(report, "Fares collected") == "135.00"

  top_ups = ["Autobuses", "Metro", "Teleférico"].map(name => figure(report, name, 4))
  expect top_ups == ["33.43", "54.60", "41.97"]
}

// Changes one byte of a file, or cuts the file off there.
test "a damaged file is settled or refused, and never crashes" (position: u16, new_byte: u8?)
    with scenarios {
  folder = each(example, reduced_example)
  file = each(File.all.filter(file => folder.has(file)))
  var damaged = copy folder.contents(file)
  index = Int(position) % damaged.size
  if new_byte is some(byte) { damaged[index] = byte } else { damaged.truncate(index) }

  outcome = folder.with_file(file, damaged).run()
  ending = (outcome.exit_code, outcome.stdout.is_empty(), outcome.stderr.is_empty())
  expect ending is (0, false, true) | (1, true, false)
}
