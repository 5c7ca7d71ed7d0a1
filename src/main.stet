// one-fare FOLDER
//
// Reads the planners' files from a folder, settles them, and prints the report. This is the only
// module that reads or writes anything.
import cli
import csv
import io
import json { Json }
import system
import /one_fare {
  Agreement, CardClass, Clearinghouse, Fare, Pass, Problem, Route, Settlement, Tap,
}

// Divides fares and passes among operators, and prints the net payments between them.
data Options {
  // holds agreement.json, routes.json, fares.csv, passes.csv, taps.csv and any cards.csv
  folder: cli.File,
}

Options is cli.Cli { folder as "FOLDER" }

// A mistake in one of the files.
data Invalid { file: Text, reason: Text }

fn read_json<T: Json + Owned>(folder: Path, file: Str) -> T {
  contents = io.read("{folder}/{file}")
  json.decode_strict<T>(contents) catch e { fail Invalid { file, reason: "{e}" } }
}

// Reads a row at a time, since a city's taps can run to gigabytes.
fn each_record<T: csv.Csv + Owned>(
  folder: Path,
  file: Str,
  handle: fn(T) fails Problem,
  optional_columns: [Str] = [],
) {
  options = csv.RecordOptions { allow_missing: optional_columns }
  var rows = csv.named_line_reader(',')
  io.reader("{folder}/{file}").each_line(line => {
    if not has_row(rows.add_line(concat([line, "\n"])), rows, file) { return }
    record = rows.decode<T>(options) catch e { fail Invalid { file, reason: "{e}" } }
    handle(record) catch e { fail Invalid { file, reason: "line {rows.line}: {e}" } }
  })

  // Otherwise an empty file, or one row with no header, would pass for a file with no records.
  for column in csv.column_names<T>() {
    if not rows.names.has(column) and not optional_columns.has(column) {
      fail Invalid { file, reason: "the header has no column \"{column}\"" }
    }
  }
}

// A row has to end on its own line, or two stray quotes would hide all the rows between them.
fn has_row(outcome: csv.LineResult, rows: csv.LineReader, file: Str) -> Bool {
  mistake: csv.ErrorKind = match outcome {
    :row => return true
    :need_input if rows.is_mid_row() => :unclosed_quote
    :need_input => return false
    :invalid(kind) => kind
  }

  fail Invalid { file, reason: "line {rows.line}: {mistake.message()}" }
}

fn settle_folder(folder: Path) -> Settlement {
  terms = read_json<Agreement>(folder, "agreement.json")
  routes = read_json<List<Route>>(folder, "routes.json")
  var fares = List<Fare>()
  each_record<Fare>(folder, "fares.csv", fare => fares.push(fare), optional_columns: ["class"])

  var house = Clearinghouse.new(terms, routes, fares)

  // With reduced fares, a forgotten cards.csv would price everyone as ordinary.
  if house.has_reduced_fares() or io.exists("{folder}/cards.csv") {
    each_record<CardClass>(folder, "cards.csv", row => house.add_card_class(row))
  }

  each_record<Pass>(folder, "passes.csv", pass => house.add_pass(pass))
  each_record<Tap>(folder, "taps.csv", tap => house.add_tap(tap))
  house.settle()
}

// Prints the message on standard error, with any control characters escaped, and returns the code.
fn report_error(exit_code: u8, message: Str) -> u8 {
  io.report(exit_code, "one-fare: {system.unquoted_line(message)}")
}

fn main() -> u8 {
  options = cli.read<Options>("one-fare") catch e { return cli.report(e) }
  settlement = settle_folder(options.folder.path()) catch e {
    return match e {
      io.Error(unreadable) => report_error(2, "{unreadable}")
      Invalid(invalid) => report_error(1, "{invalid.file}: {invalid.reason}")
      else => report_error(1, "{e}")
    }
  }

  io.write_stdout(one_fare.report_text(settlement)) catch e {
    return report_error(3, "the report is incomplete: {e}")
  }

  0
}
