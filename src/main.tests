// Runs the real main on a simulated machine. A test starts from `example` or `reduced_example`,
// edits a copy of it, and runs that. Each rule's tests are together in command/.

import server/scenarios { CommandResult, remove_file, run_command, start_command, write_file }

pub table File | file_name: Str {
  agreement    | "agreement.json"
  routes       | "routes.json"
  fares        | "fares.csv"
  cards        | "cards.csv"
  passes       | "passes.csv"
  taps         | "taps.csv"
}

// The planners' files. Each edit returns a new Folder, so none is left over for the next run.
pub type Folder { files: Map<Text, List<u8>> }

const example_files = embed "../example/"
const reduced_files = embed "../example/reduced/"

pub const example = Folder { files: Map.of(example_files, ((name, bytes)) => (name, bytes)) }

pub const reduced_example = Folder {
  files: Map.of(reduced_files, ((name, bytes)) => (name, bytes)),
}

pub fn Folder.has(self, file: File) -> Bool { @files.has(file.file_name) }
pub fn Folder.contents(self, file: File) -> [u8] { @files[file.file_name] }

pub fn Folder.lines(self, file: File) -> List<Text> {
  @contents(file).utf8_lossy().lines().map(line => copy line)
}

pub fn Folder.with_file(take self, file: File, contents: [u8]) -> Folder {
  @files[file.file_name] = contents
  self
}

pub fn Folder.without(take self, file: File) -> Folder {
  expect @files.swap_remove(file.file_name) is not none
  self
}

// The text has to be there, or a test could pass with no edit made.
pub fn Folder.replacing(self, file: File, before: Str, after: Str) -> Folder {
  expect @contents(file).contains(before)
  @with_file(file, @contents(file).replace(before, after))
}

// Adds rows to the end of a CSV file.
pub fn Folder.adding(self, file: File, rows: Str) -> Folder {
  @with_file(file, concat([@contents(file), rows]))
}

// Leaves a CSV file with its header and just these rows.
pub fn Folder.with_rows(self, file: File, rows: Str) -> Folder {
  @with_file(file, "{@lines(file)[0]}\n{rows}")
}

// Adds a term that the agreement doesn't have yet. `value` is JSON.
pub fn Folder.with_term(self, name: Str, value: Str) -> Folder {
  @replacing(:agreement, `"operators"`, "\"{name}\": {value}, \"operators\"")
}

// The times are in 2027, as in "01-31T23:59:59".
pub fn Folder.with_period(self, from: Str, until: Str) -> Folder {
  @with_term("period", "\{\"from\": \"2027-{from}-06:00\", \"until\": \"2027-{until}-06:00\"}")
}

pub fn Folder.in_january(self) -> Folder { @with_period("01-01T00:00:00", "02-01T00:00:00") }
pub fn Folder.in_february(self) -> Folder { @with_period("02-01T00:00:00", "03-01T00:00:00") }

fn Folder.write(self) {
  for file in File.all {
    path = "city/{file.file_name}"
    if @has(file) { write_file(path, @contents(file)) } else { remove_file(path) }
  }
}

pub fn Folder.run(self, arguments: Str = "city") -> CommandResult {
  var outcome = CommandResult {}
  scenarios.run(main, autostart: false, () => {
    @write()
    outcome = run_command(arguments)
  })

  outcome
}

// What's printed for a folder that has to settle.
pub fn Folder.report(self) -> Text {
  outcome = @run()
  expect (outcome.exit_code, outcome.stderr) == (0, "")
  outcome.stdout
}

// The first example with the second's fares, though no card has a class yet.
pub fn example_with_classes() -> Folder {
  example
    .with_file(:fares, reduced_example.contents(:fares))
    .with_file(:cards, reduced_example.contents(:cards))
    .with_rows(:cards, "")
}

// The last two cells of a row for passes.csv or cards.csv.
pub const january = "2027-01-01T00:00:00-06:00,2027-02-01T00:00:00-06:00"

pub const by_bus = "07:00:00,Ruta 12,,entry"
pub const into_metro = "07:15:00,Metro,Estadio,entry"
pub const out_of_metro = "07:32:00,Metro,Mercado,exit"

// Rows for taps.csv, on January 4. Each tap is `clock,route,stop,direction`.
pub fn taps_of(card: Str, taps: [Str] = [by_bus, into_metro, out_of_metro]) -> Text {
  taps.map(tap => "{card},2027-01-04T{tap[..8]}-06:00{tap[8..]}\n").join("")
}

// The figures in these two reports were checked by hand.
pub const example_outcome = CommandResult { stdout: example.files["report.txt"].utf8_lossy() }

pub const reduced_outcome = CommandResult {
  stdout: reduced_example.files["report.txt"].utf8_lossy(),
}

pub fn refused(message: Str) -> CommandResult {
  CommandResult { exit_code: 1, stderr: "one-fare: {message}\n" }
}

pub fn not_found(file_name: Str) -> CommandResult {
  CommandResult { exit_code: 2, stderr: "one-fare: \"city/{file_name}\": no such file or folder\n" }
}

// A figure from the first row that has this label.
pub fn figure(report: Str, label: Str, column: Int = 0) -> Text {
  rows = report.lines().filter_map(line => line.trim().strip_prefix(label))
  rows[0].words().list()[column]
}

pub fn count(report: Str, label: Str) -> Int {
  figure(report, label).to_int() else panic("it's a count")
}

pub fn earnings(report: Str) -> List<Text> {
  ["Autobuses", "Metro", "Teleférico"].map(name => figure(report, name, 1))
}

// Returns the report's sections after the first, without their padding.
pub fn tables_in(report: Str) -> List<Text> {
  sections = report.split_text("\n\n").list()
  sections[1..].map(section => {
    section.lines().map(line => line.words().list().join(" ")).join("; ")
  })
}

pub const operators_header = "Operator Collected Earned Minimum Shortfall Top-up Share"

test "both examples are settled" with scenarios {
  expect example.run() == example_outcome
  expect reduced_example.run() == reduced_outcome
}

test "a report may have the warning, an advance and discounts all at once" with scenarios {
  report = reduced_example.in_january()
    .replacing(:agreement, `"opening_reserve": 0.00`, `"opening_reserve": 5.00`)
    .replacing(:agreement, `"Teleférico"`, `"Teleférico", "minimum": 40.00, "advance": 2.00`)
    .adding(:passes, "P-1,dora,Metro,30.00,2026-12-20T00:00:00-06:00,2027-01-20T00:00:00-06:00\n")
    .report()
  expect report.starts_with("Warning: taps may be missing for passes worth 30.00.\n\nTaps ")
  expect figure(report, "Teleférico", 4) == "35.00"
  expect figure(report, "Fares collected") == "50.01"

  tables = tables_in(report)
  expect tables[1].starts_with("{operators_header} Advance; ")
  expect tables[2].starts_with("Class Boardings Discounts; ")
  expect tables[3].starts_with("Party Discounts Subsidy; ")
  expect tables[6]
    == "From To Net payment; Autobuses Teleférico 4.70; Metro Teleférico 20.29; "
      + "(reserve) Teleférico 3.00; (city) Teleférico 5.01"
}

test "a missing folder or argument exits with 2" with scenarios {
  expect example.run("town") == CommandResult {
    exit_code: 2,
    stderr: "one-fare: \"town/agreement.json\": no such file or folder\n",
  }

  expect example.run("").exit_code == 2
  expect example.run("--help").stdout.contains("usage")
}

test "a report that can't be written exits with 3" with scenarios {
  scenarios.run(main, autostart: false, () => {
    example.write()
    process = start_command("city")
    process.close_output()
    expect process.wait_for_exit(1m) == 3
  })
}
