// Runs the real main on a simulated machine. A test starts from `example` or `reduced_example`,
// edits a copy of it, and runs that. Each rule's tests are together in command/.

import server/scenarios {
  CommandResult, remove_file, run_command, start_command, write_file, read_file,
}

pub table File | file_name: Str {
  agreement    | "agreement.json"
  routes       | "routes.json"
  fares        | "fares.csv"
  cards        | "cards.csv"
  passes       | "passes.csv"
  taps         | "taps.csv"
}

// The planners' files. Each edit returns a new Folder, so none is left over for the next run.
pub type Folder { files: Map<Text, List<u8>> }

const example_files = embed "../example/"
const reduced_files = embed "../example/reduced/"

pub const example = Folder { files: Map.of(example_files, ((name, bytes)) => (name, bytes)) }

pub const reduced_example = Folder {
  files: Map.of(reduced_files, ((name, bytes)) => (name, bytes)),
}

pub fn Folder.has(self, file: File) -> Bool { @files.has(file.file_name) }
pub fn Folder.contents(self, file: File) -> [u8] { @files[file.file_name] }

pub fn Folder.lines(self, file: File) -> List<Text> {
  @contents(file).utf8_lossy().lines().map(line => copy line)
}

pub fn Folder.with_file(take self, file: File, contents: [u8]) -> Folder {
  @files[file.file_name] = contents
  self
}

pub fn Folder.without(take self, file: File) -> Folder {
  expect @files.swap_remove(file.file_name) is not none
  self
}

// The text has to be there, or a test could pass with no edit made.
pub fn Folder.replacing(self, file: File, before: Str, after: Str) -> Folder {
  expect @contents(file).contains(before)
  @with_file(file, @contents(file).replace(before, after))
}

// Adds rows to the end of a CSV file.
pub fn Folder.adding(self, file: File, rows: Str) -> Folder {
  @with_file(file, concat([@contents(file), rows]))
}

// Leaves a CSV file with its header and just these rows.
pub fn Folder.with_rows(self, file: File, rows: Str) -> Folder {
  @with_file(file, "{@lines(file)[0]}\n{rows}")
}

// Adds a term that the agreement doesn't have yet. `value` is JSON.
pub fn Folder.with_term(self, name: Str, value: Str) -> Folder {
  @replacing(:agreement, `"operators"`, "\"{name}\": {value}, \"operators\"")
}

// The times are in 2027, as in "01-31T23:59:59".
pub fn Folder.with_period(self, from: Str, until: Str) -> Folder {
  @with_term("period", "\{\"from\": \"2027-{from}-06:00\", \"until\": \"2027-{until}-06:00\"}")
}

pub fn Folder.in_january(self) -> Folder { @with_period("01-01T00:00:00", "02-01T00:00:00") }
pub fn Folder.in_february(self) -> Folder { @with_period("02-01T00:00:00", "03-01T00:00:00") }

fn Folder.write(self) {
  for file in File.all {
    path = "city/{file.file_name}"
    if @has(file) { write_file(path, @contents(file)) } else { remove_file(path) }
  }
}

pub fn Folder.run(self, arguments: Str = "city") -> CommandResult {
  var outcome = CommandResult {}
  scenarios.run(main, autostart: false, () => {
    @write()
    outcome = run_command(arguments)
  })

  outcome
}

// What's printed for a folder that has to settle.
pub fn Folder.report(self) -> Text {
  outcome = @run()
  expect (outcome.exit_code, outcome.stderr) == (0, "")
  outcome.stdout
}

// The first example with the second's fares, though no card has a class yet.
pub fn example_with_classes() -> Folder {
  example
    .with_file(:fares, reduced_example.contents(:fares))
    .with_file(:cards, reduced_example.contents(:cards))
    .with_rows(:cards, "")
}

// The last two cells of a row for passes.csv or cards.csv.
pub const january = "2027-01-01T00:00:00-06:00,2027-02-01T00:00:00-06:00"

pub const by_bus = "07:00:00,Ruta 12,,entry"
pub const into_metro = "07:15:00,Metro,Estadio,entry"
pub const out_of_metro = "07:32:00,Metro,Mercado,exit"

// Rows for taps.csv, on January 4. Each tap is `clock,route,stop,direction`.
pub fn taps_of(card: Str, taps: [Str] = [by_bus, into_metro, out_of_metro]) -> Text {
  taps.map(tap => "{card},2027-01-04T{tap[..8]}-06:00{tap[8..]}\n").join("")
}

// The figures in these two reports were checked by hand.
pub const example_outcome = CommandResult { stdout: example.files["report.txt"].utf8_lossy() }

pub const reduced_outcome = CommandResult {
  stdout: reduced_example.files["report.txt"].utf8_lossy(),
}

pub fn refused(message: Str) -> CommandResult {
  CommandResult { exit_code: 1, stderr: "one-fare: {message}\n" }
}

pub fn not_found(file_name: Str) -> CommandResult {
  CommandResult { exit_code: 2, stderr: "one-fare: \"city/{file_name}\": no such file or folder\n" }
}

// A figure from the first row that has this label.
pub fn figure(report: Str, label: Str, column: Int = 0) -> Text {
  rows = report.lines().filter_map(line => line.trim().strip_prefix(label))
  rows[0].words().list()[column]
}

pub fn count(report: Str, label: Str) -> Int {
  figure(report, label).to_int() else panic("it's a count")
}

pub fn earnings(report: Str) -> List<Text> {
  ["Autobuses", "Metro", "Teleférico"].map(name => figure(report, name, 1))
}

// Returns the report's sections after the first, without their padding.
pub fn tables_in(report: Str) -> List<Text> {
  sections = report.split_text("\n\n").list()
  sections[1..].map(section => {
    section.lines().map(line => line.words().list().join(" ")).join("; ")
  })
}

pub const operators_header = "Operator Collected Earned Minimum Shortfall Top-up Share"

test "both examples are settled" with scenarios {
  expect example.run() == example_outcome
  expect reduced_example.run() == reduced_outcome
}

test "a report may have the warning, an advance and discounts all at once" with scenarios {
  report = reduced_example.in_january()
    .replacing(:agreement, `"opening_reserve": 0.00`, `"opening_reserve": 5.00`)
    .replacing(:agreement, `"Teleférico"`, `"Teleférico", "minimum": 40.00, "advance": 2.00`)
    .adding(:passes, "P-1,dora,Metro,30.00,2026-12-20T00:00:00-06:00,2027-01-20T00:00:00-06:00\n")
    .report()
  expect report.starts_with("Warning: taps may be missing for passes worth 30.00.\n\nTaps ")
  expect figure(report, "Teleférico", 4) == "35.00"
  expect figure(report, "Fares collected") == "50.01"

  tables = tables_in(report)
  expect tables[1].starts_with("{operators_header} Advance; ")
  expect tables[2].starts_with("Class Boardings Discounts; ")
  expect tables[3].starts_with("Party Discounts Subsidy; ")
  expect tables[6]
    == "From To Net payment; Autobuses Teleférico 4.70; Metro Teleférico 20.29; "
      + "(reserve) Teleférico 3.00; (city) Teleférico 5.01"
}

test "a missing folder or argument exits with 2" with scenarios {
  expect example.run("town") == CommandResult {
    exit_code: 2,
    stderr: "one-fare: \"town/agreement.json\": no such file or folder\n",
  }

  expect example.run("").exit_code == 2
  expect example.run("--help").stdout.contains("usage")
}

test "a report that can't be written exits with 3" with scenarios {
  scenarios.run(main, autostart: false, () => {
    example.write()
    process = start_command("city")
    process.close_output()
    expect process.wait_for_exit(1m) == 3
  })
}

// The tests from here on are still to be moved to command/.

const agreement_json: [u8] = embed "../example/agreement.json"
const routes_json: [u8] = embed "../example/routes.json"
const fares_csv: [u8] = embed "../example/fares.csv"
const passes_csv: [u8] = embed "../example/passes.csv"
const taps_csv: [u8] = embed "../example/taps.csv"

fn with_example(scene: fn()) {
  scenarios.run(main, autostart: false, () => {
    example.write()
    scene()
  })
}

// Runs the command with one change to one file.
fn run_with(file: File, before: Str, after: Str) -> CommandResult {
  write_file("city/{file.file_name}", example.contents(file).replace(before, after))
  outcome = run_command("city")
  write_file("city/{file.file_name}", example.contents(file))
  outcome
}

test "a card may have any characters that show" with scenarios {
  card = each("0", "0412 7730 9921", "04:A2:9F/b", "Muñoz", "Jos\u{e9}", "x\u{301}")
  with_example(() => { expect run_with(:taps, "beto", card) == example_outcome })
}

test "a fare for a route that isn't listed is ignored" with scenarios {
  with_example(() => {
    expect run_with(:fares, "Metro,", "Tranvía,1.00,1.00\nMetro,") == example_outcome
  })
}

// Reduced fares

const reduced_fares = """
  route,fare,transfer_fare,class
  Ruta 12,9.00,4.00,
  Metro,8.00,3.00,
  Cable 1,7.00,3.00,
  Ruta 12,4.50,2.00,student
  Metro,4.00,1.50,student
  Metro,0.00,0.00,senior

  """

fn run_with_fares(more: Str, cards: Str = cards_header) -> CommandResult {
  write_file("city/fares.csv", reduced_fares + more)
  write_file("city/cards.csv", cards)
  run_command("city")
}

test "reduced fares that no card has change nothing" with scenarios {
  with_example(() => { expect run_with_fares("") == example_outcome })
}

test "a reduced fare that's too high, or given twice, is refused" with scenarios {
  with_example(() => {
    expect run_with_fares("Cable 1,7.00,3.01,student")
      == refused(`the route "Cable 1" has a "student" fare that's above its ordinary one`)
    expect run_with_fares("Metro,1.00,1.00,senior")
      == refused(`the route "Metro" has two "senior" fares`)
  })
}

const cards_header = "card,class,valid_from,valid_until\n"
const january_cards = "{cards_header}ana,student,{january}\nbeto,senior,{january}\n"

fn run_with_cards(contents: Str) -> CommandResult { run_with_fares("", contents) }

test "a card that has a class and no taps changes nothing" with scenarios {
  with_example(() => {
    expect run_with_cards(cards_header) == example_outcome
    expect run_with_cards("{cards_header}dora,student,{january}") == example_outcome
  })
}

test "an unknown class, or a second one at some instant, is refused" with scenarios {
  with_example(() => {
    expect run_with_cards("{january_cards}carla,studnet,{january}")
      == refused(`cards.csv: line 4: the class "studnet" has no fare on any listed route`)

    overlap = "{january_cards}ana,senior,2027-01-31T00:00:00-06:00,2027-02-28T00:00:00-06:00"
    expect run_with_cards(overlap) == refused(
      `cards.csv: line 4: the card "ana" is in the classes "student" and "senior" at the same time`
    )
    expect run_with_cards(overlap.replace("01-31", "02-01")).exit_code == 0
  })
}

test "cards.csv is checked as passes.csv is" with scenarios {
  with_example(() => {
    expect run_with_cards("") == refused(`cards.csv: the header has no column "card"`)
    expect run_with_cards(january_cards.replace("beto", "beto "))
      == refused("cards.csv: card: has a space at one end, or an invisible character, on line 3")
    expect run_with_cards(january_cards.replace("senior", ""))
      == refused("cards.csv: class: can't be blank, on line 3")
    expect run_with_cards(january_cards.replace("02-01", "01-01"))
      == refused("cards.csv: valid_until has to be later than valid_from, on line 2")
  })
}

test "a subsidy limit moves nothing without a discount, and can't be negative" with scenarios {
  with_example(() => {
    expect run_with(:agreement, `"operators"`, `"subsidy_limit": 100.00, "operators"`)
      == example_outcome
    expect run_with(:agreement, `"operators"`, `"subsidy_limit": -0.01, "operators"`)
      == refused(`agreement.json: "subsidy_limit": can't be negative`)
  })
}

// The example's city, with reduced fares and an empty reserve. `terms` go into the agreement.
data Trial {
  taps: Text,
  terms: Text = `"subsidy_limit": 100.00,`,
  cards: Text = january_cards,
  passes: Text = "",
  minimum: Text = "0.00",  // Autobuses and Teleférico each have this one.
}

fn Trial.tables(self) -> List<Text> { tables_in(@report()) }

fn Trial.report(self) -> Text {
  agreement = agreement_json
    .replace("50.00", @minimum)
    .replace("60.00", @minimum)
    .replace("80.00", "0.00")
    .replace("10.00", "0.00")
    .replace(`"operators"`, @terms + `"operators"`)
  write_file("city/agreement.json", agreement)
  write_file("city/taps.csv", "card,time,route,stop,direction\n{@taps}")
  write_file("city/passes.csv", "id,card,seller,price,valid_from,valid_until\n{@passes}")
  run_with_cards(@cards).stdout
}

const idle_cable_car = "Teleférico 0.00 0.00 0.00 0.00 0.00 0.00"
const no_other_discounts = "Teleférico 0.00 0.00; (reserve) 0.00 0.00"

const idle_reserve = "Opening reserve 0.00; from incomplete journeys and unused passes 0.00; "
  + "to guarantees 0.00; Closing reserve 0.00"

test "the city makes up a student's discount once, however many taps and rows" with scenarios {
  second_row = each("", "ana,student,2027-01-03T00:00:00-06:00,2027-02-28T00:00:00-06:00")
  taps = taps_of("ana") + taps_of("ana", ["07:00:04,Ruta 12,,entry"])
  with_example(() => {
    expect Trial { taps, cards: january_cards + second_row }.tables() == [
      "{operators_header}; Autobuses 4.50 5.28 0.00 0.00 0.00 5.28; "
        + "Metro 1.50 6.72 0.00 0.00 0.00 6.72; {idle_cable_car}",
      "Class Boardings Discounts; student 2 6.00",
      "Party Discounts Subsidy; Autobuses 2.64 2.64; Metro 3.36 3.36; {no_other_discounts}",
      idle_reserve,
      "Operator shares 12.00; Change in the reserve 0.00; Fares collected 12.00; from the city 6.00",
      "From To Net payment; (city) Autobuses 0.78; (city) Metro 5.22",
    ]
  })
}

test "with no subsidy limit, the operators bear the discount" with scenarios {
  with_example(() => {
    expect Trial { taps: taps_of("beto"), terms: "" }.tables() == [
      "{operators_header}; Autobuses 9.00 3.96 0.00 0.00 0.00 3.96; "
        + "Metro 0.00 5.04 0.00 0.00 0.00 5.04; {idle_cable_car}",
      "Class Boardings Discounts; senior 1 3.00",
      "Party Discounts Subsidy; Autobuses 1.32 0.00; Metro 1.68 0.00; {no_other_discounts}",
      idle_reserve,
      "Operator shares 9.00; Change in the reserve 0.00; Fares collected 9.00; from the city 0.00",
      "From To Net payment; Autobuses Metro 5.04",
    ]
  })
}

test "a limit below the discounts is shared in proportion to them" with scenarios {
  trial = Trial { taps: taps_of("beto") + taps_of("ana"), terms: `"subsidy_limit": 5.01,` }
  with_example(() => {
    expect trial.tables() == [
      "{operators_header}; Autobuses 13.50 8.80 0.00 0.00 0.00 8.80; "
        + "Metro 1.50 11.21 0.00 0.00 0.00 11.21; {idle_cable_car}",
      "Class Boardings Discounts; student 2 6.00; senior 1 3.00",
      "Party Discounts Subsidy; Autobuses 3.96 2.20; Metro 5.04 2.81; {no_other_discounts}",
      idle_reserve,
      "Operator shares 20.01; Change in the reserve 0.00; Fares collected 20.01; from the city 5.01",
      "From To Net payment; Autobuses Metro 4.70; (city) Metro 5.01",
    ]
  })
}

test "a subsidy counts toward a minimum, and the reserve's funds a guarantee" with scenarios {
  taps = taps_of("ana", [by_bus, into_metro])
  with_example(() => {
    expect Trial { taps, terms: `"subsidy_limit": 3.01,`, minimum: "4.00" }.tables() == [
      "{operators_header}; Autobuses 4.50 4.51 4.00 0.00 0.00 4.51; "
        + "Metro 1.50 0.00 0.00 0.00 0.00 0.00; Teleférico 0.00 0.00 4.00 4.00 4.00 4.00",
      "Class Boardings Discounts; student 2 6.00",
      "Party Discounts Subsidy; Autobuses 3.00 1.51; Metro 0.00 0.00; Teleférico 0.00 0.00; "
        + "(reserve) 3.00 1.50",
      "Opening reserve 0.00; from incomplete journeys and unused passes 4.50; "
        + "to guarantees -4.00; Closing reserve 0.50",
      "Operator shares 8.51; Change in the reserve 0.50; Fares collected 9.01; from the city 3.01",
      "From To Net payment; Metro Autobuses 0.01; Metro Teleférico 1.49; "
        + "(city) Teleférico 2.51; (city) (reserve) 0.50",
    ]
  })
}

test "a class that ends during a journey reduces only the boardings before then" with scenarios {
  cards = "{cards_header}ana,student,2027-01-01T00:00:00-06:00,2027-01-04T07:15:00-06:00"
  trial = Trial { taps: taps_of("ana"), cards }
  with_example(() => {
    expect count(trial.report(), "Journeys") == 1
    expect trial.tables()[..3] == [
      "{operators_header}; Autobuses 4.50 5.28 0.00 0.00 0.00 5.28; "
        + "Metro 3.00 6.72 0.00 0.00 0.00 6.72; {idle_cable_car}",
      "Class Boardings Discounts; student 1 4.50",
      "Party Discounts Subsidy; Autobuses 1.98 1.98; Metro 2.52 2.52; {no_other_discounts}",
    ]
  })
}

test "a student's journey on a pass adds nothing to the report" with scenarios {
  with_example(() => {
    expect Trial { taps: taps_of("ana"), passes: "P,ana,Metro,100.00,{january}" }.tables() == [
      "{operators_header}; Autobuses 0.00 44.00 0.00 0.00 0.00 44.00; "
        + "Metro 100.00 56.00 0.00 0.00 0.00 56.00; {idle_cable_car}",
      idle_reserve,
      "Operator shares 100.00; Change in the reserve 0.00; Fares collected 100.00",
      "From To Net payment; Metro Autobuses 44.00",
    ]
  })
}

test "a discount is left to the period in which its journey begins" with scenarios {
  period = `"period": {"from": "2027-01-04T07:15:00-06:00", "until": "2027-02-01T00:00:00-06:00"},`
  with_example(() => {
    expect Trial { taps: taps_of("ana"), terms: period + `"subsidy_limit": 100.00,` }.tables()[1..]
      == [
        idle_reserve,
        "Operator shares 0.00; Change in the reserve 0.00; Fares collected 0.00",
        "No payments are due.",
      ]
  })
}

// Unlike `run_with`, this leaves the file changed.
fn change(file: File, before: Str, after: Str) {
  contents = read_file("city/{file.file_name}") else panic("the example has every file")
  expect contents.contains(before)
  write_file("city/{file.file_name}", contents.replace(before, after))
}

// A file that's forgotten

fn with_reduced_example(scene: fn()) {
  scenarios.run(main, autostart: false, () => {
    for (name, contents) in reduced_files { write_file("city/{name}", contents) }
    scene()
  })
}

fn fares_collected() -> Text {
  outcome = run_command("city")
  expect (outcome.exit_code, outcome.stderr) == (0, "")
  figure(outcome.stdout, "Fares collected")
}

test "reduced fares need cards.csv, though it may have just the header" with scenarios {
  with_reduced_example(() => {
    write_file("city/cards.csv", cards_header)
    expect fares_collected() == "24.00"
    remove_file("city/cards.csv")
    expect run_command("city") == not_found("cards.csv")
  })
}

test "a reduced fare on a route that isn't listed needs no cards.csv" with scenarios {
  listed = "Ruta 12,4.50,2.00,student\nMetro,4.00,1.50,student\nMetro,0.00,0.00,senior"
  with_reduced_example(() => {
    change(:fares, listed, "Tranvía,1.00,1.00,student")

    // One that's there is read all the same.
    expect run_command("city")
      == refused(`cards.csv: line 2: the class "student" has no fare on any listed route`)
    remove_file("city/cards.csv")
    expect fares_collected() == "24.00"
  })
}

// Any of the routes, listed or not, may have a reduced fare, even one that takes nothing off.
test "only a cards.csv that could give no card a class may be left out" with scenarios {
  forgotten = each(File.all.map(file => file.file_name))
  var fares = reduced_fares.lines()[..4].join("\n"), has_class = false
  for route in ["Tranvía", "Ruta 12", "Metro", "Cable 1"] {
    if each(false, true) {
      fares.add("\n{route},7.00,3.00,student")
      if route != "Tranvía" { has_class = true }
    }
  }

  with_example(() => {
    write_file("city/fares.csv", fares)
    write_file("city/cards.csv", cards_header)
    remove_file("city/{forgotten}")
    is_needed = has_class or forgotten != "cards.csv"
    expect run_command("city") == if is_needed { not_found(forgotten) } else { example_outcome }
  })
}
