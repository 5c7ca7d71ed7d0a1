// Lays a settlement out for people to read.

import unicode
import ./agreement { city_name, reserve_name }
import ./classes { ClassLine }
import ./clearinghouse { Clearinghouse, Settlement }
import ./counts { Counts }
import ./money { Pesos }
import ./statement { Statement, parties }

pub fn text(settlement: Settlement) -> Text {
  statement = settlement.statement
  var sections = List<Text>()
  if settlement.doubtful_passes is some(worth) {
    sections.push("Warning: taps may be missing for passes worth {pesos(worth)}.\n")
  }

  sections += [counts(settlement.counts), operators(statement)]
  if statement.discounts > 0 {
    sections += [by_class(settlement.classes), subsidies(statement)]
  }

  sections += [reserve(statement), balance(statement), payments(statement)]
  sections.join("\n")
}

fn counts(counted: Counts) -> Text {
  var rows: List<List<Text>> = [
    ["Taps", counted.taps.with_commas()],
    ["  repeated", counted.repeated_taps.with_commas()],
    ["  exits with no boarding", counted.stray_exits.with_commas()],
    ["Journeys", counted.journeys.with_commas()],
    ["  incomplete", counted.incomplete_journeys.with_commas()],
    ["Passes", counted.passes.with_commas()],
    ["  never used", counted.unused_passes.with_commas()],
  ]
  if counted.other_journeys > 0 or counted.other_passes > 0 {
    rows.push(["Journeys left to other periods", counted.other_journeys.with_commas()])
    rows.push(["Passes left to other periods", counted.other_passes.with_commas()])
  }

  figures(rows)
}

fn operators(statement: Statement) -> Text {
  var rows: List<List<Text>> = [
    ["Operator", "Collected", "Earned", "Minimum", "Shortfall", "Top-up", "Share"],
  ]
  for line in statement.lines {
    rows.push([
      line.name,
      pesos(line.collected),
      pesos(line.earned),
      pesos(line.minimum),
      pesos(line.shortfall()),
      pesos(line.top_up),
      pesos(line.share()),
    ])
  }

  if statement.lines.any(line => line.advance > 0) {
    rows[0].push("Advance")
    for at, line in statement.lines { rows[at + 1].push(pesos(line.advance)) }
  }

  figures(rows)
}

fn by_class(lines: [ClassLine]) -> Text {
  var rows: List<List<Text>> = [["Class", "Boardings", "Discounts"]]
  for line in lines {
    rows.push([line.name, line.boardings.with_commas(), pesos(line.discounts)])
  }

  figures(rows)
}

fn subsidies(statement: Statement) -> Text {
  var rows: List<List<Text>> = [["Party", "Discounts", "Subsidy"]]
  for line in statement.lines {
    rows.push([line.name, pesos(line.discounts), pesos(line.subsidy)])
  }

  rows.push([reserve_name, pesos(statement.reserve.discounts), pesos(statement.reserve.subsidy)])
  figures(rows)
}

fn reserve(statement: Statement) -> Text {
  figures([
    ["Opening reserve", pesos(statement.reserve.opening)],
    ["  from incomplete journeys and unused passes", pesos(statement.reserve.added)],
    ["  to guarantees", pesos(-Pesos(statement.reserve.paid_out()))],
    ["Closing reserve", pesos(statement.reserve.closing)],
  ])
}

fn balance(statement: Statement) -> Text {
  var rows: List<List<Text>> = [
    ["Operator shares", pesos(statement.lines.sum(line => line.share()))],
    ["Change in the reserve", pesos(statement.reserve.change())],
    ["Fares collected", pesos(statement.collected)],
  ]
  if statement.discounts > 0 { rows.push(["  from the city", pesos(statement.subsidy)]) }
  figures(rows)
}

fn payments(statement: Statement) -> Text {
  if statement.payments.is_empty() { return "No payments are due.\n" }

  names = party_names(statement)
  var rows: List<List<Text>> = [["From", "To", "Net payment"]]
  for payment in statement.payments {
    rows.push([names[payment.from], names[payment.to], pesos(payment.amount)])
  }

  unicode.format_table(rows, [:left, :left, :right])
}

fn party_names(statement: Statement) -> List<Text> {
  parties(statement.lines.size).map(party => match party {
    :operator(at) => statement.lines[at].name
    :reserve => reserve_name
    :city => city_name
  })
}

// No two parties to the payments have the same name, so nobody can pass for another.
pub proof fn parties_have_their_own_names(house: Clearinghouse) {
  claim if house.settle() returns settled {
    names = party_names(settled.statement)
    names.size == settled.statement.lines.size + 2
      and every i in 0..names.size, j in 0..i { names[i] != names[j] }
  }
}

// Each row is a label, and then numbers.
fn figures(rows: [List<Text>]) -> Text {
  unicode.format_table(rows, List.filled_by(rows[0].size, at => if at == 0 {
    unicode.Align.left
  } else {
    :right
  }))
}

fn pesos(amount: Pesos) -> Text { amount.text().with_commas() }
