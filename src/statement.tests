import ./agreement { Operator }
import ./city { largest_amount }
import ./ledger { Booking, Posting }
import ./sharing { Usage }

// The bus took 100.00, of which it earned 60.00, the metro 20.00 and the reserve 20.00.
fn sample_ledger() -> Ledger {
  var ledger = Ledger.new(3)
  booking = Booking {
    postings: [Posting { operator: 0, amount: 100.00 }],
    usages: [
      Usage { operator: 0, boardings: 3, meters: 0 },
      Usage { operator: 1, boardings: 1, meters: 0 },
    ],
    incomplete_rides: 1,
  }

  ledger.book(booking, 100)
  ledger
}

const operators: List<Operator> = [
  Operator { name: "Bus", minimum: 50.00 },
  Operator { name: "Metro", minimum: 50.00 },
  Operator { name: "Cable", minimum: 10.00 },
]

fn close_sample(opening_reserve: Amount) -> Statement {
  close(sample_ledger(), Ledger.new(3), Agreement { ..city.terms, operators, opening_reserve })
}

expect shortfall(earned: 70.00, minimum: 100.00) == 30.00
expect shortfall(earned: 170.00, minimum: 100.00) == 0

test "the reserve lifts each operator to its minimum, and pays in what it lost" {
  statement = close_sample(100.00)
  expect statement.lines.map(line => line.share()) == [60.00, 50.00, 10.00]
  expect statement.reserve == Reserve { opening: 100.00, added: 20.00, closing: 80.00 }
  expect statement.reserve.paid_out() == 40.00
  expect statement.payments == [
    Payment { from: 0, to: 1, amount: 40.00 },
    Payment { from: 3, to: 1, amount: 10.00 },
    Payment { from: 3, to: 2, amount: 10.00 },
  ]
}

test "a reserve that runs out meets the same part of each shortfall" {
  statement = close_sample(10.00)
  expect statement.lines.map(line => line.top_up) == [0, 22.50, 7.50]
  expect statement.reserve.closing == 0
}

test "a reserve that can't be added to the fares is refused" {
  expect close_sample(largest_amount) fails TooLarge {}
}

// The discounts are as large as the fares, and are divided alike.
fn close_with_discounts(subsidy_limit: Amount, opening_reserve: Amount = 0) -> Statement {
  terms = Agreement { ..city.terms, operators, opening_reserve, subsidy_limit }
  close(sample_ledger(), sample_ledger(), terms)
}

test "a limit that covers the discounts gives each party its own, and the city pays no more" {
  statement = close_with_discounts(each(100.00, 100.01, largest_amount))
  expect (statement.subsidy, statement.collected) == (100.00, 200.00)
  expect statement.lines.map(line => line.earned) == [120.00, 40.00, 0]
  expect statement.lines.map(line => line.top_up) == [0, 10.00, 10.00]
  expect statement.reserve
    == Reserve { opening: 0, added: 40.00, closing: 20.00, discounts: 20.00, subsidy: 20.00 }
  expect statement.payments == [
    Payment { from: 4, to: 0, amount: 20.00 },
    Payment { from: 4, to: 1, amount: 50.00 },
    Payment { from: 4, to: 2, amount: 10.00 },
    Payment { from: 4, to: 3, amount: 20.00 },
  ]
}

test "a lower limit is paid whole, in one proportion, with the reserve last in a tie" {
  statement = close_with_discounts(50.03)
  expect statement.subsidy == 50.03
  expect statement.lines.map(line => line.subsidy) == [30.02, 10.01, 0]
  expect statement.reserve.subsidy == 10.00
}

test "a subsidy that can't be added to the fares and the reserve is refused" {
  opening = Amount(largest_amount - 100.00)
  expect close_with_discounts(0, opening).collected == 100.00
  expect close_with_discounts(0.01, opening) fails TooLarge {}
}

fn close_with_advances(opening_reserve: Amount, advances: [Amount]) -> Statement {
  var terms = Agreement { ..city.terms, operators, opening_reserve }
  for at, advance in advances { terms.operators[at].advance = advance }
  close(sample_ledger(), Ledger.new(3), terms)
}

test "the reserve owes only the part of a top-up that it hasn't advanced" {
  statement = close_with_advances(100.00, [0, 4.00, 10.00])
  expect statement.lines.map(line => line.top_up) == [0, 30.00, 10.00]
  expect statement.reserve == close_sample(100.00).reserve
  expect statement.payments
    == [Payment { from: 0, to: 1, amount: 40.00 }, Payment { from: 3, to: 1, amount: 6.00 }]
}

test "an advance lifts nobody above its minimum, since the excess is given back" {
  statement = close_with_advances(100.00, [5.00, 0, 25.00])
  expect statement.lines.map(line => line.share()) == [60.00, 50.00, 10.00]
  expect statement.reserve.closing == 80.00
  expect statement.payments == [
    Payment { from: 0, to: 1, amount: 45.00 },
    Payment { from: 2, to: 1, amount: 5.00 },
    Payment { from: 2, to: 3, amount: 10.00 },
  ]
}

test "an advance gets nobody a larger proportion of a reserve that runs out" {
  statement = close_with_advances(10.00, [0, 0, 10.00])
  expect statement.lines.map(line => line.top_up) == [0, 22.50, 7.50]
  expect statement.payments
    == [Payment { from: 0, to: 1, amount: 40.00 }, Payment { from: 2, to: 1, amount: 2.50 }]
}

test "the largest reserve that can be settled may all be advanced" {
  opening = Amount(largest_amount - 100.00)
  expect close_with_advances(opening, [opening, 0, 0]).payments == [
    Payment { from: 0, to: 1, amount: 50.00 },
    Payment { from: 0, to: 2, amount: 10.00 },
    Payment { from: 0, to: 3, amount: opening - 20.00 },
  ]
}
