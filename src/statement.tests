import ./ledger { Charge, Receipt }
import ./sharing { Usage }

// The bus took 100.00, of which it earned 60.00, the metro 20.00 and the reserve 20.00.
fn sample_ledger() -> Ledger {
  var ledger = Ledger.new(3)
  charge = Charge {
    receipts: [Receipt { operator: 0, amount: 100.00 }],
    usages: [
      Usage { operator: 0, boardings: 3, meters: 0 },
      Usage { operator: 1, boardings: 1, meters: 0 },
    ],
    incomplete_rides: 1,
  }

  ledger.book(charge, 100)
  ledger
}

const operators: List<Operator> = [
  Operator { name: "Bus", minimum: 50.00 },
  Operator { name: "Metro", minimum: 50.00 },
  Operator { name: "Cable", minimum: 10.00 },
]

test "the reserve lifts each operator to its minimum, and pays in what it lost" {
  statement = close(sample_ledger(), Ledger.new(3), operators, 100.00)
  expect statement.lines.map(line => line.share()) == [60.00, 50.00, 10.00]
  expect statement.reserve == Reserve { opening: 100.00, added: 20.00, closing: 80.00 }
  expect statement.reserve.paid_out() == 40.00
  expect statement.payments == [
    Payment { from: 0, to: 1, amount: 40.00 },
    Payment { from: 3, to: 1, amount: 10.00 },
    Payment { from: 3, to: 2, amount: 10.00 },
  ]
}

test "a reserve that runs out meets the same part of each shortfall" {
  statement = close(sample_ledger(), Ledger.new(3), operators, 10.00)
  expect statement.lines.map(line => line.top_up) == [0, 22.50, 7.50]
  expect statement.reserve.closing == 0
}

test "a reserve that can't be added to the fares is refused" {
  largest = Amount(Pesos.units(Int.max_value()))
  expect close(sample_ledger(), Ledger.new(3), operators, largest) fails TooLarge {}
}
