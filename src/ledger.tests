import ./city { largest_amount }

fn paid_to_first(amount: Amount) -> List<Receipt> { [Receipt { operator: 0, amount }] }

test "the ledger keeps who took the money apart from who earned it" {
  var ledger = Ledger.new(2)
  transfer = Charge {
    receipts: [Receipt { operator: 1, amount: 8.00 }, Receipt { operator: 0, amount: 2.00 }],
    usages: [
      Usage { operator: 1, boardings: 1, meters: 2000 },
      Usage { operator: 0, boardings: 1, meters: 8000 },
    ],
    incomplete_rides: 0,
  }

  ledger.book(transfer, 40)
  ledger.book(Charge { receipts: paid_to_first(5.00), usages: [], incomplete_rides: 1 }, 40)

  expect ledger.accounts
    == [Account { collected: 7.00, earned: 6.80 }, Account { collected: 8.00, earned: 3.20 }]
  expect ledger.to_reserve == 5.00
  expect ledger.collected == 15.00
}

test "a total that can't be held is refused" {
  var ledger = Ledger.new(1)
  charge = Charge { receipts: paid_to_first(largest_amount), usages: [], incomplete_rides: 0 }
  ledger.book(charge, 40)
  expect ledger.book(charge, 40) fails TooLarge {}
}
