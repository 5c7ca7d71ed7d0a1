import ./city { largest_amount }

fn paid_to_first(amount: Amount) -> List<Posting> { [Posting { operator: 0, amount }] }

test "the ledger keeps who took the money apart from who earned it" {
  var ledger = Ledger.new(2)
  transfer = Booking {
    postings: [Posting { operator: 1, amount: 8.00 }, Posting { operator: 0, amount: 2.00 }],
    usages: [
      Usage { operator: 1, boardings: 1, meters: 2000 },
      Usage { operator: 0, boardings: 1, meters: 8000 },
    ],
    incomplete_rides: 0,
  }

  ledger.book(transfer, 40)
  ledger.book(Booking { postings: paid_to_first(5.00), usages: [], incomplete_rides: 1 }, 40)

  expect ledger.accounts
    == [Account { posted: 7.00, share: 6.80 }, Account { posted: 8.00, share: 3.20 }]
  expect ledger.to_reserve == 5.00
  expect ledger.total == 15.00
}

test "a total that can't be held is refused" {
  var ledger = Ledger.new(1)
  booking = Booking { postings: paid_to_first(largest_amount), usages: [], incomplete_rides: 0 }
  ledger.book(booking, 40)
  expect ledger.book(booking, 40) fails TooLarge {}
}
