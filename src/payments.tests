test "those who hold too much pay those who are owed" {
  expect net_payments([-10.00, 4.00, 0, -1.50, 7.50]) == [
    Payment { from: 0, to: 1, amount: 4.00 },
    Payment { from: 0, to: 4, amount: 6.00 },
    Payment { from: 3, to: 4, amount: 1.50 },
  ]
}

expect net_payments([0, 0]).is_empty()

test "there are fewer payments than parties" (centavos: List<i16>) {
  var balances = centavos.map(each_balance => Pesos.units(each_balance))
  balances.push(-balances.sum())
  expect net_payments(balances).size < balances.size
}
