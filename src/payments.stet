// Turns what each party is owed into payments between them.

import ./money { Amount, Pesos }

// `from` and `to` are positions in the list of balances.
pub data Payment { from: Size, to: Size, amount: Amount }

// What a party receives, less what it pays, in centavos.
pub spec fn net_received(payments: [Payment], party: Int) -> Int {
  payments.sum(payment => {
    (if payment.to == party { payment.amount.units } else { 0 })
      - (if payment.from == party { payment.amount.units } else { 0 })
  })
}

// A balance is positive if that party is owed money, and negative if it holds too much.
pub fn net_payments(balances: [Pesos]) -> List<Payment> {
  proved require balances.sum(balance => balance.units) == 0

  claim every party, balance in balances { net_received(result, party) == balance.units }

  // No money passes through a third party.
  claim every payment in result { goes_from_debtor_to_creditor(payment, balances) }

  var left = copy balances, payments = List<Payment>()
  while left.find_where(balance => balance < 0) is some(from) {
    invariant left.size == balances.size and left.sum(balance => balance.units) == 0
    invariant every party, balance in balances {
      net_received(payments, party) + left[party].units == balance.units
        and min(balance, 0) <= left[party] <= max(balance, 0)
    }

    to = left.find_where(balance => balance > 0) else panic("the balances add up to 0")
    amount = min(-left[from], left[to])
    left[from] += amount
    left[to] -= amount
    payments.push(Payment { from, to, amount })
  }

  payments
}

spec fn goes_from_debtor_to_creditor(payment: Payment, balances: [Pesos]) -> Bool {
  payment.from < balances.size
    and payment.to < balances.size
    and balances[payment.from] < 0 < balances[payment.to]
    and payment.amount > 0
}
