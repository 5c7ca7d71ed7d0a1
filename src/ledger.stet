// Adds up who took each fare, and who earned it.

import ./money { Amount, TooLarge }
import ./sharing { Percent, Usage }

// Money that a rider paid to an operator, at a card reader or for a pass.
pub data Receipt { operator: Size, amount: Amount }

// What was paid for one journey or one pass, and the rides that it paid for.
pub data Charge { receipts: List<Receipt>, usages: List<Usage>, incomplete_rides: Size }

pub data Account { collected: Amount = 0, earned: Amount = 0 }

pub type Ledger {
  pub readonly accounts: List<Account>,  // There's one for each operator.
  pub readonly collected: Amount = 0,
  pub readonly to_reserve: Amount = 0,
}
  // Every centavo is held by one operator, and belongs to one operator or to the reserve.
  claim @accounts.sum(account => account.collected.units) == @collected.units
  claim @accounts.sum(account => account.earned.units) + @to_reserve.units == @collected.units

pub fn Ledger.new(operator_count: Size) -> Ledger {
  claim result.accounts.size == operator_count and result.collected == 0

  Ledger { accounts: List.filled(operator_count, Account {}) }
}

pub fn Ledger.book(edit self, charge: Charge, boarding_percent: Percent) {
  claim @accounts.size == old @accounts.size
  claim if fails {
    self == old self
  } else {
    @collected.units == old @collected.units + charge.receipts.sum(paid => paid.amount.units)
  }

  paid = charge.receipts.sum(receipt => i128(receipt.amount.units))
  if paid + @collected.units > Int.max_value() { fail TooLarge {} }
  fare = Amount(money.Pesos.units(Int(paid)))
  division = sharing.divide(fare, charge.usages, charge.incomplete_rides, boarding_percent)

  for receipt in charge.receipts { @accounts[receipt.operator].collected += receipt.amount }
  for at, share in division.shares { @accounts[charge.usages[at].operator].earned += share }
  @to_reserve += division.to_reserve
  @collected += fare
}
