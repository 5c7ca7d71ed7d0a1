// What the city pays toward each party's discounts.

import ./ledger { Ledger }
import ./money { Amount, is_within_a_centavo }

// `part` is what a party gets for its `own` discounts, when the city pays `paid` toward `all`.
pub spec fn is_fair_part(part: Int, own: Int, paid: Int, all: Int) -> Bool {
  part <= own and if paid == all { part == own } else { is_within_a_centavo(part, paid, own, all) }
}

// `operators` has an amount for each account in the ledger.
pub data Subsidy { total: Amount, operators: List<Amount>, reserve: Amount }

pub fn for_discounts(discounts: Ledger, limit: Amount) -> Subsidy {
  spec all = discounts.total.units

  claim result.total.units == min(all, limit.units)
  claim result.operators.sum(part => part.units) + result.reserve.units == result.total.units
  claim result.operators.size == discounts.accounts.size
  claim every at, account in discounts.accounts {
    is_fair_part(result.operators[at].units, account.share.units, result.total.units, all)
  }

  claim is_fair_part(result.reserve.units, discounts.to_reserve.units, result.total.units, all)

  var owed = discounts.accounts.map(account => account.share)
  owed.push(discounts.to_reserve)
  var parts = money.pro_rata(owed, limit)
  reserve = parts.pop() else panic("the reserve has the last part")
  Subsidy { total: min(discounts.total, limit), operators: parts, reserve }
}
