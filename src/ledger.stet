// Adds up who took each fare, and who earned it.

part proofs/ledger

import ./dues { Load }
import ./money { Amount, TooLarge }
import ./sharing { Division, Percent, Usage }

// Money that a rider paid to an operator, at a card reader or for a pass.
pub data Receipt { operator: Size, amount: Amount }

// What was paid for one journey or one pass, and the rides that it paid for.
pub data Charge { receipts: List<Receipt>, usages: List<Usage>, incomplete_rides: Size }

pub spec fn Charge.lists_operators_once(self) -> Bool {
  every i in 0..@usages.size, j in 0..i { @usages[i].operator != @usages[j].operator }
}

pub spec fn Charge.load(self) -> Load {
  Load {
    boardings: @usages.sum(usage => usage.boardings),
    meters: @usages.sum(usage => usage.meters),
  }
}

pub spec fn Charge.load_of(self, operator: Int) -> Load {
  Load {
    boardings: @usages.sum(usage => if usage.operator == operator { usage.boardings } else { 0 }),
    meters: @usages.sum(usage => if usage.operator == operator { usage.meters } else { 0 }),
  }
}

// The centavos that booking this charge gives an operator. It's the real division's figure, so it
// only names that amount. `is_divided_fairly` is what says that it's right.
pub spec fn Charge.share_of(self, operator: Int, percent: Percent) -> Int {
  division = @division(percent) else return 0
  at = @usages.find_where(usage => usage.operator == operator) else return 0
  if at < division.shares.size { division.shares[at].units } else { 0 }
}

pub spec fn Charge.reserve_share(self, percent: Percent) -> Int {
  if @division(percent) is some(division) { division.to_reserve.units } else { 0 }
}

spec fn Charge.division(self, percent: Percent) -> Division? {
  price = dues.price(@receipts)
  if not (0 <= price <= Int.max_value()) { return none }
  try_divide(Amount(money.Pesos.units(price)), self, percent)
}

fn try_divide(fare: Amount, charge: Charge, percent: Percent) -> Division? {
  sharing.divide(fare, charge.usages, charge.incomplete_rides, percent) catch _ { return none }
}

pub spec fn Charge.is_divided_fairly(self, percent: Percent) -> Bool {
  price = dues.price(@receipts)
  dues.is_due_to_reserve(@reserve_share(percent), price, @load(), @incomplete_rides)
    and every operator: Size {
      dues.is_due(
        @share_of(operator, percent),
        price,
        @load_of(operator),
        @load(),
        @incomplete_rides,
        percent,
      )
    }
}

pub data Account { collected: Amount = 0, earned: Amount = 0 }

pub type Ledger {
  pub readonly accounts: List<Account>,  // There's one for each operator.
  pub readonly collected: Amount = 0,
  pub readonly to_reserve: Amount = 0,
}
  // Every centavo is held by one operator, and belongs to one operator or to the reserve.
  claim @accounts.sum(account => account.collected.units) == @collected.units
  claim @accounts.sum(account => account.earned.units) + @to_reserve.units == @collected.units

pub fn Ledger.new(operator_count: Size) -> Ledger {
  claim result.accounts.size == operator_count and result.collected == 0
  claim result.to_reserve == 0 and every account in result.accounts { account == Account {} }

  Ledger { accounts: List.filled(operator_count, Account {}) }
}

pub fn Ledger.book(edit self, charge: Charge, boarding_percent: Percent) {
  proved require charge.lists_operators_once()

  // A charge is refused only if the total, or the weights that divide it, won't fit in 64 bits.
  claim fails
    == (old @collected.units + dues.price(charge.receipts) > Int.max_value()
      or (charge.usages.size > 0
        and 100 * (charge.load().boardings + charge.incomplete_rides) * max(charge.load().meters, 1)
          > Int.max_value()))

  claim @accounts.size == old @accounts.size
  claim if fails {
    self == old self
  } else {
    @collected.units == old @collected.units + charge.receipts.sum(paid => paid.amount.units)
  }

  // Money is booked to the operator that took it, and a share to the one that carried the rider.
  claim if succeeds {
    every operator, before in old @accounts {
      @accounts[operator].collected.units
          == before.collected.units + dues.taken_by(charge.receipts, operator)
        and @accounts[operator].earned.units
          == before.earned.units + charge.share_of(operator, boarding_percent)
    }
  }

  claim if succeeds {
    @to_reserve.units == old @to_reserve.units + charge.reserve_share(boarding_percent)
  }

  claim if succeeds { charge.is_divided_fairly(boarding_percent) }

  paid = charge.receipts.sum(receipt => i128(receipt.amount.units))
  if paid + @collected.units > Int.max_value() { fail TooLarge {} }
  fare = Amount(money.Pesos.units(Int(paid)))
  division = sharing.divide(fare, charge.usages, charge.incomplete_rides, boarding_percent)

  prove charge.division(boarding_percent) == division
  prove every operator: Size {
    dues.is_due(
      charge.share_of(operator, boarding_percent),
      fare.units,
      charge.load_of(operator),
      charge.load(),
      charge.incomplete_rides,
      boarding_percent,
    )
  } by {
    load_is_one_usage(charge, operator)
  }

  for at, receipt in charge.receipts {
    invariant every operator, before in old @accounts {
      @accounts[operator].collected.units
          == before.collected.units + dues.taken_by(charge.receipts[..at], operator)
        and @accounts[operator].earned == before.earned
    }

    @accounts[receipt.operator].collected += receipt.amount
  }

  for at, share in division.shares {
    invariant every operator, before in old @accounts {
      @accounts[operator].collected.units
        == before.collected.units + dues.taken_by(charge.receipts, operator)
    }

    invariant every operator, before in old @accounts {
      @accounts[operator].earned.units
        == before.earned.units
          + if charge.usages.find_where(usage => usage.operator == operator) is some(own)
              and own < at {
                division.shares[own].units
              } else {
                0
              }
    }

    @accounts[charge.usages[at].operator].earned += share
  }

  @to_reserve += division.to_reserve
  @collected += fare
}
