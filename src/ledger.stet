// Adds up amounts by the operator where each arose, and by who has a share of it. A settlement has
// one ledger for what riders paid, and another for their discounts.

part proofs/ledger

import ./dues { Load }
import ./money { Amount, TooLarge }
import ./sharing { Division, Percent, Usage }

// An amount that an operator took for a boarding or a pass, or took off a boarding's ordinary
// price.
pub data Posting { operator: Size, amount: Amount }

// One fare, pass or discount, and the rides that it's divided over.
pub data Booking { postings: List<Posting>, usages: List<Usage>, incomplete_rides: Size }

pub spec fn Booking.lists_operators_once(self) -> Bool {
  every i in 0..@usages.size, j in 0..i { @usages[i].operator != @usages[j].operator }
}

pub spec fn Booking.load(self) -> Load {
  Load {
    boardings: @usages.sum(usage => usage.boardings),
    meters: @usages.sum(usage => usage.meters),
  }
}

pub spec fn Booking.load_of(self, operator: Int) -> Load {
  Load {
    boardings: @usages.sum(usage => if usage.operator == operator { usage.boardings } else { 0 }),
    meters: @usages.sum(usage => if usage.operator == operator { usage.meters } else { 0 }),
  }
}

// The centavos that this booking gives an operator. It's the real division's figure, so it
// only names that amount. `is_divided_fairly` is what says that it's right.
pub spec fn Booking.share_of(self, operator: Int, percent: Percent) -> Int {
  division = @division(percent) else return 0
  at = @usages.find_where(usage => usage.operator == operator) else return 0
  if at < division.shares.size { division.shares[at].units } else { 0 }
}

pub spec fn Booking.reserve_share(self, percent: Percent) -> Int {
  if @division(percent) is some(division) { division.to_reserve.units } else { 0 }
}

spec fn Booking.division(self, percent: Percent) -> Division? {
  amount = dues.total(@postings)
  if not (0 <= amount <= Int.max_value()) { return none }
  try_divide(Amount(money.Pesos.units(amount)), self, percent)
}

fn try_divide(amount: Amount, booking: Booking, percent: Percent) -> Division? {
  sharing.divide(amount, booking.usages, booking.incomplete_rides, percent) catch _ { return none }
}

pub spec fn Booking.is_divided_fairly(self, percent: Percent) -> Bool {
  amount = dues.total(@postings)
  dues.is_due_to_reserve(@reserve_share(percent), amount, @load(), @incomplete_rides)
    and every operator: Size {
      dues.is_due(
        @share_of(operator, percent),
        amount,
        @load_of(operator),
        @load(),
        @incomplete_rides,
        percent,
      )
    }
}

// `posted` adds up an operator's own postings, and `share` its parts of all the bookings.
pub data Account { posted: Amount = 0, share: Amount = 0 }

pub type Ledger {
  pub readonly accounts: List<Account>,  // There's one for each operator.
  pub readonly total: Amount = 0,
  pub readonly to_reserve: Amount = 0,
}
  // Every centavo is posted to one operator, and belongs to one operator or to the reserve.
  claim @accounts.sum(account => account.posted.units) == @total.units
  claim @accounts.sum(account => account.share.units) + @to_reserve.units == @total.units

pub fn Ledger.new(operator_count: Size) -> Ledger {
  claim result.accounts.size == operator_count and result.total == 0
  claim result.to_reserve == 0 and every account in result.accounts { account == Account {} }

  Ledger { accounts: List.filled(operator_count, Account {}) }
}

pub fn Ledger.book(edit self, booking: Booking, boarding_percent: Percent) {
  proved require booking.lists_operators_once()

  // A booking is refused only if the total, or the weights that divide it, won't fit in 64 bits.
  claim fails
    == (old @total.units + dues.total(booking.postings) > Int.max_value()
      or (booking.usages.size > 0
        and 100 * (booking.load().boardings + booking.incomplete_rides)
            * max(booking.load().meters, 1)
          > Int.max_value()))

  claim @accounts.size == old @accounts.size
  claim if fails {
    self == old self
  } else {
    @total.units == old @total.units + booking.postings.sum(posting => posting.amount.units)
  }

  // Each posting goes to its own operator, and a share to the one that carried the rider.
  claim if succeeds {
    every operator, before in old @accounts {
      @accounts[operator].posted.units
          == before.posted.units + dues.posted_to(booking.postings, operator)
        and @accounts[operator].share.units
          == before.share.units + booking.share_of(operator, boarding_percent)
    }
  }

  claim if succeeds {
    @to_reserve.units == old @to_reserve.units + booking.reserve_share(boarding_percent)
  }

  claim if succeeds { booking.is_divided_fairly(boarding_percent) }

  centavos = booking.postings.sum(posting => i128(posting.amount.units))
  if centavos + @total.units > Int.max_value() { fail TooLarge {} }
  amount = Amount(money.Pesos.units(Int(centavos)))
  division = sharing.divide(amount, booking.usages, booking.incomplete_rides, boarding_percent)

  prove booking.division(boarding_percent) == division
  prove every operator: Size {
    dues.is_due(
      booking.share_of(operator, boarding_percent),
      amount.units,
      booking.load_of(operator),
      booking.load(),
      booking.incomplete_rides,
      boarding_percent,
    )
  } by {
    load_is_one_usage(booking, operator)
  }

  for at, posting in booking.postings {
    invariant every operator, before in old @accounts {
      @accounts[operator].posted.units
          == before.posted.units + dues.posted_to(booking.postings[..at], operator)
        and @accounts[operator].share == before.share
    }

    @accounts[posting.operator].posted += posting.amount
  }

  for at, share in division.shares {
    invariant every operator, before in old @accounts {
      @accounts[operator].posted.units
        == before.posted.units + dues.posted_to(booking.postings, operator)
    }

    invariant every operator, before in old @accounts {
      @accounts[operator].share.units
        == before.share.units
          + if booking.usages.find_where(usage => usage.operator == operator) is some(own)
              and own < at {
                division.shares[own].units
              } else {
                0
              }
    }

    @accounts[booking.usages[at].operator].share += share
  }

  @to_reserve += division.to_reserve
  @total += amount
}
