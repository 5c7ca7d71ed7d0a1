// Closes a ledger: funds the guarantees, and works out the net payments.

import ./agreement { Operator }
import ./guarantees { shortfall }
import ./ledger { Ledger }
import ./money { Amount, Pesos, TooLarge, is_within_a_centavo }
import ./payments { Payment, net_received }

// One operator's line in the statement.
pub data Line {
  name: Text,
  collected: Amount,  // What riders paid to it, and it now holds.
  earned: Amount,     // Its part of the fares and passes.
  minimum: Amount,
  top_up: Amount,         // What the reserve pays toward its minimum.
  discounts: Amount = 0,  // Its part of the discounts.
}

pub fn Line.share(self) -> Amount {
  claim result.units == @earned.units + @top_up.units

  @earned + @top_up
}

pub fn Line.shortfall(self) -> Amount {
  claim result.units == lacking(self)

  shortfall(@earned, @minimum)
}

pub data Reserve { opening: Amount, added: Amount, closing: Amount, discounts: Amount = 0 }

pub fn Reserve.change(self) -> Pesos {
  claim result.units == @closing.units - @opening.units

  @closing - @opening
}

pub fn Reserve.paid_out(self) -> Amount {
  claim result.units == @opening.units + @added.units - @closing.units

  @opening + @added - @closing
}

// The parties to a payment are positions in `lines`, and the reserve is the one after the last.
pub type Statement {
  pub readonly collected: Amount,
  pub readonly discounts: Amount,
  pub readonly lines: List<Line>,
  pub readonly reserve: Reserve,
  pub readonly payments: List<Payment>,
}
  // The shares and the change in the reserve equal the fares collected.
  claim @lines.sum(line => line.collected.units) == @collected.units
  claim @lines.sum(line => line.earned.units + line.top_up.units)
      + (@reserve.closing.units - @reserve.opening.units)
    == @collected.units

  // Every centavo of the discounts is one operator's, or the reserve's.
  claim @lines.sum(line => line.discounts.units) + @reserve.discounts.units == @discounts.units

  claim are_guarantees_funded(@lines, @reserve.opening.units + @reserve.added.units)
  claim @lines.sum(line => line.top_up.units)
    == @reserve.opening.units + @reserve.added.units - @reserve.closing.units

  // After the payments, each operator holds its share, and the reserve its closing balance.
  claim every party, line in @lines {
    line.collected.units + net_received(@payments, party) == line.earned.units + line.top_up.units
  }
  claim @reserve.opening.units + net_received(@payments, @lines.size) == @reserve.closing.units

  // Money goes only between those parties.
  claim every payment in @payments { payment.from <= @lines.size and payment.to <= @lines.size }

  // Nobody both pays and receives.
  claim every paid in @payments, received in @payments { paid.from != received.to }

spec fn lacking(line: Line) -> Int { max(line.minimum.units - line.earned.units, 0) }

// Nobody is lifted above its minimum. If what's available covers every shortfall, they're all met,
// and otherwise all of it is spent on meeting the same proportion of each.
spec fn are_guarantees_funded(lines: [Line], available: Int) -> Bool {
  needed = lines.sum(line => lacking(line))
  lines.sum(line => line.top_up.units) == min(needed, available) and every line in lines {
    line.top_up.units <= lacking(line)
      and if needed <= available {
        line.top_up.units == lacking(line)
      } else {
        is_within_a_centavo(line.top_up.units, available, lacking(line), needed)
      }
  }
}

// `ledger` has the fares and passes, and `discounts` has the discounts.
pub fn close(
  ledger: Ledger,
  discounts: Ledger,
  operators: [Operator],
  opening_reserve: Amount,
) -> Statement {
  require operators.size == ledger.accounts.size, operators.size == discounts.accounts.size

  claim fails == (opening_reserve.units + ledger.collected.units > Int.max_value())
  claim if succeeds {
    result.collected == ledger.collected
      and result.discounts == discounts.collected
      and result.reserve.discounts == discounts.to_reserve
      and result.reserve.opening == opening_reserve
      and result.reserve.added == ledger.to_reserve
      and result.lines.size == operators.size
      and every at, line in result.lines {
        line.name == operators[at].name
          and line.minimum == operators[at].minimum
          and line.collected == ledger.accounts[at].collected
          and line.earned == ledger.accounts[at].earned
          and line.discounts == discounts.accounts[at].earned
      }
  }

  // No share or balance can be larger than this sum.
  if opening_reserve.units > Int.max_value() - ledger.collected.units { fail TooLarge {} }

  accounts = ledger.accounts
  shortfalls =
    List.filled_by(accounts.size, at => shortfall(accounts[at].earned, operators[at].minimum))
  available: Amount = opening_reserve + ledger.to_reserve
  top_ups = guarantees.top_ups(shortfalls, available)
  lines = List.filled_by(accounts.size, at => Line {
    name: operators[at].name,
    collected: accounts[at].collected,
    earned: accounts[at].earned,
    minimum: operators[at].minimum,
    top_up: top_ups[at],
    discounts: discounts.accounts[at].earned,
  })

  prove lines.sum(line => line.collected.units) == ledger.collected.units
  prove lines.sum(line => line.earned.units) == ledger.collected.units - ledger.to_reserve.units
  prove lines.sum(line => line.top_up.units) == top_ups.sum(top_up => top_up.units)
  prove lines.sum(line => lacking(line)) == shortfalls.sum(amount => amount.units)

  reserve = Reserve {
    opening: opening_reserve,
    added: ledger.to_reserve,
    closing: available - top_ups.sum(),
    discounts: discounts.to_reserve,
  }

  var balances: List<Pesos> = lines.map(line => line.share() - line.collected)
  balances.push(reserve.change())
  Statement {
    collected: ledger.collected,
    discounts: discounts.collected,
    lines,
    reserve,
    payments: payments.net_payments(balances),
  }
}
