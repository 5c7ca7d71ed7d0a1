// Closes the ledgers: adds the subsidy, funds the guarantees, and works out the net payments.

import ./agreement { Agreement }
import ./ledger { Ledger }
import ./money { Amount, Pesos, TooLarge, is_within_a_centavo }
import ./payments { Payment, net_received }
import ./subsidy { is_fair_part }

// One operator's line in the statement.
pub data Line {
  name: Text,
  collected: Amount,  // What riders paid to it, and it now holds.
  earned: Amount,     // Its part of the fares and passes, and its subsidy.
  minimum: Amount,
  top_up: Amount,         // What the reserve pays toward its minimum.
  discounts: Amount = 0,  // Its part of the discounts.
  subsidy: Amount = 0,    // What the city pays toward them.
  advance: Amount = 0,    // What the reserve paid it early. It gives back any that's over `top_up`.
}

pub fn Line.share(self) -> Amount {
  claim result.units == @earned.units + @top_up.units

  @earned + @top_up
}

pub fn Line.shortfall(self) -> Amount {
  claim result.units == lacking(self)

  shortfall(@earned, @minimum)
}

fn shortfall(earned: Amount, minimum: Amount) -> Amount {
  claim earned.units + result.units == max(earned.units, minimum.units)

  if earned < minimum { minimum - earned } else { 0 }
}

// `added` includes its subsidy.
pub data Reserve {
  opening: Amount,
  added: Amount,
  closing: Amount,
  discounts: Amount = 0,
  subsidy: Amount = 0,
}

pub fn Reserve.change(self) -> Pesos {
  claim result.units == @closing.units - @opening.units

  @closing - @opening
}

pub fn Reserve.paid_out(self) -> Amount {
  claim result.units == @opening.units + @added.units - @closing.units

  @opening + @added - @closing
}

pub type Party = operator(line: Size) | reserve | city

// Everyone who may pay or be paid. A payment's `from` and `to` are positions in this list.
pub fn parties(operator_count: Size) -> List<Party> {
  claim result.size == operator_count + 2
  claim every at in 0..operator_count { result[at] == :operator(at) }
  claim result[operator_count] == :reserve and result[operator_count + 1] == :city

  List.filled_by(operator_count, at => Party.operator(at)) + [Party.reserve, Party.city]
}

// The parties to a payment are positions in `lines`. The reserve is the one after the last, and
// the city the one after that. `collected` includes the subsidy.
pub type Statement {
  pub readonly collected: Amount,
  pub readonly discounts: Amount,
  pub readonly subsidy: Amount,
  pub readonly lines: List<Line>,
  pub readonly reserve: Reserve,
  pub readonly payments: List<Payment>,
}
  // The shares and the change in the reserve equal the fares collected.
  claim @lines.sum(line => line.collected.units) + @subsidy.units == @collected.units
  claim @lines.sum(line => line.earned.units + line.top_up.units)
      + (@reserve.closing.units - @reserve.opening.units)
    == @collected.units

  // Every centavo of the discounts and the subsidy is one operator's, or the reserve's.
  claim @lines.sum(line => line.discounts.units) + @reserve.discounts.units == @discounts.units
  claim @lines.sum(line => line.subsidy.units) + @reserve.subsidy.units == @subsidy.units

  // Every party gets the same proportion of its discounts, and never more than them.
  claim every line in @lines {
    is_fair_part(line.subsidy.units, line.discounts.units, @subsidy.units, @discounts.units)
  }
  claim is_fair_part(
    @reserve.subsidy.units, @reserve.discounts.units, @subsidy.units, @discounts.units,
  )

  claim are_guarantees_funded(@lines, @reserve.opening.units + @reserve.added.units)
  claim @lines.sum(line => line.top_up.units)
    == @reserve.opening.units + @reserve.added.units - @reserve.closing.units

  // After the advances and the payments, each operator holds its share, and the reserve its closing
  // balance.
  claim every party, line in @lines {
    line.collected.units + line.advance.units + net_received(@payments, party)
      == line.earned.units + line.top_up.units
  }
  claim @reserve.opening.units - advanced(@lines) + net_received(@payments, @lines.size)
    == @reserve.closing.units

  // The advances didn't overdraw the reserve.
  claim advanced(@lines) <= @reserve.opening.units

  // The city has paid just the subsidy.
  claim net_received(@payments, @lines.size + 1) == -@subsidy.units

  // Money goes only between those parties, and never to the city.
  claim every payment in @payments {
    payment.from <= @lines.size + 1 and payment.to <= @lines.size
  }

  // Nobody both pays and receives.
  claim every paid in @payments, received in @payments { paid.from != received.to }

spec fn lacking(line: Line) -> Int { max(line.minimum.units - line.earned.units, 0) }
spec fn advanced(lines: [Line]) -> Int { lines.sum(line => line.advance.units) }

// Nobody is lifted above its minimum. If what's available covers every shortfall, they're all met,
// and otherwise all of it is spent on meeting the same proportion of each.
spec fn are_guarantees_funded(lines: [Line], available: Int) -> Bool {
  needed = lines.sum(line => lacking(line))
  lines.sum(line => line.top_up.units) == min(needed, available) and every line in lines {
    line.top_up.units <= lacking(line)
      and if needed <= available {
        line.top_up.units == lacking(line)
      } else {
        is_within_a_centavo(line.top_up.units, available, lacking(line), needed)
      }
  }
}

// `paid` has the fares and passes.
pub fn close(paid: Ledger, discounts: Ledger, terms: Agreement) -> Statement {
  require terms.operators.size == paid.accounts.size,
    terms.operators.size == discounts.accounts.size
  require terms.covers_advances()

  spec from_city = min(discounts.total.units, terms.subsidy_limit.units)

  claim fails == (terms.opening_reserve.units + paid.total.units + from_city > Int.max_value())
  claim if succeeds {
    result.collected.units == paid.total.units + from_city
      and result.discounts == discounts.total
      and result.subsidy.units == from_city
      and result.reserve.opening == terms.opening_reserve
      and result.reserve.added.units == paid.to_reserve.units + result.reserve.subsidy.units
      and result.reserve.discounts == discounts.to_reserve
      and result.lines.size == terms.operators.size
      and every at, line in result.lines {
        line.name == terms.operators[at].name
          and line.minimum == terms.operators[at].minimum
          and line.advance == terms.operators[at].advance
          and line.collected == paid.accounts[at].posted
          and line.earned.units == paid.accounts[at].share.units + line.subsidy.units
          and line.discounts == discounts.accounts[at].share
      }
  }

  granted = subsidy.for_discounts(discounts, terms.subsidy_limit)

  // No share or balance can be larger than this sum.
  if i128(terms.opening_reserve.units) + paid.total.units + granted.total.units > Int.max_value() {
    fail TooLarge {}
  }

  operators = terms.operators
  accounts = paid.accounts
  earned = List<Amount>.filled_by(accounts.size, at => accounts[at].share + granted.operators[at])
  shortfalls = List.filled_by(accounts.size, at => shortfall(earned[at], operators[at].minimum))
  added: Amount = paid.to_reserve + granted.reserve
  available: Amount = terms.opening_reserve + added
  top_ups = money.pro_rata(shortfalls, available)
  lines = List.filled_by(accounts.size, at => Line {
    name: operators[at].name,
    collected: accounts[at].posted,
    earned: earned[at],
    minimum: operators[at].minimum,
    top_up: top_ups[at],
    discounts: discounts.accounts[at].share,
    subsidy: granted.operators[at],
    advance: operators[at].advance,
  })

  prove lines.sum(line => line.collected.units) == paid.total.units
  prove lines.sum(line => line.subsidy.units) == granted.total.units - granted.reserve.units
  prove lines.sum(line => line.earned.units) == paid.total.units + granted.total.units - added.units
  prove lines.sum(line => line.top_up.units) == top_ups.sum(top_up => top_up.units)
  prove lines.sum(line => lacking(line)) == shortfalls.sum(amount => amount.units)

  reserve = Reserve {
    opening: terms.opening_reserve,
    added,
    closing: available - top_ups.sum(),
    discounts: discounts.to_reserve,
    subsidy: granted.reserve,
  }

  // The advances have already gone from the reserve to the operators.
  balances: List<Pesos> = parties(lines.size).map(party => match party {
    :operator(at) => lines[at].share() - lines[at].collected - lines[at].advance
    :reserve => reserve.change() + lines.sum(line => line.advance)
    :city => -Pesos(granted.total)
  })

  prove balances[..lines.size].sum(balance => balance.units) == lines.sum(
    line => line.earned.units + line.top_up.units - line.collected.units - line.advance.units
  )

  Statement {
    collected: paid.total + granted.total,
    discounts: discounts.total,
    subsidy: granted.total,
    lines,
    reserve,
    payments: payments.net_payments(balances),
  }
}

// Nobody gains or loses a centavo by an advance, whoever it was paid to. The two agreements may
// have any advances that the reserve covers.
pub proof fn advances_change_no_share(paid: Ledger, discounts: Ledger, a: Agreement, b: Agreement) {
  require a.opening_reserve == b.opening_reserve, a.subsidy_limit == b.subsidy_limit
  require a.operators.size == b.operators.size,
    a.operators.size == paid.accounts.size,
    a.operators.size == discounts.accounts.size
  require a.covers_advances(), b.covers_advances()
  require every at, operator in a.operators { operator.minimum == b.operators[at].minimum }

  claim if close(paid, discounts, a) returns one and close(paid, discounts, b) returns other {
    one.reserve == other.reserve and every at, line in one.lines {
      line.earned == other.lines[at].earned and line.top_up == other.lines[at].top_up
    }
  }
}
