// Settles all that a clearinghouse has been given, and says what's true of the result.

part of clearinghouse

pub data Settlement {
  statement: Statement,
  counts: Counts,

  // Those that had a discount, in the order in which the fares first name them.
  classes: List<ClassLine> = [],

  // A warning that taps may be missing: the total price of the period's passes that began more than
  // 24 hours before the earliest tap. It's none if there are no such passes, or no period is set.
  doubtful_passes: Amount? = none,
}

pub fn Clearinghouse.settle(self) -> Settlement fails TooLarge {
  spec bought = @transactions(:paid)
  spec discounted = @transactions(:discounts)

  // The fares collected are just those of the taps and passes that were supplied, and the subsidy.
  claim if succeeds {
    result.statement.collected.units == @total(:total, bought) + result.statement.subsidy.units
  }

  // The city pays all the discounts or exactly its limit, whichever is less.
  claim if succeeds {
    result.statement.subsidy.units
      == min(@total(:total, discounted), @agreement.subsidy_limit.units)
  }

  // A fare or a pass is booked to the operator that took it, and shared among those that carried
  // the rider.
  claim if succeeds {
    every at, line in result.statement.lines {
      line.name == @agreement.operators[at].name
        and line.collected.units == @total(:posted_to(at), bought)
        and line.earned.units == @total(:share_of(at), bought) + line.subsidy.units
    }
  }

  claim if succeeds {
    result.statement.reserve.added.units
      == @total(:to_reserve, bought) + result.statement.reserve.subsidy.units
  }

  // Each discount is divided in the same way.
  claim if succeeds {
    result.statement.discounts.units == @total(:total, discounted)
      and result.statement.reserve.discounts.units == @total(:to_reserve, discounted)
      and every at, line in result.statement.lines {
        line.discounts.units == @total(:share_of(at), discounted)
      }
  }

  claim if succeeds { @divides_fairly(bought) and @divides_fairly(discounted) }

  // Nothing else has a say in the subsidies, the top-ups or the payments.
  claim if succeeds {
    any paid: Ledger, discounts: Ledger {
      @has_totals(paid, :paid)
        and @has_totals(discounts, :discounts)
        and statement.close(paid, discounts, @agreement) returns closed
        and closed == result.statement
    }
  }

  // The statement's own claims hold for the agreement's reserve, minimums and advances.
  claim if succeeds {
    result.statement.reserve.opening == @agreement.opening_reserve
      and result.statement.lines.size == @agreement.operators.size
      and every at, line in result.statement.lines {
        line.minimum == @agreement.operators[at].minimum
          and line.advance == @agreement.operators[at].advance
      }
  }

  // The caller is warned of just the doubtful passes, with each sale counted once.
  claim if succeeds {
    @is_right_warning(result.doubtful_passes, @passes_by_id.values())
  }

  books = @book_all_cards()
  Settlement {
    statement: statement.close(books.paid, books.discounts, @agreement),
    counts: books.counts,
    classes: books.by_class.filter(line => line.boardings > 0),
    doubtful_passes: @doubtful_passes(),
  }
}
