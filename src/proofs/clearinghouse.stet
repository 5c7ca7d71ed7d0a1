part of clearinghouse

// `after` is `before` with these purchases added, each divided fairly.
spec fn Clearinghouse.has_booked(self, bought: [Purchase], before: Ledger, after: Ledger) -> Bool {
  opaque

  after.accounts.size == before.accounts.size and @divides_fairly(bought) and every figure: Figure {
    if figure.in_ledger(before) is some(was) {
      figure.in_ledger(after) == was + @total(figure, bought)
    }
  }
}

proof fn bookings_add_up(
  house: Clearinghouse,
  first: [Purchase],
  next: [Purchase],
  before: Ledger,
  between: Ledger,
  after: Ledger,
) {
  require house.has_booked(first, before, between), house.has_booked(next, between, after)

  claim house.has_booked(first + next, before, after)
}

// The purchases on the first `count` cards.
spec fn Clearinghouse.purchases_before(self, count: Int) -> [Purchase] {
  require 0 <= count <= @cards.size

  @cards.entry_list()[..count].flat_map(entry => @purchases_on(entry.value))
}
