// What a clearinghouse's records add up to. Only claims use this part, so keep it apart from the
// code that it judges.

part of clearinghouse

// Every fare and pass of the period, or every discount, on every card. Repeated taps and needless
// exits have no part in them.
spec fn Clearinghouse.transactions(self, kind: LedgerKind) -> [Transaction] {
  @cards.entry_list().flat_map(entry => @transactions_on(entry.value, kind))
}

spec fn Clearinghouse.transactions_on(self, card: Card, kind: LedgerKind) -> [Transaction] {
  counted = repeats.originals(card.touches, 1s * @agreement.repeat_seconds)
  touches = travel.needed(counted, @network.services)
  rides = travel.rides_in(touches, @network.services, @agreement)
  paid_for = transactions.paid_journeys(rides, card.passes, @agreement)
  match kind {
    :paid => transactions.fares_in_period(paid_for, card.classes, @agreement)
      + transactions.passes_bought(rides, card.passes, @agreement, @network)
    :discounts =>
      transactions.discounts_in_period(paid_for, card.classes, @agreement, @network.services)
  }
}

spec fn Clearinghouse.total(self, figure: Figure, booked: [Transaction]) -> Int {
  booked.sum(transaction => transaction.adds_to(figure, @network, @agreement.boarding_percent))
}

spec fn Clearinghouse.has_totals(self, ledger: Ledger, kind: LedgerKind) -> Bool {
  ledger.accounts.size == @agreement.operators.size and every figure: Figure {
    if figure.in_ledger(ledger) is some(amount) { amount == @total(figure, @transactions(kind)) }
  }
}

spec fn Clearinghouse.divides_fairly(self, booked: [Transaction]) -> Bool {
  every transaction in booked {
    transaction.is_divided_fairly(@network, @agreement.boarding_percent)
  }
}
