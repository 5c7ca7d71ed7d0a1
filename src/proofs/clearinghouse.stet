part of clearinghouse

// `after` is `before` with these transactions added, each divided fairly.
spec fn Clearinghouse.has_booked(
  self,
  booked: [Transaction],
  before: Ledger,
  after: Ledger,
) -> Bool {
  opaque

  after.accounts.size == before.accounts.size and @divides_fairly(booked) and every figure: Figure {
    if figure.in_ledger(before) is some(was) {
      figure.in_ledger(after) == was + @total(figure, booked)
    }
  }
}

proof fn bookings_add_up(
  house: Clearinghouse,
  first: [Transaction],
  next: [Transaction],
  before: Ledger,
  between: Ledger,
  after: Ledger,
) {
  require house.has_booked(first, before, between), house.has_booked(next, between, after)

  claim house.has_booked(first + next, before, after)
}

// The transactions on the first `count` cards.
spec fn Clearinghouse.transactions_before(self, count: Int, kind: LedgerKind) -> [Transaction] {
  require 0 <= count <= @cards.size

  @cards.entry_list()[..count].flat_map(entry => @transactions_on(entry.value, kind))
}

// The period's passes, among a card's first `count`.
spec fn Clearinghouse.passes_before(
  self,
  count: Int,
  rides: [Ride],
  held: [Pass],
) -> [Transaction] {
  require rides.size <= travel.max_items

  range_list(0, count)
    .flat_map(at => transactions.pass_in_period(at, rides, held, @agreement, @network))
}

proof fn have_the_same_originals(more: [Touch], fewer: [Touch], window: Duration) {
  require only_adds_repeats(more, fewer, window)

  claim repeats.originals(more, window) == repeats.originals(fewer, window)

  kept = repeats.originals(fewer, window)
  prove every touch in kept {
    kept.has(touch) and fewer.has(touch) and not repeats.repeats_any(touch, fewer, window)
  }

  repeats.are_the_originals(kept, more, window)
}

proof fn need_the_same_taps(a: [Touch], b: [Touch], services: [Service], window: Duration) {
  require differ_in_needless_exits(a, b, services)

  claim travel.needed(repeats.originals(a, window), services)
    == travel.needed(repeats.originals(b, window), services)

  // Only a needless exit can make a repeat of another.
  prove every touch: Touch {
    travel.is_needless(touch, services)
      or repeats.repeats_any(touch, a, window) == repeats.repeats_any(touch, b, window)
  }

  repeats.originals_agree_on(a, b, window, touch => not travel.is_needless(touch, services))
}

spec fn have_the_same_transactions(a: Clearinghouse, b: Clearinghouse) -> Bool {
  a.has_terms_of(b) and every name: Text, kind: LedgerKind {
    a.transactions_on(card_named(a.cards, name), kind)
      == b.transactions_on(card_named(b.cards, name), kind)
  }
}

proof fn same_transactions_settle_alike(a: Clearinghouse, b: Clearinghouse) {
  require have_the_same_transactions(a, b)

  claim if a.settle() returns one and b.settle() returns other { one.statement == other.statement }

  prove every figure: Figure, kind: LedgerKind {
    a.total(figure, a.transactions(kind)) == b.total(figure, b.transactions(kind))
  } by {
    order_of_cards_is_ignored(a, b, figure, kind)
  }

  prove every one: Ledger, other: Ledger, kind: LedgerKind {
    if a.has_totals(one, kind) and b.has_totals(other, kind) { one == other }
  } by {
    figures_make_the_ledger(one, other)
  }
}

proof fn figures_make_the_ledger(a: Ledger, b: Ledger) {
  require a.accounts.size == b.accounts.size
  require every figure: Figure { figure.in_ledger(a) == figure.in_ledger(b) }

  claim a == b

  prove every at in 0..a.accounts.size { a.accounts[at] == b.accounts[at] } by {
    prove Figure.posted_to(at).in_ledger(a) == Figure.posted_to(at).in_ledger(b)
    prove Figure.share_of(at).in_ledger(a) == Figure.share_of(at).in_ledger(b)
  }
}

spec fn Clearinghouse.card_names(self) -> [Text] { @cards.entry_list().map(entry => entry.key) }

spec fn Clearinghouse.total_on(self, name: Text, figure: Figure, kind: LedgerKind) -> Int {
  @total(figure, @transactions_on(card_named(@cards, name), kind))
}

proof fn order_of_cards_is_ignored(
  a: Clearinghouse,
  b: Clearinghouse,
  figure: Figure,
  kind: LedgerKind,
) {
  require have_the_same_transactions(a, b)

  claim a.total(figure, a.transactions(kind)) == b.total(figure, b.transactions(kind))

  in_a = a.card_names().filter(name => b.cards.has(name))
  in_b = b.card_names().filter(name => a.cards.has(name))
  prove every name: Text { in_a.count_of(name) == in_b.count_of(name) } by {
    names_each_card_once(a, name)
    names_each_card_once(b, name)  // So both count it once, or neither does.
  }

  // So the two list the cards that they share, perhaps in another order.
  prove is_permutation(in_a, in_b)

  // The same cards in another order have the same total.
  permutation_sum(in_a, in_b, name => a.total_on(name, figure, kind))
  sum_same(in_b, name => a.total_on(name, figure, kind), name => b.total_on(name, figure, kind))
  only_shared_cards_count(a, b, figure, kind)
  only_shared_cards_count(b, a, figure, kind)
}

// A card that only one of the two has bought nothing.
proof fn only_shared_cards_count(
  a: Clearinghouse,
  b: Clearinghouse,
  figure: Figure,
  kind: LedgerKind,
) {
  require have_the_same_transactions(a, b)

  claim a.total(figure, a.transactions(kind))
    == a.card_names().filter(name => b.cards.has(name)).sum(name => a.total_on(name, figure, kind))

  prove b.transactions_on(Card {}, kind).size == 0
  prove every name: Text { b.cards.has(name) or a.total_on(name, figure, kind) == 0 }

  filter_sum(a.card_names(), name => b.cards.has(name), name => a.total_on(name, figure, kind))
  total_goes_by_card(a, figure, kind, a.cards.size)
}

proof fn names_each_card_once(house: Clearinghouse, name: Text) {
  claim house.card_names().count_of(name) == if house.cards.has(name) { 1 } else { 0 }
}

proof fn total_goes_by_card(house: Clearinghouse, figure: Figure, kind: LedgerKind, count: Int) {
  require 0 <= count <= house.cards.size

  claim house.total(figure, house.transactions_before(count, kind))
    == house.card_names()[..count].sum(name => house.total_on(name, figure, kind))

  if count > 0 {
    total_goes_by_card(house, figure, kind, count - 1)
    last = house.cards.entry_list()[count - 1]
    totals_add_up(
      house,
      figure,
      house.transactions_before(count - 1, kind),
      house.transactions_on(last.value, kind),
    )
  }
}

proof fn totals_add_up(
  house: Clearinghouse,
  figure: Figure,
  first: [Transaction],
  next: [Transaction],
) {
  claim house.total(figure, first + next) == house.total(figure, first) + house.total(figure, next)
}
