// An exit on a route where riders needn't tap out never moves a centavo.

part of clearinghouse

// They have the same other taps, in any order.
spec fn differ_in_needless_exits(some_taps: [Touch], others: [Touch], services: [Service]) -> Bool {
  every touch: Touch {
    travel.is_needless(touch, services) or some_taps.has(touch) == others.has(touch)
  }
}

// However many are added or removed, even on cards that have no other tap, the statement is the
// same.
pub proof fn needless_exits_change_no_statement(a: Clearinghouse, b: Clearinghouse) {
  require a.has_terms_of(b)
  require every name: Text {
    card_named(a.cards, name).passes == card_named(b.cards, name).passes
      and card_named(a.cards, name).classes == card_named(b.cards, name).classes
      and differ_in_needless_exits(
        card_named(a.cards, name).touches,
        card_named(b.cards, name).touches,
        a.network.services,
      )
  }

  claim if a.settle() returns one and b.settle() returns other { one.statement == other.statement }

  prove every name: Text, kind: LedgerKind {
    a.transactions_on(card_named(a.cards, name), kind)
      == b.transactions_on(card_named(b.cards, name), kind)
  } by {
    need_the_same_taps(
      card_named(a.cards, name).touches,
      card_named(b.cards, name).touches,
      a.network.services,
      1s * a.agreement.repeat_seconds,
    )
  }

  same_transactions_settle_alike(a, b)
}
