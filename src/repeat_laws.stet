// A repeated tap never earns a second share. These laws compare two whole settlements.

part of clearinghouse

// `more` has the taps of `fewer`, in any order, and its others are all repeats. This leaves out a
// repeat that comes so soon before a tap that counted that it makes a repeat of that one too.
spec fn only_adds_repeats(more: [Touch], fewer: [Touch], window: Duration) -> Bool {
  (every touch in fewer { more.has(touch) }) and every added in more {
    fewer.has(added)
      or (repeats.repeats_any(added, more, window)
        and every later in repeats.originals(fewer, window) {
          not repeats.repeats(later, added, window)
        })
  }
}

// However many repeats there are, on however many cards, the statement is the same without them.
pub proof fn repeats_change_no_statement(more: Clearinghouse, fewer: Clearinghouse) {
  require more.has_terms_of(fewer)
  require every name: Text {
    more.cards.has(name) == fewer.cards.has(name)
      and card_named(more.cards, name).passes == card_named(fewer.cards, name).passes
      and card_named(more.cards, name).classes == card_named(fewer.cards, name).classes
      and only_adds_repeats(
        card_named(more.cards, name).touches,
        card_named(fewer.cards, name).touches,
        1s * more.agreement.repeat_seconds,
      )
  }

  claim if more.settle() returns one and fewer.settle() returns other {
    one.statement == other.statement
  }

  prove every name: Text, kind: LedgerKind {
    more.transactions_on(card_named(more.cards, name), kind)
      == fewer.transactions_on(card_named(fewer.cards, name), kind)
  } by {
    have_the_same_originals(
      card_named(more.cards, name).touches,
      card_named(fewer.cards, name).touches,
      1s * more.agreement.repeat_seconds,
    )
  }

  same_transactions_settle_alike(more, fewer)
}

// This has no exception. A tap that's made again within the window never counts, and never makes
// another tap count that didn't.
pub proof fn a_repeat_adds_no_tap_that_counts(
  touches: [Touch],
  first: Touch,
  again: Touch,
  window: Duration,
) {
  require touches.has(first), again.route == first.route, again.direction == first.direction
  require again == first or 0s < again.at - first.at <= window

  claim every counted in repeats.originals(touches + [again], window) {
    repeats.originals(touches, window).has(counted)
  }

  prove every counted in repeats.originals(touches + [again], window) {
    repeats.originals(touches + [again], window).has(counted)
  }
}
