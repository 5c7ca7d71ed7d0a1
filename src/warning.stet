// The warning that taps may be missing for some of a period's passes.

part of clearinghouse

// The pass is settled in a period, and no tap was supplied from its first 24 hours or before them.
spec fn Clearinghouse.is_doubtful(self, pass: Pass) -> Bool {
  period = @agreement.period else return false
  period.from < pass.valid_until <= period.until and every _, card in @cards {
    every touch in card.touches { touch.at - pass.valid_from > 24h }
  }
}

spec fn Clearinghouse.is_right_warning(self, warning: Amount?, sales: [Pass]) -> Bool {
  doubtful = sales.filter(pass => @is_doubtful(pass))
  worth = warning else return doubtful.size == 0
  doubtful.size > 0 and worth.units == doubtful.sum(pass => pass.price.units)
}

// A pass may begin this long before the earliest tap, with no warning.
const max_time_before_taps = 24h

fn Clearinghouse.doubtful_passes(self) -> Amount? fails TooLarge {
  claim if succeeds { @is_right_warning(result, @passes_by_id.values()) }

  if @agreement.period is none { return none }
  earliest = @earliest_tap()
  var worth: Amount? = none
  spec var done = 0
  for _, pass in @passes_by_id {
    invariant 0 <= done <= @passes_by_id.size
    invariant _rest.entry_list() == @passes_by_id.entry_list()[done..]
    invariant @is_right_warning(worth, @passes_by_id.values()[..done])

    has_early_tap = earliest is some(first) and first - pass.valid_from <= max_time_before_taps
    if @agreement.settles_pass(pass.valid_until) and not has_early_tap {
      worth = (worth else 0).checked_add(pass.price) else fail TooLarge {}
    }

    spec done += 1
  }

  worth
}

fn Clearinghouse.earliest_tap(self) -> Moment? {
  claim every _, card in @cards {
    every touch in card.touches { result is some(first) and first <= touch.at }
  }

  claim if result is some(first) {
    any _, card in @cards {
      any touch in card.touches { touch.at == first }
    }
  }

  var earliest: Moment? = none
  for _, card in @cards {
    for touch in card.touches { earliest = min(earliest else touch.at, touch.at) }
  }

  earliest
}
