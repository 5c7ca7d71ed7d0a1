part of repeats

spec fn is_in_order(touches: [Touch]) -> Bool {
  every i in 0..touches.size, j in 0..i { comes_before(touches[j], touches[i]) }
}

pub proof fn are_the_originals(kept: [Touch], touches: [Touch], window: Duration) {
  require is_in_order(kept)
  require every touch in kept {
    touches.has(touch) and not repeats_any(touch, touches, window)
  }

  require every touch in touches { kept.has(touch) or repeats_any(touch, touches, window) }

  claim kept == originals(touches, window)

  expected = originals(touches, window)
  prove every touch in expected {
    expected.has(touch) and touches.has(touch) and kept.has(touch)
  }

  same_members_sorted(kept, expected, comes_before)
}

// If the same taps of some sort count in two lists, they count in the same order.
pub proof fn originals_agree_on(
  a: [Touch],
  b: [Touch],
  window: Duration,
  is_kept: fn(Touch) -> Bool,
) {
  require every touch: Touch {
    if is_kept(touch) {
      originals(a, window).has(touch) == originals(b, window).has(touch)
    }
  }

  claim originals(a, window).filter(is_kept) == originals(b, window).filter(is_kept)

  same_members_sorted(
    originals(a, window).filter(is_kept),
    originals(b, window).filter(is_kept),
    comes_before,
  )
}
