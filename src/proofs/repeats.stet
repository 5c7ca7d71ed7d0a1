part of repeats

spec fn is_in_order(touches: [Touch]) -> Bool {
  every i in 0..touches.size, j in 0..i { comes_before(touches[j], touches[i]) }
}

pub proof fn are_the_originals(kept: [Touch], touches: [Touch], window: Duration) {
  require is_in_order(kept)
  require every touch in kept {
    touches.has(touch) and not repeats_any(touch, touches, window)
  }

  require every touch in touches { kept.has(touch) or repeats_any(touch, touches, window) }

  claim kept == originals(touches, window)

  expected = originals(touches, window)
  prove every touch in expected {
    expected.has(touch) and touches.has(touch) and kept.has(touch)
  }

  same_members_sorted(kept, expected, comes_before)
}
