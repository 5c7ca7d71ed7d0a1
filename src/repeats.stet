// Puts one card's taps in order, and drops those that repeat another.

part proofs/repeats

// An exit sorts first, so that a rider who leaves and boards in the same instant does so in that
// order.
pub type Direction = exit | entry

// A tap on a known card. `route` is its number in the network, and `stop` its number on that
// route's track. The stop is 0 where riders only tap in.
pub data Touch { at: Moment, direction: Direction, route: Size, stop: Size }

// The stop doesn't matter, since a bus moves on between two taps at its reader.
pub spec fn is_same_kind(a: Touch, b: Touch) -> Bool {
  a.route == b.route and a.direction == b.direction
}

// Of two taps in the same instant, the one at the lower-numbered stop counts as the first.
pub spec fn repeats(touch: Touch, first: Touch, window: Duration) -> Bool {
  is_same_kind(touch, first)
    and (first.at, first.stop) < (touch.at, touch.stop)
    and touch.at - first.at <= window
}

// No two are of the same kind and within the window of each other.
pub spec fn is_free_of_repeats(touches: [Touch], window: Duration) -> Bool {
  every i in 0..touches.size, j in 0..i {
    touches[j].at <= touches[i].at
      and if is_same_kind(touches[i], touches[j]) { touches[i].at - touches[j].at > window }
  }
}

// The taps that repeat no other, in order. One that was uploaded twice is listed once.
pub spec fn originals(touches: [Touch], window: Duration) -> [Touch] {
  claim result.size <= touches.size and is_in_order(result)
  claim every touch: Touch {
    result.has(touch) == (touches.has(touch) and not repeats_any(touch, touches, window))
  }

  in_order(touches.filter(touch => not repeats_any(touch, touches, window)))
}

pub spec fn repeats_any(touch: Touch, touches: [Touch], window: Duration) -> Bool {
  any first in touches { repeats(touch, first, window) }
}

spec fn comes_before(a: Touch, b: Touch) -> Bool {
  (a.at, a.direction is :entry, a.route, a.stop) < (b.at, b.direction is :entry, b.route, b.stop)
}

spec fn in_order(touches: [Touch]) -> [Touch] {
  claim result.size <= touches.size and is_in_order(result)
  claim every touch: Touch { result.has(touch) == touches.has(touch) }

  last = touches.last() else return []
  others = in_order(touches[..touches.size - 1])
  if others.has(last) { return others }
  at = others.find_where(other => comes_before(last, other)) else others.size
  others[..at] + [last] + others[at..]
}

// Returns the touches in time order, without any that comes within `window` after one on the same
// route and in the same direction. That earlier one may itself be a repeat, so tapping over and
// over counts once however long it goes on.
pub fn without_repeats(touches: [Touch], window: Duration) -> List<Touch> {
  proved require window >= 0s

  claim result == originals(touches, window)

  // This stays as a check on `originals`, since it's worded without `repeats`.
  claim is_free_of_repeats(result, window)

  sorted = touches.sorted_by(touch => (touch.at, Int(touch.direction), touch.route, touch.stop))
  var kept = List<Touch>()
  for at, touch in sorted {
    invariant every earlier in kept { sorted[..at].has(earlier) }
    invariant every done in sorted[..at] {
      kept.has(done) or any first in sorted { repeats(done, first, window) }
    }

    if not is_repeat(touch, sorted[..at], window) { kept.push(touch) }
  }

  prove kept == originals(touches, window) by { are_the_originals(kept, touches, window) }

  kept
}

fn is_repeat(touch: Touch, earlier: [Touch], window: Duration) -> Bool {
  proved require every i in 0..earlier.size, j in 0..i { earlier[j].at <= earlier[i].at }

  claim result
    == any other in earlier { is_same_kind(touch, other) and touch.at - other.at <= window }

  for other in reverse earlier {
    if touch.at - other.at > window { return false }
    if other.route == touch.route and other.direction == touch.direction { return true }
  }

  false
}
