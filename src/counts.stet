// How many taps, journeys and passes a settlement had.

import ./journeys { Journey }

pub data Counts {
  taps: Size = 0,
  repeated_taps: Size = 0,
  stray_exits: Size = 0,  // These ended no ride.
  journeys: Size = 0,
  incomplete_journeys: Size = 0,
  passes: Size = 0,
  unused_passes: Size = 0,

  // These belong to other periods. The journeys on those passes aren't counted at all.
  other_journeys: Size = 0,
  other_passes: Size = 0,
}

internal fn Counts.add_taps(edit self, all: Size, repeated: Size, stray_exits: Size) {
  @taps += all
  @repeated_taps += repeated
  @stray_exits += stray_exits
}

internal fn Counts.add_journey(edit self, journey: Journey) {
  @journeys += 1
  if not journey.is_complete() { @incomplete_journeys += 1 }
}

internal fn Counts.add_pass(edit self, taken: [Journey]) {
  @passes += 1
  if taken.is_empty() { @unused_passes += 1 }
  for journey in taken { @add_journey(journey) }
}
