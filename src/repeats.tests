fn touch(second: Int, direction: Direction = :entry, route: Size = 0, stop: Size = 0) -> Touch {
  Touch { at: Moment.from_seconds(second), direction, route, stop }
}

test "a second tap within the window is dropped, even at the next stop" {
  expect without_repeats([touch(60, stop: 1), touch(0), touch(0)], 60s) == [touch(0)]
  expect without_repeats([touch(61), touch(0)], 60s) == [touch(0), touch(61)]
}

test "a tap that's uploaded twice counts once, even with no window" {
  expect without_repeats([touch(5), touch(6), touch(5)], 0s) == [touch(5), touch(6)]
}

test "a repeat of a repeat is dropped too" {
  expect without_repeats([touch(0), touch(50), touch(100), touch(150)], 60s) == [touch(0)]
}

test "other routes and exits aren't repeats, and don't hide one" {
  others = [touch(0), touch(10, :exit), touch(20, route: 1)]
  expect without_repeats(others + [touch(30)], 60s) == others
}

test "an exit comes before a boarding in the same instant" {
  expect without_repeats([touch(0), touch(0, :exit, 1)], 60s) == [touch(0, :exit, 1), touch(0)]
}
