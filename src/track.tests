fn distance(lines: [Line], from: Str, to: Str) -> Size? {
  track = try Track.of(lines)
  track.meters_between(try track.find_stop(from), try track.find_stop(to))
}

fn line(stops: [(Text, Km)]) -> Line { Map.of_pairs(stops) }

test "stops may be listed in any order, and ridden in either direction" {
  lines = [line([("C", 7.5), ("A", 1), ("B", 2.25)])]
  expect distance(lines, "A", "C") == 6500
  expect distance(lines, "C", "B") == 5250
  expect distance(lines, "B", "B") == 0
  expect distance(lines, "A", "Z") is none
}

test "a rider changes lines where they share a stop" {
  lines = [line([("A", 0), ("Hub", 4), ("B", 9)]), line([("C", 0), ("Hub", 1.5)])]
  expect distance(lines, "B", "C") == 6500
}

test "a ring is ridden the short way around" {
  lines = [line([("A", 0), ("B", 4), ("C", 9)]), line([("C", 0), ("A", 2)])]
  expect distance(lines, "A", "C") == 2000
  expect distance(lines, "B", "C") == 5000
}

test "lines that never meet aren't one track" {
  expect Track.of([line([("A", 0), ("B", 1)]), line([("C", 0), ("D", 1)])]) is none
}
