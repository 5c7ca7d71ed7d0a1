import random

fn distance(lines: [Line], from: Str, to: Str) -> Size? {
  track = try Track.of(lines)
  track.meters_between(try track.find_stop(from), try track.find_stop(to))
}

fn line(stops: [(Text, Km)]) -> Line { Map.of_pairs(stops) }

test "stops may be listed in any order, and ridden in either direction" {
  lines = [line([("C", 7.5), ("A", 1), ("B", 2.25)])]
  expect distance(lines, "A", "C") == 6500
  expect distance(lines, "C", "B") == 5250
  expect distance(lines, "B", "B") == 0
  expect distance(lines, "A", "Z") is none
}

test "a rider changes lines where they share a stop" {
  lines = [line([("A", 0), ("Hub", 4), ("B", 9)]), line([("C", 0), ("Hub", 1.5)])]
  expect distance(lines, "B", "C") == 6500
}

test "a ring is ridden the short way around" {
  lines = [line([("A", 0), ("B", 4), ("C", 9)]), line([("C", 0), ("A", 2)])]
  expect distance(lines, "A", "C") == 2000
  expect distance(lines, "B", "C") == 5000
}

test "lines that never meet aren't one track" {
  expect Track.of([line([("A", 0), ("B", 1)]), line([("C", 0), ("D", 1)])]) is none
}

// The meters from one stop to each that can be reached, by riding every line over and over.
fn slow_distances(lines: [Line], from: Text) -> Map<Text, Int> {
  var best = Map.of_pairs([(from, 0)])
  for _ in 0..lines.sum(marks => marks.size) {
    for marks in lines {
      for boarded, start in marks {
        so_far = best.get(boarded) else continue
        for left, end in marks {
          meters = so_far + (end.units - start.units).abs()
          best[left] = min(best.get(left) else meters, meters)
        }
      }
    }
  }

  best
}

test "any lines give the shortest ways, or are refused because they don't join up" (seed: u32) {
  var rng = random.new(seed)
  lines = List.filled_by(rng.between(1, 5), _ => {
    line(List.filled_by(rng.between(1, 4), _ => ("S{rng.below(8)}", Km.units(rng.below(20) * 250))))
  })

  stops = Set.of(lines.flat_map(marks => marks.keys()))
  for from in stops {
    expected = slow_distances(lines, from)
    if expected.size < stops.size {
      expect Track.of(lines) is none
    } else {
      for to, meters in expected { expect distance(lines, from, to) == meters }
    }
  }
}
