// The distances between the stops of a route.

import graph

// The limit is once around the Earth.
pub type Km = Decimal(3) where 0 <= it <= 40_000

// Each stop on a line, and how far along the line it is.
pub type Line = Map<Text, Km>

pub type Track { stops: Map<Text, Size>, meters: List<List<Size>> }
  // `meters` has a row and a column for each stop.
  claim every _, stop in @stops { stop < @meters.size }
  claim every row in @meters { row.size == @meters.size }

pub spec fn Track.has_stop(self, stop: Size) -> Bool { stop < @meters.size }

// Riders may change lines, without tapping, at a stop that has the same name on both. Returns none
// if some stop can't be reached from the others.
pub fn Track.of(lines: [Line]) -> Track? {
  var stops = Map<Text, Size>(), links = List<(Int, Int)>(), lengths = List<u32>()
  for line in lines {
    invariant every _, stop in stops { stop < stops.size }

    for name, _ in line {
      if not stops.has(name) { stops.put(name, stops.size) }
    }

    in_order = line.entry_list().sorted_by(stop => stop.value)
    for at in 1..in_order.size {
      links.push((stops[in_order[at - 1].key], stops[in_order[at].key]))
      lengths.push(u32(in_order[at].value.units - in_order[at - 1].value.units))
    }
  }

  network = graph.Network.undirected(stops.size, links) else panic("every link joins two stops")
  var meters = List<List<Size>>()
  for from in 0..stops.size {
    invariant meters.size == from and every done in meters { done.size == stops.size }

    paths = network.shortest_paths([from], lengths)
    var row = List<Size>()
    for to in 0..stops.size { row.push(try paths.cost(to)) }
    meters.push(row)
  }

  Track { stops, meters }
}

pub fn Track.find_stop(self, name: Str) -> Size? { @stops.get(name) }

// The shortest way between two stops that `find_stop` returned.
pub fn Track.meters_between(self, from: Size, to: Size) -> Size {
  claim @distance(from, to) == result

  @meters[from][to]
}

// The table's entry, for claims. That it's the shortest way is only tested.
pub spec fn Track.distance(self, from: Size, to: Size) -> Size? {
  if from < @meters.size and to < @meters[from].size { @meters[from][to] } else { none }
}
