// Finds the shortest chains of known entries, by Dijkstra's algorithm. The graph library's costs
// are 32 bits wide, which is too few for exact lengths.
import ./lengths { Length }
import ./roads { Roads, Town }

// `towns` includes both ends.
pub data Chain { towns: List<Town>, length: Length }

// These towns lead from one end to the other, and every step is a known entry.
pub spec fn is_chain(roads: Roads, towns: [Town], from: Town, to: Town) -> Bool {
  towns.size > 0
    and towns[0] == from
    and towns[towns.size - 1] == to
    and every i in 1..towns.size { roads.known(towns[i - 1], towns[i]) is not none }
}

pub spec fn length_of(roads: Roads, towns: [Town]) -> Int {
  if towns.size < 2 { return 0 }
  last = towns.size - 1
  length_of(roads, towns[..last]) + (roads.known(towns[last - 1], towns[last]) else 0)
}

// This is a real chain with its true length, and no chain is shorter.
pub spec fn is_shortest(roads: Roads, chain: Chain, from: Town, to: Town) -> Bool {
  is_chain(roads, chain.towns, from, to)
    and chain.length == length_of(roads, chain.towns)
    and every other: [Town] {
      if is_chain(roads, other, from, to) { chain.length <= length_of(roads, other) }
    }
}

pub spec fn has_no_chain(roads: Roads, from: Town, to: Town) -> Bool {
  every towns: [Town] { not is_chain(roads, towns, from, to) }
}

// The best way that's been found from a town to the destination, and the first town along it.
data Way { length: Length, next: Town }

// The shortest ways from every town to one destination.
pub type Routes { pub readonly destination: Town, ways: List<Way?> }

// Each way begins with a known entry, and goes on by a way that's short enough.
spec fn are_real(roads: Roads, ways: [Way?], destination: Town) -> Bool {
  ways.size == roads.links.size
    and 0 <= destination < ways.size
    and (ways[destination] is some(home) and home.length == 0)
    and every town in 0..ways.size {
      if ways[town] is some(way) {
        way.length >= 0
          and (town == destination
            or (roads.known(town, way.next) is some(step)
              and 0 <= way.next < ways.size
              and ways[way.next] is some(rest)
              and step + rest.length <= way.length))
      }
    }
}

spec fn is_within(ways: [Way?], town: Town, length: Int) -> Bool {
  0 <= town < ways.size and ways[town] is some(way) and way.length <= length
}

// No neighbor of this town would do better by going through it.
spec fn is_settled(roads: Roads, ways: [Way?], town: Town) -> Bool {
  if 0 <= town < ways.size and ways[town] is some(way) {
    every neighbor: Town {
      if roads.known(town, neighbor) is some(step) { is_within(ways, neighbor, way.length + step) }
    }
  } else {
    true
  }
}

pub spec fn Routes.are_for(self, roads: Roads) -> Bool {
  are_real(roads, @ways, @destination)
    and every town in 0..@ways.size { is_settled(roads, @ways, town) }
}

data Visit { length: Length, town: Town }

fn is_nearer(a: Visit, b: Visit) -> Bool { (a.length, a.town) < (b.length, b.town) }

pub fn Routes.to(roads: Roads, destination: Town) -> Routes {
  require roads.has(destination)
  claim result.destination == destination and result.are_for(roads)

  var ways = List.filled<Way?>(roads.links.size, none)
  ways[destination] = Way { length: 0, next: destination }
  var queue = Heap<Visit>()
  queue.push(Visit { length: 0, town: destination }, is_nearer)

  loop {
    invariant are_real(roads, ways, destination)
    invariant every town in 0..ways.size {
      if ways[town] is some(way) {
        is_settled(roads, ways, town) or queue.items().has(Visit { length: way.length, town })
      }
    }

    visit = queue.pop(is_nearer) else break
    if ways[visit.town]?.length != visit.length { continue }  // A shorter way was found since.

    links = roads.links[visit.town]
    for neighbor, step in links {
      invariant are_real(roads, ways, destination)
      invariant ways[visit.town]?.length == visit.length
      invariant every town in 0..ways.size {
        if town != visit.town and ways[town] is some(way) {
          is_settled(roads, ways, town) or queue.items().has(Visit { length: way.length, town })
        }
      }

      invariant every town: Town {
        if roads.known(visit.town, town) is some(length) and not _rest.has(town) {
          is_within(ways, town, visit.length + length)
        }
      }

      length = visit.length + step
      if ways[neighbor] is some(way) and way.length <= length { continue }
      ways[neighbor] = Way { length, next: visit.town }
      queue.push(Visit { length, town: neighbor }, is_nearer)
    }
  }

  Routes { destination, ways }
}

// Once every town is settled, no chain beats the way from its first town.
proof fn no_chain_is_shorter(
  roads: Roads,
  ways: [Way?],
  towns: [Town],
  from: Town,
  to: Town,
  rest: Int,
) {
  require ways.size == roads.links.size
  require every town in 0..ways.size { is_settled(roads, ways, town) }
  require is_chain(roads, towns, from, to), is_within(ways, to, rest)
  claim is_within(ways, from, length_of(roads, towns) + rest)

  if towns.size >= 2 {
    last = towns.size - 1
    step = roads.known(towns[last - 1], to) else 0
    no_chain_is_shorter(roads, ways, towns[..last], from, towns[last - 1], rest + step)
  }
}

pub fn Routes.chain_from(self, roads: Roads, start: Town) -> Chain? {
  proved require @are_for(roads)
  require roads.has(start)
  claim match result {
    some(chain) => is_shortest(roads, chain, start, @destination)
    none => has_no_chain(roads, start, @destination)
  }

  prove every other: [Town] {
    if is_chain(roads, other, start, @destination) {
      is_within(@ways, start, length_of(roads, other))
    }
  } by {
    if is_chain(roads, other, start, @destination) {
      no_chain_is_shorter(roads, @ways, other, start, @destination, 0)
    }
  }

  best = try @ways[start]
  var towns: List<Town> = [start], town = start
  while town != @destination {
    invariant is_chain(roads, towns, start, town)
    invariant is_within(@ways, town, best.length - length_of(roads, towns))

    way = @ways[town] else panic("a way only leads to a town that has one")
    town = way.next
    towns.push(town)
  }

  Chain { towns, length: best.length }
}
