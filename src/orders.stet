// Finds the best order for the stops between two fixed ones, by the Held-Karp algorithm.
// Stops go by their places, so 0 and the last are the fixed ones, and `legs[a][b]` is from a to b.

// Time and memory double with each stop.
pub const max_free_stops = 16

// Of a leg, or of several together. `excess` is how far legs go beyond the longest that's liked.
pub data Cost { unknown_legs: Int = 0, excess: i128 = 0, length: i128 = 0 }

fn Cost.plus(self, other: Cost) -> Cost {
  Cost {
    unknown_legs: @unknown_legs + other.unknown_legs,
    excess: @excess + other.excess,
    length: @length + other.length,
  }
}

fn Cost.is_below(self, other: Cost) -> Bool {
  (@unknown_legs, @excess, @length) < (other.unknown_legs, other.excess, other.length)
}

// The free stops that are left to visit, with a bit for each.
type Left = u32
type FreeStop = Int where 1 <= it <= max_free_stops

fn bit_of(stop: FreeStop) -> Left { u32(1) << (stop - 1) }

fn has(left: Left, stop: FreeStop) -> Bool { (left & bit_of(stop)) != 0 }

fn without(left: Left, stop: FreeStop) -> Left { left & ~bit_of(stop) }

// Where to go next, and the cost of all the legs from here to the end.
data Step { next: Int, cost: Cost }

// `least[left][here]` is the least cost of going from here, through all that's left, to the end.
// This only reads its rows for smaller sets. Of steps that cost the same, it takes the earliest.
fn best_step(legs: [List<Cost>], least: [List<Cost>], left: Left, here: Int) -> Step {
  end = legs.size - 1
  var best = Step { next: end, cost: legs[here][end] }
  for next in 1..end {
    if not has(left, next) { continue }
    cost = legs[here][next].plus(least[without(left, next)][next])
    if best.next == end or cost.is_below(best.cost) { best = Step { next, cost } }
  }

  best
}

// We're never at a stop that's still left, and no step leads to 0, so those cells are skipped.
fn least_from_each(legs: [List<Cost>], least: [List<Cost>], left: Left) -> List<Cost> {
  List.filled_by(legs.size - 1, here => {
    if here == 0 or has(left, here) { Cost {} } else { best_step(legs, least, left, here).cost }
  })
}

// The best way from here, through all that's left, to the end. It includes both ends.
fn route(legs: [List<Cost>], least: [List<Cost>], left: Left, here: Int) -> List<Int> {
  next = best_step(legs, least, left, here).next
  if next == legs.size - 1 { return [here, next] }
  [here] + route(legs, least, without(left, next), next)
}

// Returns every place once. Of the cheapest orders, it's the one with the earliest places first.
pub fn best(legs: [List<Cost>]) -> List<Int> {
  require 2 <= legs.size <= max_free_stops + 2

  everything = (u32(1) << (legs.size - 2)) - 1
  var least = List<List<Cost>>()
  for left in 0..everything { least.push(least_from_each(legs, least, left)) }

  route(legs, least, everything, 0)
}
