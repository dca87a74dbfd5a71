import random

// Every order that begins with `start` and ends at `end`, with the earliest places first.
fn orders_after(start: [Int], end: Int) -> List<List<Int>> {
  if start.size == end { return [start + [end]] }

  var all = List<List<Int>>()
  for next in 1..end {
    if not start.has(next) { all.extend(orders_after(start + [next], end)) }
  }

  all
}

fn best_of_all(legs: [List<Cost>]) -> List<Int> {
  ranked = orders_after([0], legs.size - 1).map(order => {
    driven = List.filled_by(order.size - 1, at => legs[order[at]][order[at + 1]])
    unknown_legs = driven.sum(leg => leg.unknown_legs)
    (unknown_legs, driven.sum(leg => leg.excess), driven.sum(leg => leg.length), order)
  })

  ranked.sorted()[0].3
}

fn square(size: Int, cost: fn(Int, Int) -> Cost) -> List<List<Cost>> {
  List.filled_by(size, from => List.filled_by(size, to => cost(from, to)))
}

test "the order is the best of them all, even with many ties" (seed: u64) {
  var rng = random.new(seed)
  for size in 2..=8 {
    spread = rng.between(2, 9)
    legs = square(size, (_, _) => Cost {
      unknown_legs: Int(rng.chance(0.2)),
      excess: if rng.chance(0.3) { rng.below(spread) } else { 0 },
      length: rng.below(spread),
    })

    expect best(legs) == best_of_all(legs)
  }
}

test "stops stay as they're listed if every order costs the same" {
  expect best(square(6, (_, _) => Cost { length: 1 })) == [0, 1, 2, 3, 4, 5]
}

test "sixteen stops are put in order along a road" {
  set_time_limit(120s)
  along = [0, 9, 3, 16, 1, 12, 7, 5, 14, 2, 11, 8, 15, 4, 13, 6, 10, 17]
  order = best(square(18, (from, to) => Cost { length: (along[from] - along[to]).abs() }))
  expect order.map(place => along[place]) == List.filled_by(18, at => at)
}
