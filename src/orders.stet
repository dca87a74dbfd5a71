// Finds the best order for the stops between two fixed ones, by the Held-Karp algorithm.
// Stops go by their places, so 0 and the last are the fixed ones, and `legs[a][b]` is from a to b.
part proofs/orders

// Time and memory double with each stop.
pub const max_free_stops = 16

// Of a leg, or of several together. `excess` is how far legs go beyond the longest that's liked.
pub data Cost { unknown_legs: Int = 0, excess: i128 = 0, length: i128 = 0 }

fn Cost.plus(self, other: Cost) -> Cost {
  Cost {
    unknown_legs: @unknown_legs + other.unknown_legs,
    excess: @excess + other.excess,
    length: @length + other.length,
  }
}

fn Cost.is_below(self, other: Cost) -> Bool {
  (@unknown_legs, @excess, @length) < (other.unknown_legs, other.excess, other.length)
}

// A Cost whose numbers have no limit, for claims.
pub spec data Score { unknown_legs: Int = 0, excess: Int = 0, length: Int = 0 }

pub spec fn Cost.score(self) -> Score {
  Score { unknown_legs: @unknown_legs, excess: @excess, length: @length }
}

pub spec fn add(a: Score, b: Score) -> Score {
  Score {
    unknown_legs: a.unknown_legs + b.unknown_legs,
    excess: a.excess + b.excess,
    length: a.length + b.length,
  }
}

pub spec fn is_lower(a: Score, b: Score) -> Bool {
  if a.unknown_legs != b.unknown_legs { return a.unknown_legs < b.unknown_legs }
  if a.excess != b.excess { a.excess < b.excess } else { a.length < b.length }
}

// At the first place where they differ, `a` has the stop that's listed earlier.
pub spec fn is_earlier(a: [Int], b: [Int]) -> Bool {
  any at in 0..min(a.size, b.size) {
    a[at] < b[at] and every same in 0..at { a[same] == b[same] }
  }
}

pub spec fn is_better(a: [Int], a_score: Score, b: [Int], b_score: Score) -> Bool {
  is_lower(a_score, b_score) or (a_score == b_score and is_earlier(a, b))
}

pub spec fn cell(table: [List<Cost>], row: Int, column: Int) -> Score {
  if 0 <= row < table.size and 0 <= column < table[row].size {
    table[row][column].score()
  } else {
    Score {}
  }
}

pub spec fn score_of(legs: [List<Cost>], order: [Int]) -> Score {
  if order.size < 2 { return Score {} }
  add(cell(legs, order[0], order[1]), score_of(legs, order[1..]))
}

// It has each of the places once, and no other.
pub spec fn has_each_once(order: [Int], count: Int) -> Bool {
  order.size == count
    and order.all_distinct(place => place)
    and (every place in order { 0 <= place < count })
    and every place in 0..count { order.has(place) }
}

pub spec fn is_order(order: [Int], count: Int) -> Bool {
  count >= 2 and has_each_once(order, count) and order[0] == 0 and order[count - 1] == count - 1
}

pub spec fn is_best(legs: [List<Cost>], order: [Int]) -> Bool {
  is_order(order, legs.size) and every other: [Int] {
    if is_order(other, legs.size) {
      not is_better(other, score_of(legs, other), order, score_of(legs, order))
    }
  }
}

// The free stops that are left to visit, with a bit for each.
type Left = u32
type FreeStop = Int where 1 <= it <= max_free_stops

fn bit_of(stop: FreeStop) -> Left { u32(1) << (stop - 1) }

fn has(left: Left, stop: FreeStop) -> Bool { (left & bit_of(stop)) != 0 }

fn without(left: Left, stop: FreeStop) -> Left { left & ~bit_of(stop) }

// Where to go next, and the cost of all the legs from here to the end.
data Step { next: Int, cost: Cost }

// `least[left][here]` is the least cost of going from here, through all that's left, to the end.
// This only reads its rows for smaller sets. Of steps that cost the same, it takes the earliest.
fn best_step(legs: [List<Cost>], least: [List<Cost>], left: Left, here: Int) -> Step {
  proved require is_filled(legs, least, left)
  claim is_best_step(legs, least, left, here, result)

  end = legs.size - 1
  var best = Step { next: end, cost: legs[here][end] }
  for next in 1..end {
    invariant is_best_among(legs, least, left, here, best, next)

    if not has(left, next) { continue }
    cost = legs[here][next].plus(least[without(left, next)][next])
    if best.next == end or cost.is_below(best.cost) { best = Step { next, cost } }
  }

  best
}

// We're never at a stop that's still left, and no step leads to 0, so those cells are skipped.
fn least_from_each(legs: [List<Cost>], least: [List<Cost>], left: Left) -> List<Cost> {
  proved require is_filled(legs, least, left)
  claim is_right_row(legs, left, result)

  var row = List.filled(legs.size - 1, Cost {})
  for here in 1..legs.size - 1 {
    invariant every done in 1..here {
      has(left, done) or is_least(legs, left, done, row[done].score())
    }

    if has(left, here) { continue }
    step = best_step(legs, least, left, here)
    proof best_step_is_least(legs, least, left, here, step)
    row[here] = step.cost
  }

  row
}

// The best way from here, through all that's left, to the end. It includes both ends.
fn route(legs: [List<Cost>], least: [List<Cost>], left: Left, here: Int) -> List<Int> {
  proved require is_filled(legs, least, left)
  claim is_best_route(legs, left, here, result)

  step = best_step(legs, least, left, here)
  if step.next == legs.size - 1 { return [here, step.next] }

  rest = route(legs, least, without(left, step.next), step.next)
  proof best_step_begins_best_route(legs, least, left, here, step, rest)
  [here] + rest
}

// Returns every place once. Of the cheapest orders, it's the one with the earliest places first.
pub fn best(legs: [List<Cost>]) -> List<Int> {
  require 2 <= legs.size <= max_free_stops + 2
  claim is_best(legs, result)

  everything = (u32(1) << (legs.size - 2)) - 1
  var least = List<List<Cost>>()
  for left in 0..everything { least.push(least_from_each(legs, least, left)) }

  proof routes_are_orders(everything, legs.size)
  route(legs, least, everything, 0)
}
