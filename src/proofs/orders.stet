// Why the search finds the best order: the rest of a best route is a best route too.
part of orders

// It goes from here, through each stop that's left just once, to the end.
spec fn is_route(order: [Int], left: Left, here: Int, end: Int) -> Bool {
  if order.size < 2 or order[0] != here or not (1 <= end <= max_free_stops + 1) { return false }
  next = order[1]
  if order.size == 2 {
    return next == end and every stop in 1..end { not has(left, stop) }
  }

  1 <= next < end and has(left, next) and is_route(order[1..], without(left, next), next, end)
}

spec fn is_best_route(legs: [List<Cost>], left: Left, here: Int, order: [Int]) -> Bool {
  is_route(order, left, here, legs.size - 1) and every other: [Int] {
    if is_route(other, left, here, legs.size - 1) {
      not is_better(other, score_of(legs, other), order, score_of(legs, order))
    }
  }
}

// Some route has this score, and none has a lower one.
spec fn is_least(legs: [List<Cost>], left: Left, here: Int, score: Score) -> Bool {
  (any order: [Int] {
    is_route(order, left, here, legs.size - 1) and score_of(legs, order) == score
  })
    and every order: [Int] {
      if is_route(order, left, here, legs.size - 1) { not is_lower(score_of(legs, order), score) }
    }
}

spec fn is_right_row(legs: [List<Cost>], left: Left, row: [Cost]) -> Bool {
  2 <= legs.size <= max_free_stops + 2 and row.size == legs.size - 1 and every here in 1..row.size {
    has(left, here) or is_least(legs, left, here, row[here].score())
  }
}

// The table has the row for every set that's below this one.
spec fn is_filled(legs: [List<Cost>], least: [List<Cost>], left: Left) -> Bool {
  2 <= legs.size <= max_free_stops + 2
    and left <= least.size
    and every below in 0..left { is_right_row(legs, below, least[below]) }
}

spec fn score_via(
  legs: [List<Cost>],
  least: [List<Cost>],
  left: Left,
  here: Int,
  next: FreeStop,
) -> Score {
  add(cell(legs, here, next), cell(least, without(left, next), next))
}

// Of the stops before `until` that are left, the step goes to the first of the cheapest. If there
// are none, it goes to the end.
spec fn is_best_among(
  legs: [List<Cost>],
  least: [List<Cost>],
  left: Left,
  here: Int,
  step: Step,
  until: Int,
) -> Bool {
  if not (1 <= until < legs.size <= max_free_stops + 2) { return false }
  score = step.cost.score()
  if step.next == legs.size - 1 {
    return score == cell(legs, here, step.next) and every stop in 1..until { not has(left, stop) }
  }

  1 <= step.next < until
    and has(left, step.next)
    and score == score_via(legs, least, left, here, step.next)
    and every stop in 1..until {
      if has(left, stop) {
        other = score_via(legs, least, left, here, stop)
        is_lower(score, other) or (score == other and step.next <= stop)
      }
    }
}

spec fn is_best_step(
  legs: [List<Cost>],
  least: [List<Cost>],
  left: Left,
  here: Int,
  step: Step,
) -> Bool {
  is_best_among(legs, least, left, here, step, legs.size - 1)
}

proof fn cell_is_least(legs: [List<Cost>], least: [List<Cost>], left: Left, next: FreeStop) {
  require is_filled(legs, least, left), next < legs.size - 1, has(left, next)
  claim is_least(legs, without(left, next), next, cell(least, without(left, next), next))
}

// A route that begins with another step costs more, or the same if that step is to a later stop.
proof fn best_step_is_first(
  legs: [List<Cost>],
  least: [List<Cost>],
  left: Left,
  here: Int,
  step: Step,
  other: [Int],
) {
  require is_filled(legs, least, left), is_best_step(legs, least, left, here, step)
  require is_route(other, left, here, legs.size - 1)
  claim is_lower(step.cost.score(), score_of(legs, other))
    or (step.cost.score() == score_of(legs, other) and step.next <= other[1])

  if other.size > 2 { cell_is_least(legs, least, left, other[1]) }
}

// An `any` only covers lists that could be built, so a route needs some limit on its size.
proof fn route_is_short(order: [Int], left: Left, here: Int, end: Int) {
  require is_route(order, left, here, end)
  claim order.size <= Int(left) + 2

  if order.size > 2 {
    route_is_short(order[1..], without(left, order[1]), order[1], end)
  }
}

proof fn step_then_route(legs: [List<Cost>], left: Left, here: Int, next: FreeStop, rest: [Int]) {
  require next < legs.size - 1, has(left, next)
  require is_route(rest, without(left, next), next, legs.size - 1)
  claim is_route([here] + rest, left, here, legs.size - 1)
  claim score_of(legs, [here] + rest) == add(cell(legs, here, next), score_of(legs, rest))
}

proof fn last_step_is_best(legs: [List<Cost>], left: Left, here: Int) {
  require 2 <= legs.size <= max_free_stops + 2,
    every stop in 1..legs.size - 1 { not has(left, stop) }
  claim is_best_route(legs, left, here, [here, legs.size - 1])
  claim score_of(legs, [here, legs.size - 1]) == cell(legs, here, legs.size - 1)
}

proof fn best_step_is_least(
  legs: [List<Cost>],
  least: [List<Cost>],
  left: Left,
  here: Int,
  step: Step,
) {
  require is_filled(legs, least, left), is_best_step(legs, least, left, here, step)
  require Int.min_value() <= here <= Int.max_value()
  claim is_least(legs, left, here, step.cost.score())

  (end, score) = (legs.size - 1, step.cost.score())
  prove every order: [Int] {
    if is_route(order, left, here, end) { not is_lower(score_of(legs, order), score) }
  } by {
    best_step_is_first(legs, least, left, here, step, order)
  }

  if step.next == end {
    last_step_is_best(legs, left, here)
  } else {
    after = without(left, step.next)
    prove every rest: [Int] {
      if is_route(rest, after, step.next, end)
          and score_of(legs, rest) == cell(least, after, step.next) {
        any order: [Int] {
          is_route(order, left, here, end) and score_of(legs, order) == score
        }
      }
    } by {
      route_is_short([here] + rest, left, here, end)
    }
  }
}

proof fn earlier_after_first(a: [Int], b: [Int]) {
  require a.size > 0, b.size > 0, is_earlier(a, b)
  claim a[0] < b[0] or (a[0] == b[0] and is_earlier(a[1..], b[1..]))
}

proof fn best_step_begins_best_route(
  legs: [List<Cost>],
  least: [List<Cost>],
  left: Left,
  here: Int,
  step: Step,
  rest: [Int],
) {
  require is_filled(legs, least, left), is_best_step(legs, least, left, here, step)
  require step.next != legs.size - 1, is_best_route(legs, without(left, step.next), step.next, rest)
  claim is_best_route(legs, left, here, [here] + rest)

  order = [here] + rest
  step_then_route(legs, left, here, step.next, rest)
  cell_is_least(legs, least, left, step.next)
  prove score_of(legs, rest) == cell(least, without(left, step.next), step.next)
  prove order[1..] == rest

  prove every other: [Int] {
    if is_route(other, left, here, legs.size - 1) {
      not is_better(other, score_of(legs, other), order, score_of(legs, order))
    }
  } by {
    best_step_is_first(legs, least, left, here, step, other)
    if score_of(legs, other) == score_of(legs, order) and is_earlier(other, order) {
      earlier_after_first(other, order)
    }
  }
}

// The same as `is_route`, said of the whole list and not step by step.
spec fn visits(order: [Int], left: Left, here: Int, end: Int) -> Bool {
  order.size >= 2
    and 1 <= end <= max_free_stops + 1
    and order[0] == here
    and order[order.size - 1] == end
    and (every at in 1..order.size - 1 { 1 <= order[at] < end and has(left, order[at]) })
    and (every at in 1..order.size - 1 {
      every before in 1..at { order[before] != order[at] }
    })
    and every stop in 1..end {
      if has(left, stop) {
        any at in 1..order.size - 1 { order[at] == stop }
      }
    }
}

proof fn route_visits(order: [Int], left: Left, here: Int, end: Int) {
  require is_route(order, left, here, end)
  claim visits(order, left, here, end)

  if order.size > 2 {
    route_visits(order[1..], without(left, order[1]), order[1], end)
  }
}

proof fn visits_is_route(order: [Int], left: Left, here: Int, end: Int) {
  require visits(order, left, here, end)
  claim is_route(order, left, here, end)

  if order.size > 2 {
    visits_is_route(order[1..], without(left, order[1]), order[1], end)
  }
}

proof fn routes_are_orders(everything: Left, count: Int) {
  require 2 <= count <= max_free_stops + 2, everything == (1 << (count - 2)) - 1
  claim every order: [Int] {
    is_route(order, everything, 0, count - 1) == is_order(order, count)
  }

  prove every order: [Int] {
    if is_order(order, count) { is_route(order, everything, 0, count - 1) }
  } by {
    visits_is_route(order, everything, 0, count - 1)
  }

  prove every order: [Int] {
    if is_route(order, everything, 0, count - 1) { is_order(order, count) }
  } by {
    route_visits(order, everything, 0, count - 1)
    prove every place in 0..count { order.has(place) }
    pigeonhole_in_range(order, place => place, 0, count)
    pigeonhole_in_range(range_list(0, count), place => order.find(place) else 0, 0, order.size)
  }
}
