// Decides which stops may move, and puts them in the best order. An order lists each stop by its
// place in the itinerary.
part proofs/plans

import ./allowances { LegLimit }
import ./atlas { Atlas, Pair }
import ./distances { Distance, Distances, is_right }
import ./orders { Cost, Score, max_free_stops }
import ./roads { Roads, Town }
import ./syntax { Mistake }
import ./tours { Itinerary, Leg }

pub spec fn is_fixed(itinerary: Itinerary, at: Int) -> Bool {
  stops = itinerary.stops
  0 <= at < stops.size
    and (at == 0
      or at == stops.size - 1
      or itinerary.booked.has(at)
      or stops.count_of(stops[at]) > 1)
}

// A fixed stop stays in its place, and every other stays on its own side of it.
pub spec fn keeps_fixed(itinerary: Itinerary, order: [Int]) -> Bool {
  every fixed in 0..order.size {
    if is_fixed(itinerary, fixed) {
      order[fixed] == fixed and every at in 0..order.size { (at < fixed) == (order[at] < fixed) }
    }
  }
}

pub spec fn is_allowed(itinerary: Itinerary, order: [Int]) -> Bool {
  orders.has_each_once(order, itinerary.stops.size) and keeps_fixed(itinerary, order)
}

// It's these towns that an order lists.
pub spec fn lists(order: [Int], stops: [Town], towns: [Town]) -> Bool {
  towns.size == order.size and every at, place in order { stops.get(place) == towns[at] }
}

// These are the legs that a tour has, if its stops are in this order.
pub spec fn are_legs(roads: Roads, stops: [Town], order: [Int], legs: [Leg]) -> Bool {
  tours.are_legs(roads, order.map(place => stops.get(place) else 0), legs)
}

spec fn beyond(distance: Distance, longest: LegLimit?) -> Int {
  (some(length), some(limit)) = (distance.length(), longest) else return 0
  if length > limit.figure.length() { length - limit.figure.length() } else { 0 }
}

pub spec fn score_of(legs: [Leg], longest: LegLimit?) -> Score {
  Score {
    unknown_legs: legs.count(leg => leg.distance is :unknown),
    excess: legs.sum(leg => beyond(leg.distance, longest)),
    length: legs.sum(leg => leg.distance.length() else 0),
  }
}

// It's an allowed order, and no other is better.
pub spec fn is_best(roads: Roads, itinerary: Itinerary, longest: LegLimit?, order: [Int]) -> Bool {
  is_allowed(itinerary, order) and every other: [Int], ours: [Leg], theirs: [Leg] {
    if is_allowed(itinerary, other)
        and are_legs(roads, itinerary.stops, order, ours)
        and are_legs(roads, itinerary.stops, other, theirs) {
      not orders.is_better(other, score_of(theirs, longest), order, score_of(ours, longest))
    }
  }
}

// More than 16 stops in a row aren't fixed.
pub spec fn has_too_many_free(itinerary: Itinerary) -> Bool {
  any first in 0..itinerary.stops.size - 16 {
    every at in first..first + 17 { not is_fixed(itinerary, at) }
  }
}

// Says whether each stop is fixed.
fn fixed_stops(itinerary: Itinerary) -> List<Bool> {
  claim are_fixed(itinerary, result)

  stops = itinerary.stops
  var visits = Map<Town, Int>()
  for at, town in stops {
    invariant every one: Town { (visits.get(one) else 0) == stops[..at].count_of(one) }

    visits.increment(town)
  }

  List.filled_by(stops.size, at => {
    at == 0 or at == stops.size - 1 or itinerary.booked.has(at) or visits[stops[at]] > 1
  })
}

fn check_stretches(atlas: Atlas, itinerary: Itinerary, fixed: [Bool]) {
  proved require are_fixed(itinerary, fixed) and itinerary.stops.size >= 2
  claim fails == has_too_many_free(itinerary)

  stops = itinerary.stops
  var start = 0
  for end in 1..stops.size {
    invariant every at in start + 1..end { not is_fixed(itinerary, at) }
    invariant every first in 0..start + 1 {
      any at in first..first + 17 { is_fixed(itinerary, at) }
    }

    if not fixed[end] { continue }
    free = end - start - 1
    if free > max_free_stops {
      message = "there are {free} stops between {atlas.names[stops[start]]} and "
        + "{atlas.names[stops[end]]}, and a plan can reorder at most {max_free_stops} in a row. "
        + "A * and a space before a stop's name would split them"
      fail Mistake { line: none, message }
    }

    start = end
  }
}

fn cost_between(
  roads: Roads,
  from: Town,
  to: Town,
  distances: Distances,
  longest: LegLimit?,
) -> Cost {
  proved require distances.are_for(roads) and (from == to or distances.has(roads, from, to))
  claim is_cost(roads, from, to, longest, result.score())

  if from == to { return Cost {} }  // No order has such a leg.
  leg = Leg { from, to, distance: distances.between(roads, from, to) }

  // Shortest chains are all equally long, so it doesn't matter which of them a tour finds.
  prove every other: Distance {
    if is_right(roads, Pair.of(from, to), other) { other.length() == leg.distance.length() }
  }

  length = leg.distance.length() else return Cost { unknown_legs: 1 }
  Cost { excess: leg.excess(longest), length }
}

// The cost of a leg from each of these stops to each other.
fn costs_among(
  roads: Roads,
  stops: [Town],
  distances: Distances,
  longest: LegLimit?,
) -> List<List<Cost>> {
  proved require distances.are_for(roads) and distances.cover(roads, stops)
  claim are_costs(roads, stops, longest, result)

  var costs = List<List<Cost>>()
  for at, from in stops {
    invariant costs.size == at
    invariant every done in 0..at {
      are_costs_from(roads, stops[done], stops, longest, costs[done])
    }

    costs.push(stops.map(to => cost_between(roads, from, to, distances, longest)))
  }

  costs
}

// No stop passes a fixed one, so each stretch from one of those to the next is ordered by itself.
fn best_order(
  atlas: Atlas,
  itinerary: Itinerary,
  distances: Distances,
  longest: LegLimit?,
) -> List<Int> {
  proved require tours.is_tour(itinerary.stops)
  proved require distances.are_for(atlas.roads) and distances.cover(atlas.roads, itinerary.stops)
  claim fails == has_too_many_free(itinerary)
  claim if succeeds { is_best(atlas.roads, itinerary, longest, result) }

  (stops, fixed) = (itinerary.stops, fixed_stops(itinerary))
  check_stretches(atlas, itinerary, fixed)

  var order: List<Int> = [0]
  for end in 1..stops.size {
    invariant order.size <= end and every at in order.size..end { not is_fixed(itinerary, at) }
    invariant is_best_start(atlas.roads, itinerary, longest, order)

    if not fixed[end] { continue }
    start = order.size - 1
    costs = costs_among(atlas.roads, stops[start..end + 1], distances, longest)
    stretch = orders.best(costs)
    spec before = order
    order.extend(stretch[1..].map(place => start + place))
    proof stretch_extends_best(atlas.roads, itinerary, longest, before, costs, stretch, order)
  }

  order
}

// The towns are the itinerary's stops, in the best order.
pub spec fn is_plan(roads: Roads, itinerary: Itinerary, longest: LegLimit?, towns: [Town]) -> Bool {
  any order: [Int] {
    is_best(roads, itinerary, longest, order) and lists(order, itinerary.stops, towns)
  }
}

pub fn best_stops(
  atlas: Atlas,
  itinerary: Itinerary,
  distances: Distances,
  longest: LegLimit?,
) -> List<Town> {
  proved require tours.is_tour(itinerary.stops)
  proved require distances.are_for(atlas.roads) and distances.cover(atlas.roads, itinerary.stops)
  claim fails == has_too_many_free(itinerary)
  claim if succeeds { is_plan(atlas.roads, itinerary, longest, result) }

  // Whatever is allowed, we never lose a town or gain one, or drive from one to itself.
  claim if succeeds {
    every town: Town { result.has(town) == itinerary.stops.has(town) }
  }

  claim if succeeds {
    result.size == itinerary.stops.size and tours.is_tour(result)
  }

  order = best_order(atlas, itinerary, distances, longest)
  towns = order.map(place => itinerary.stops[place])
  prove every at, town in itinerary.stops { towns.has(town) } by { prove order.has(at) }
  prove every at in 1..towns.size { towns[at - 1] != towns[at] }

  towns
}
